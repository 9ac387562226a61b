import json { Json }

pub table Ink | label: Str | color: Literal {
  midnight    | "Midnight" | "#14264a"
  sapphire    | "Sapphire" | "#1f56c4"
  sky         | "Sky"      | "#3fbfe0"
  teal        | "Teal"     | "#0b6b68"
  emerald     | "Emerald"  | "#2aa66b"
  gold        | "Gold"     | "#e9b43a"
  copper      | "Copper"   | "#b9652c"
  berry       | "Berry"    | "#a81f4d"
  blush       | "Blush"    | "#fbdcd0"
  white       | "White"    | "#ffffff"
}

Ink is Json
