part of copying

proof fn piles_join(under: [Size], top: [Size], inks: [Ink?]) {
  claim top_ink(under + top, inks) == on_top(top_ink(top, inks), top_ink(under, inks))

  if top.size > 0 { piles_join(under, top[..top.size - 1], inks) }
}

proof fn bare_films_are_not_missed(pile: [Size], bare: [Size], inks: [Ink?]) {
  require every index in bare { index >= inks.size or inks[index] is none }
  claim top_ink(pile.filter(index => not bare.has(index)), inks) == top_ink(pile, inks)

  if pile.size > 0 { bare_films_are_not_missed(pile[..pile.size - 1], bare, inks) }
}
