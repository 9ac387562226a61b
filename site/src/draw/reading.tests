// Measures a printed page, as someone with a protractor would. It uses none of the page's own
// geometry. Lengths are in pixels, and angles in degrees clockwise from straight up.
import ./png { Color, Picture }

const sheet_hub = (950.0, 950.0)
const stand_hub = (410.0, 2215.0)

// The ring goes this far round each way. Beyond that is its gap, where a prop may be.
const ring_degrees = 160.0

fn color_from(page: Picture, hub: (F64, F64), distance: F64, degrees: F64) -> Color {
  angle = degrees.to_radians()
  (x, y) = (hub.0 + distance * angle.sin(), hub.1 - distance * angle.cos())
  page.at(x.floor().to_int_clamped(), y.floor().to_int_clamped())
}

pub fn color_on_sheet(page: Picture, distance: F64, degrees: F64) -> Color {
  color_from(page, sheet_hub, distance, degrees)
}

// Lines are dark gray. A blend of two inks can be as dark, so a page that's to be measured keeps to
// those with plenty of red in them: white, blush, gold, copper and berry.
fn is_dark(color: Color) -> Bool { max(color.0, max(color.1, color.2)) < 150 }

data Arc { from: F64, to: F64 }

fn Arc.middle(self) -> F64 { (@from + @to) / 2.0 }

// The stretches of a circle where something holds, to a twentieth of a degree.
fn arcs_where(holds: fn(F64) -> Bool) -> List<Arc> {
  var arcs = List<Arc>(), last = -9999
  for step in -3600..3600 {
    degrees = F64(step) / 20.0
    if not holds(degrees) { continue }
    if last == step - 1 {
      arcs[arcs.size - 1].to = degrees
    } else {
      arcs.push(Arc { from: degrees, to: degrees })
    }

    last = step
  }

  arcs
}

pub type Kind = cut | ridge | valley | unknown
pub data Line { degrees: F64, kind: Kind }

// The share of 240 pixels along a line that are dark.
fn darkness(color_at: fn(F64) -> Color) -> F64 {
  F64(List.filled_by(240, i => color_at(F64(i) + 0.5)).count(is_dark)) / 240.0
}

// Every line that runs out from the sheet's hub, from left to right. Each is told by the page's own
// key, whose first sample is a ridge and whose second is a valley.
pub fn lines_on(page: Picture) -> List<Line> {
  key = [2075, 2130].map(y => darkness(along => page.at(900 + along.to_int_clamped() % 160, y)))
  kinds = [(Kind.cut, 1.0), (Kind.ridge, key[0]), (Kind.valley, key[1])]
  arcs_where(
    degrees => degrees.abs() < ring_degrees + 1.0
      and any i in 0..24 { is_dark(color_on_sheet(page, 700.0 + 2.0 * F64(i), degrees)) }
  )
    .map(arc => {
      share = darkness(along => color_on_sheet(page, 500.0 + along, arc.middle()))
      matches = kinds.filter(((_, sample)) => (share - sample).abs() < 0.15)
      Line { degrees: arc.middle(), kind: if matches is [(kind, _)] { kind } else { :unknown } }
    })
}

// Where the valleys are to be glued, from left to right. The outermost lines are white on white
// paper, so those two are taken from the ends of the stand's green.
pub fn glue_lines_on(page: Picture) -> List<F64> {
  greens = arcs_where(degrees => {
    degrees.abs() < 100.0
      and List
          .filled_by(60, i => color_from(page, stand_hub, 325.0 + F64(i), degrees))
          .count(is_dark)
        > 30
  })

  half_line = 0.25
  between = List.filled_by(greens.size - 1, i => (greens[i].to + greens[i + 1].from) / 2.0)
  [greens[0].from - half_line] + between + [greens[greens.size - 1].to + half_line]
}

// How far from the hub the first line is, looking outward from `start`.
pub fn cut_beyond(page: Picture, start: F64, degrees: F64) -> F64 {
  for step in 0..400 {
    distance = start + F64(step) / 2.0
    if is_dark(color_on_sheet(page, distance, degrees)) { return distance + 1.0 }
  }

  panic("there's no line to cut along at {degrees}°")
}

// How far out a line goes from the hole before there's a longer gap than any between its dashes.
pub fn end_of_line(page: Picture, line: Line) -> F64 {
  var end = 280
  for distance in 280..930 {
    if distance < end + 25 and is_dark(color_on_sheet(page, F64(distance), line.degrees)) {
      end = distance
    }
  }

  F64(end)
}

// Every pixel of the ring's gap that isn't white, down to the title and clear of the ring and the
// stand.
fn marks_in_gap(page: Picture) -> List<(Int, Int)> {
  var marks = List<(Int, Int)>()
  for y in 1100..1945 {
    half_width =
      ((F64(y) - sheet_hub.1) * (180.0 - ring_degrees).to_radians().tan()).to_int_clamped() - 8
    for x in 950 - half_width..950 + half_width {
      is_stand = (x - 410).pow(2) + (y - 2215).pow(2) < 395 * 395
      if page.at(x, y) != (255, 255, 255) and not is_stand { marks.push((x, y)) }
    }
  }

  marks
}

// `degrees` is the angle between the prop's two folds, and `reach` is the length of the level one.
pub data Prop { degrees: F64, reach: F64 }

// The prop is the pale green triangle in the gap. Its lines cover a little of it, so this is short.
pub fn prop_on(page: Picture) -> Prop? {
  marks = marks_in_gap(page)
  if marks.is_empty() { return none }
  green = marks.filter(((x, y)) => page.at(x, y) == (207, 227, 221))
  top = green.first() else panic("something in the gap isn't a prop")
  base = green.min_by(((x, y)) => x - 3 * y) else panic("it has a corner")
  end = green.max_by(((x, y)) => x + y) else panic("it has a corner")
  expect (end.1 - base.1).abs() <= 3
  Prop {
    degrees: F64(base.1 - top.1).atan2(F64(top.0 - base.0)).to_degrees(),
    reach: F64(end.0 - base.0),
  }
}
