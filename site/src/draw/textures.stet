// A bitmap of each face, with a pixel for each spot. Every view of the fan and the printed sheet
// are drawn from these, so they can't disagree.
import browser
import ../rules/design { Backdrops }
import ../rules/row { Row, row_length }
import ../rules/seat { Seat }
import ../rules/sheet { Sheet }
import ../rules/spot { Spot }
import ../rules/strip { Strip }
import ./pen { new_canvas, pen_of }

// `hatching` points out the paper that both seats see, more boldly where both have ink. It's never
// printed. `rows` is what the two canvases show now.
pub type Texture {
  pub readonly ink: HTMLCanvasElement,
  pub readonly hatching: HTMLCanvasElement,
  pub readonly is_hatched: Bool = false,
  rows: List<Frozen<Row>> = [],
}

pub type Textures { pub readonly faces: List<Texture> = [], backdrops: Backdrops = Backdrops {} }

pub fn Textures.new() -> Textures { Textures {} }

// Paints the rows that have changed since the last call.
pub fn Textures.update(edit self, sheet: Sheet, backdrops: Backdrops) {
  if @faces.size != sheet.strips.size or @backdrops != backdrops {
    @faces = sheet.strips.map(strip => Texture {
      ink: new_canvas(row_length, strip.rows.size),
      hatching: new_canvas(row_length, strip.rows.size),
    })

    @backdrops = backdrops
  }

  for i, strip in sheet.strips {
    @faces[i].update(strip, backdrops, sheet.fan.faces[i].leans_toward)
  }
}

fn Texture.update(edit self, strip: Strip, backdrops: Backdrops, leans_toward: Seat) {
  if @rows == strip.rows { return }
  pen = pen_of(@ink)
  for y, row in strip.rows {
    if @rows.get(y) != row { paint_row(pen, row.value, y, backdrops, leans_toward) }
  }

  @rows = strip.rows
  @is_hatched = strip.count(spot => spot.is_shared()) > 0
  if @is_hatched { hatch(pen_of(@hatching), strip) }
}

fn paint_row(
  pen: CanvasRenderingContext2D,
  row: Row,
  y: Int,
  backdrops: Backdrops,
  leans_toward: Seat,
) {
  pen.clear_rect(0, y, row_length, 1)
  for run in row.runs {
    ink = backdrops.color_of(run.spot, leans_toward) else continue
    pen.fill_style = ink.color
    pen.fill_rect(run.from, y, run.to - run.from, 1)
  }
}

fn hatch(pen: CanvasRenderingContext2D, strip: Strip) {
  pen.reset()
  pen.fill_style = "#ff9d2e"
  fill_stripes(pen, strip, 5, spot => spot.is_shared())
  pen.fill_style = "#ff1fb4"
  fill_stripes(pen, strip, 18, spot => spot.has_ink_of(:left) and spot.has_ink_of(:right))
}

const stripe_spacing = 30

fn fill_stripes(
  pen: CanvasRenderingContext2D,
  strip: Strip,
  width: Int,
  is_marked: fn(Spot) -> Bool,
) {
  for y, row in strip.rows {
    for run in row.runs {
      if not is_marked(run.spot) { continue }
      for start in run.from - (run.from + y) % stripe_spacing..run.to by stripe_spacing {
        (from, to) = (max(start, run.from), min(start + width, run.to))
        if from < to { pen.fill_rect(from, y, to - from, 1) }
      }
    }
  }
}
