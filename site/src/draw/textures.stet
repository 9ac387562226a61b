// A bitmap of each face, with a pixel for each spot. Every view of the fan and the printed sheet
// are drawn from these, so they can't disagree.
import browser
import ../rules/design { Backdrops }
import ../rules/row { Row, Run, row_length }
import ../rules/seat { Seat }
import ../rules/sheet { Sheet }
import ../rules/strip { Strip }
import ./pen { new_canvas, pen_of }

// `hatching` points out the paper that both seats see, more boldly where both have ink. It's never
// printed. `rows` is what the two canvases show now.
pub type Texture {
  pub readonly ink: HTMLCanvasElement,
  pub readonly hatching: HTMLCanvasElement,
  pub readonly is_hatched: Bool = false,
  rows: List<Frozen<Row>> = [],
}

pub type Textures { pub readonly faces: List<Texture> = [], backdrops: Backdrops = Backdrops {} }

pub fn Textures.new() -> Textures { Textures {} }

// Paints the rows that have changed since the last call.
pub fn Textures.update(edit self, sheet: Sheet, backdrops: Backdrops) {
  if @faces.size != sheet.strips.size or @backdrops != backdrops {
    @faces = sheet.strips.map(strip => Texture {
      ink: new_canvas(row_length, strip.rows.size),
      hatching: new_canvas(row_length, strip.rows.size),
    })

    @backdrops = backdrops
  }

  for i, strip in sheet.strips {
    @faces[i].update(strip, backdrops, sheet.fan.faces[i].leans_toward)
  }
}

fn Texture.update(edit self, strip: Strip, backdrops: Backdrops, leans_toward: Seat) {
  (ink_pen, hatching_pen) = (pen_of(@ink), pen_of(@hatching))
  for y, row in strip.rows {
    if @rows.get(y) == row { continue }
    paint_row(ink_pen, row.value, y, backdrops, leans_toward)

    @is_hatched = @is_hatched or row.value.has_any(spot => spot.is_shared())
    if @is_hatched { hatch_row(hatching_pen, row.value, y) }
  }

  @rows = strip.rows
}

fn paint_row(
  pen: CanvasRenderingContext2D,
  row: Row,
  y: Int,
  backdrops: Backdrops,
  leans_toward: Seat,
) {
  pen.clear_rect(0, y, row_length, 1)
  for run in row.runs {
    ink = backdrops.color_of(run.spot, leans_toward) else continue
    pen.fill_style = ink.color
    pen.fill_rect(run.from, y, run.to - run.from, 1)
  }
}

const stripe_spacing = 30

// Each stripe has a dark edge, so that it shows on an ink that's like its own color.
const edge_color = "#3d1a00"
const edge_width = 4

fn hatch_row(pen: CanvasRenderingContext2D, row: Row, y: Int) {
  pen.clear_rect(0, y, row_length, 1)
  for run in row.runs {
    if not run.spot.is_shared() { continue }
    has_both_inks = run.spot.has_ink_of(:left) and run.spot.has_ink_of(:right)
    (color, width) = if has_both_inks { ("#ff1fb4", 18) } else { ("#ff9d2e", 5) }
    pen.fill_style = edge_color
    fill_stripes(pen, run, y, width + edge_width)
    pen.fill_style = color
    fill_stripes(pen, run, y, width)
  }
}

// Each row's stripes are one spot along from the last row's, which makes them slant.
fn fill_stripes(pen: CanvasRenderingContext2D, run: Run, y: Int, width: Int) {
  first_stripe = run.from - (run.from + y) % stripe_spacing
  for start in first_stripe..run.to by stripe_spacing {
    (from, to) = (max(start, run.from), min(start + width, run.to))
    if from < to { pen.fill_rect(from, y, to - from, 1) }
  }
}
