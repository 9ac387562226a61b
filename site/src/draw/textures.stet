// A bitmap of each face, with a pixel for each spot. Every view of the fan and the printed sheet
// are drawn from these, so they can't disagree.
import browser
import ../rules/design { Backdrops }
import ../rules/row { Row, row_length }
import ../rules/seat { Seat }
import ../rules/sheet { Sheet }
import ./pen { new_canvas, pen_of }

// `rows` is what the canvas shows now.
pub type Texture { pub readonly ink: HTMLCanvasElement, rows: List<Frozen<Row>> = [] }

pub type Textures { pub readonly faces: List<Texture> = [], backdrops: Backdrops = Backdrops {} }

pub fn Textures.new() -> Textures { Textures {} }

// Paints the rows that have changed since the last call.
pub fn Textures.update(edit self, sheet: Sheet, backdrops: Backdrops) {
  if @faces.size != sheet.strips.size or @backdrops != backdrops {
    @faces = sheet.strips.map(strip => Texture { ink: new_canvas(row_length, strip.rows.size) })
    @backdrops = backdrops
  }

  for i, strip in sheet.strips {
    edit texture = @faces[i]
    pen = pen_of(texture.ink)
    leans_toward = sheet.fan.faces[i].leans_toward
    for y, row in strip.rows {
      if texture.rows.get(y) != row { paint_row(pen, row.value, y, backdrops, leans_toward) }
    }

    texture.rows = strip.rows
  }
}

fn paint_row(
  pen: CanvasRenderingContext2D,
  row: Row,
  y: Int,
  backdrops: Backdrops,
  leans_toward: Seat,
) {
  pen.clear_rect(0, y, row_length, 1)
  for run in row.runs {
    ink = backdrops.color_of(run.spot, leans_toward) else continue
    pen.fill_style = ink.color
    pen.fill_rect(run.from, y, run.to - run.from, 1)
  }
}
