// The browser's fonts shape a name, so it can be in any script.
import browser
import ../rules/lettering { Stencil, trace }
import ./pen { new_canvas }

const font_size = 220
const font = "italic 700 {font_size}px Georgia, 'Palatino Linotype', 'Times New Roman', serif"

pub fn stencil_of(name: Str) -> Stencil {
  canvas = new_canvas(1, 1)
  pen = canvas.get_context("2d", will_read_frequently: true)
    else panic("a new canvas has a context")
  pen.font = font

  // The margins leave room for slanting letters, accents and tails.
  columns = pen.measure_text(name).width.to_int_clamped(0, 15_000) + font_size
  rows = 2 * font_size
  canvas.width = columns
  canvas.height = rows
  pen.font = font
  pen.text_baseline = :middle
  pen.fill_text(name, font_size / 2, rows / 2, columns - font_size / 2)

  pixels = pen.get_image_data(0, 0, columns, rows).data.list()
  trace(
    columns,
    rows,
    F64(font_size),
    (column, row) => pixels[(row * columns + column) * 4 + 3] >= 128,
  )
}
