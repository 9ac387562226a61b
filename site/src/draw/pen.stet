// Small helpers for drawing on a canvas.
import browser
import ../rules/geometry { Point }
import ../rules/viewpoint { Projection }

pub const paper = "#ffffff"

pub fn pen_of(canvas: HTMLCanvasElement) -> CanvasRenderingContext2D {
  canvas.get_context("2d") else panic("every canvas here is a 2D one")
}

pub fn new_canvas(width: Int, height: Int) -> HTMLCanvasElement {
  canvas = document.create_element("canvas")
  canvas.width = width
  canvas.height = height
  canvas
}

pub fn trace_polygon(pen: CanvasRenderingContext2D, corners: [Point]) {
  pen.begin_path()
  for corner in corners { pen.line_to(corner.x, corner.y) }
  pen.close_path()
}

pub fn stroke_line(pen: CanvasRenderingContext2D, from: Point, to: Point) {
  pen.begin_path()
  pen.move_to(from.x, from.y)
  pen.line_to(to.x, to.y)
  pen.stroke()
}

// Runs `draw` with the pen in a face's own coordinates.
pub fn on_face(pen: CanvasRenderingContext2D, projection: Projection, draw: fn()) {
  (along, across) = (projection.along, projection.across)
  pen.save()
  pen.transform(along.x, along.y, across.x, across.y, 0, 0)
  draw()
  pen.restore()
}
