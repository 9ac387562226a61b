// The card that the fan is glued to, with the peacock's body on it. It's behind the fan, and so
// hides none of the paper. It's drawn with the hub at the origin and y pointing down.
import browser
import math { pi, tau }
import ../rules/fan { hole_radius }
import ../rules/geometry { polar }
import ../rules/support { backing_radius }

const mound = "M-250 200C-250 30 -160 -70 0 -70C160 -70 250 30 250 200Z"

// Each part is a color and an SVG path, from the back to the front.
const bird: List<(Text, Text)> = [
  ("#b9652c", "M-50 10C-150 10 -190 100 -172 178C-100 172 -50 120 -50 10Z"),
  ("#b9652c", "M50 10C150 10 190 100 172 178C100 172 50 120 50 10Z"),
  ("#e9b43a", "M-70 40C-130 50 -155 105 -152 152C-105 140 -72 105 -70 40Z"),
  ("#e9b43a", "M70 40C130 50 155 105 152 152C105 140 72 105 70 40Z"),
  ("#e9b43a", "M-36 160h12v30l18 10h-48l18 -10ZM24 160h12v30l18 10h-48l18 -10Z"),
  ("#e9b43a", "M36 -172L84 -150L36 -143Z"),
  (
    "#1f56c4",
    "M6 -190C-30 -190 -38 -160 -34 -130C-28 -80 -40 -50 -62 -15C-88 22 -104 55 -100 92"
      + "C-94 150 -46 174 0 174C46 174 94 150 100 92C104 50 80 18 56 -18"
      + "C34 -52 20 -100 30 -132C54 -142 52 -190 6 -190Z",
  ),
  (
    "#3a7be0",
    "M0 -70C-14 -10 -62 40 -58 92C-54 134 -26 148 0 148C26 148 54 134 58 92C62 40 14 -10 0 -70Z",
  ),
  ("#ffffff", "M-10 -162Q14 -184 38 -162Q14 -144 -10 -162Z"),
  ("#14264a", "M8 -163a8 8 0 1 0 16 0a8 8 0 1 0 -16 0Z"),
]

pub fn paint(pen: CanvasRenderingContext2D, spread: Int) {
  half_spread = F64(spread).to_radians() / 2.0
  pen.fill_style = "#0b4f4d"
  pen.fill(Path2D(mound), :nonzero)
  pen.begin_path()
  pen.move_to(0, 0)
  pen.arc(0, 0, backing_radius, -pi / 2.0 - half_spread, -pi / 2.0 + half_spread)
  pen.fill()

  paint_scales(pen, half_spread)
  paint_crest(pen)
  for (color, path) in bird {
    pen.fill_style = color
    pen.fill(Path2D(path), :nonzero)
  }
}

// The small green feathers on the bird's back fill the hole in the middle of the fan.
fn paint_scales(pen: CanvasRenderingContext2D, half_spread: F64) {
  scale_radius = 27.0
  pen.line_width = 3
  pen.stroke_style = "#0b4f4d"
  for ring in 0..6 {
    distance = hole_radius - 24.0 - 36.0 * F64(ring)
    count = (half_spread * distance / scale_radius).floor().to_int_clamped(1, 50)
    pen.fill_style = if ring % 2 == 0 { "#1c8a63" } else { "#147562" }
    for i in 0..count {
      center = polar(distance, half_spread * (F64(2 * i + 1) / F64(count) - 1.0))
      paint_dot(pen, center.x, -center.y, scale_radius)
      pen.stroke()
    }
  }
}

fn paint_crest(pen: CanvasRenderingContext2D) {
  pen.stroke_style = "#e9b43a"
  pen.fill_style = "#3fbfe0"
  for angle in [-0.75, -0.4, -0.05, 0.3] {
    tip = polar(66.0, angle)
    pen.begin_path()
    pen.move_to(4, -180)
    pen.line_to(4.0 + tip.x, -180.0 - tip.y)
    pen.stroke()
    paint_dot(pen, 4.0 + tip.x, -180.0 - tip.y, 9.0)
  }
}

fn paint_dot(pen: CanvasRenderingContext2D, x: F64, y: F64, size: F64) {
  pen.begin_path()
  pen.arc(x, y, size, 0, tau)
  pen.fill()
}
