// Bends a guest's name into an arch that follows the fan.
import ./blot { Blot }
import ./fan { hole_radius, valley_length }
import ./geometry { Point, polar }
import ./mark { Scale }
import ./setup { Setup }

// An upright sliver of a letter.
pub data Bar { left: F64, right: F64, bottom: F64, top: F64 }

// The shape of a line of text. Its origin is in the middle, and its unit is the font's size.
pub data Stencil { width: F64 = 0.0, height: F64 = 0.0, bars: List<Bar> = [] }

// The name, centered on the top of the fan and as near to `distance` from the hub as will fit. It
// looks the same from either seat. A long name is made smaller.
pub fn Stencil.arched(self, distance: F64, scale: Scale, setup: Setup) -> List<Blot> {
  if @bars.is_empty() { return [] }
  viewpoint = setup.viewpoint(:left)
  (inner, outer) = (hole_radius + 30.0, valley_length(setup.pleats) - 30.0)
  wanted_size = min(100.0 + 22.0 * F64(scale), 0.9 * (outer - inner) / @height)
  room = wanted_size * @height / 2.0
  arch = distance.clamp(inner + room, outer - room)

  // The letters are widened by about as much as the slanting view narrows them.
  widening = 0.9 / viewpoint.rightward.x
  widest_angle = (0.68 * F64(setup.spread)).to_radians()
  size = min(wanted_size, widest_angle * arch / (@width * widening))

  @bars.map(bar => {
    corners = [
      (bar.left, bar.bottom),
      (bar.right, bar.bottom),
      (bar.right, bar.top),
      (bar.left, bar.top),
    ]
    Blot(
      corners.map(
        ((x, y)) => viewpoint.from_plane(polar(arch + y * size, x * size * widening / arch))
      )
    )
  })
}

// Reads a stencil from a picture of the text, in which the font's size is `font_size` pixels.
// `is_dark` is given a pixel's column and its row, counted from the top.
pub fn trace(columns: Size, rows: Size, font_size: F64, is_dark: fn(Int, Int) -> Bool) -> Stencil {
  var bars = List<Bar>()
  for column in 0..columns {
    var start = 0
    for row in 0..=rows {
      if row < rows and is_dark(column, row) { continue }

      // Each bar overlaps the next a little, so that rounding leaves no crack between them.
      (left, right) = (F64(column) - 0.1, F64(column) + 1.1)
      if start < row {
        bars.push(Bar { left, right, bottom: -F64(row), top: -F64(start) })
      }

      start = row + 1
    }
  }

  centered(bars, font_size)
}

fn centered(bars: [Bar], unit: F64) -> Stencil {
  low = Point {
    x: bars.map(bar => bar.left).min() else 0.0,
    y: bars.map(bar => bar.bottom).min() else 0.0,
  }

  high = Point {
    x: bars.map(bar => bar.right).max() else 0.0,
    y: bars.map(bar => bar.top).max() else 0.0,
  }

  middle = (low + high) / 2.0
  Stencil {
    width: (high.x - low.x) / unit,
    height: (high.y - low.y) / unit,
    bars: bars.map(bar => Bar {
      left: (bar.left - middle.x) / unit,
      right: (bar.right - middle.x) / unit,
      bottom: (bar.bottom - middle.y) / unit,
      top: (bar.top - middle.y) / unit,
    }),
  }
}
