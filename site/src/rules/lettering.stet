// Bends a guest's name into an arch that follows the fan.
import ./blot { Blot }
import ./fan { hole_radius, valley_length }
import ./geometry { Point, polar }
import ./mark { Scale }
import ./seat { Seat }
import ./setup { Setup }
import ./silhouette { Silhouette }
import ./viewpoint { Viewpoint }

// An upright sliver of a letter.
pub data Bar { left: F64, right: F64, bottom: F64, top: F64 }

// The shape of a line of text. Its origin is in the middle, and its unit is the font's size.
pub data Stencil { width: F64 = 0.0, height: F64 = 0.0, bars: List<Bar> = [] }

// The arch's radius, as a multiple of its height above the hub.
const flatness = 1.15

// Every seat sees the printed side this far above the hub, however steeply it looks.
const safe_height = 460.0

// Where a stencil goes in a level eye's picture of the upright fan. `height` is its middle's, and
// `size` is the font's.
data Arch { height: F64, size: F64 }

fn Arch.place(self, x: F64, y: F64) -> Point {
  bend = @height * flatness
  polar(bend + y * @size, x * @size / bend) + Point { y: @height - bend }
}

// A bar's corners in the picture from `viewpoint`, at the places on the fan where `level` sees
// them.
fn Arch.corners(self, bar: Bar, level: Viewpoint, viewpoint: Viewpoint) -> List<Point> {
  [(bar.left, bar.bottom), (bar.right, bar.bottom), (bar.right, bar.top), (bar.left, bar.top)].map(
    ((x, y)) => viewpoint.from_plane(level.to_plane(@place(x, y)))
  )
}

// The name, centered on the top of the fan and as near to `height` above the hub as there's room
// for. It's shaped for a level eye, and keeps that place on the fan at any height and lean. A name
// is made smaller until it fits. A copy is fitted as its original is, for the eye at `first_seat`.
pub fn Stencil.arched(
  self,
  height: F64,
  scale: Scale,
  setup: Setup,
  seat: Seat,
  first_seat: Seat? = none,
) -> List<Blot> {
  if @bars.is_empty() { return [] }
  size = 100.0 + 22.0 * F64(scale)
  var arch = Arch { height: height.clamp(400.0 + size / 4.0, 740.0 - size / 2.0), size }
  while not @fits(arch, setup) { arch.size *= 0.98 }

  // An eye that looks down or up the pleats can see past the rim, or through the hole.
  fitted_for = first_seat else seat
  (level, viewpoint) = (Viewpoint(F64(setup.seat_angle)), setup.viewpoint(fitted_for))
  if setup.height(fitted_for) > 0 or setup.lean > 0 {
    silhouette = Silhouette(setup.fan(), viewpoint)
    while not @bars.all(
      bar => arch.corners(bar, level, viewpoint).all(corner => silhouette.takes_ink_at(corner))
    ) {
      arch = Arch {
        height: arch.height + 0.04 * (safe_height - arch.height),
        size: 0.98 * arch.size,
      }
    }
  }

  drawn_for = setup.viewpoint(seat)
  @bars.map(bar => Blot(arch.corners(bar, level, drawn_for)))
}

// The name keeps clear of the fan's outer pleats, since both seats usually see those.
fn Stencil.fits(self, arch: Arch, setup: Setup) -> Bool {
  (x, y) = (@width / 2.0, @height / 2.0)
  extremes = [arch.place(0.0, -y), arch.place(0.0, y), arch.place(x, -y), arch.place(x, y)]
  x * arch.size < arch.height and extremes.all(corner => {
    point = Viewpoint(F64(setup.seat_angle)).to_plane(corner)
    hole_radius + 30.0 < point.length() < 0.93 * valley_length(setup.pleats)
      and point.angle().to_degrees() < 0.33 * F64(setup.spread)
  })
}

// Reads a stencil from a picture of the text, in which the font's size is `font_size` pixels.
// `is_dark` is given a pixel's column and its row, counted from the top.
pub fn trace(columns: Size, rows: Size, font_size: F64, is_dark: fn(Int, Int) -> Bool) -> Stencil {
  var bars = List<Bar>()
  for column in 0..columns {
    var start = 0
    for row in 0..=rows {
      if row < rows and is_dark(column, row) { continue }

      // Each bar overlaps the next a little, so that rounding leaves no crack between them.
      (left, right) = (F64(column) - 0.1, F64(column) + 1.1)
      if start < row {
        bars.push(Bar { left, right, bottom: -F64(row), top: -F64(start) })
      }

      start = row + 1
    }
  }

  centered(bars, font_size)
}

fn centered(bars: [Bar], unit: F64) -> Stencil {
  low = Point {
    x: bars.map(bar => bar.left).min() else 0.0,
    y: bars.map(bar => bar.bottom).min() else 0.0,
  }

  high = Point {
    x: bars.map(bar => bar.right).max() else 0.0,
    y: bars.map(bar => bar.top).max() else 0.0,
  }

  middle = (low + high) / 2.0
  Stencil {
    width: (high.x - low.x) / unit,
    height: (high.y - low.y) / unit,
    bars: bars.map(bar => Bar {
      left: (bar.left - middle.x) / unit,
      right: (bar.right - middle.x) / unit,
      bottom: (bar.bottom - middle.y) / unit,
      top: (bar.top - middle.y) / unit,
    }),
  }
}
