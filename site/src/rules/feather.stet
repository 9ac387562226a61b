// The feather stamp: a quill from the hub, a spray of barbs, and an eye of nested ovals.
import ./blot { Blot }
import ./geometry { Point, polar }
import ./ink { Ink }
import ./mark { Scale }
import ./viewpoint { Viewpoint }

// An oval's place and size, as shares of the eye's size. `rise` is away from the hub.
data Ring { ink: Ink, rise: F64, length: F64, width: F64 }

const rings: List<Ring> = [
  Ring { ink: :gold, rise: -0.04, length: 0.8, width: 0.72 },
  Ring { ink: :copper, rise: -0.09, length: 0.67, width: 0.61 },
  Ring { ink: :sky, rise: -0.17, length: 0.47, width: 0.49 },
  Ring { ink: :sapphire, rise: -0.19, length: 0.34, width: 0.37 },
  Ring { ink: :midnight, rise: -0.21, length: 0.2, width: 0.25 },
]

const barb_pairs = 7

// The blots of a feather at each of `eyes`, which are in the fan's plane, with their inks.
pub fn parts(
  eyes: [Point],
  scale: Scale,
  plume: Ink,
  viewpoint: Viewpoint,
) -> List<(Ink, List<Blot>)> {
  size = 36.0 + 11.0 * F64(scale)
  quills = eyes.map(eye => Blot.line(Point {}, viewpoint.from_plane(eye), size / 16.0))
  var all: List<(Ink, List<Blot>)> = [
    (plume, eyes.flat_map(eye => barbs(eye, size, viewpoint))),
    (Ink.gold, quills),
  ]

  for ring in [Ring { ink: plume, rise: 0.0, length: 1.0, width: 0.86 }] + rings {
    all.push((ring.ink, eyes.map(eye => oval(ring, eye, size, viewpoint))))
  }

  all
}

fn oval(ring: Ring, eye: Point, size: F64, viewpoint: Viewpoint) -> Blot {
  outward = polar(size, eye.angle())
  sideways = Point { x: outward.y, y: -outward.x }
  Blot.oval(
    viewpoint.from_plane(eye + outward * ring.rise),
    viewpoint.from_plane(outward * ring.length),
    viewpoint.from_plane(sideways * ring.width),
  )
}

// The barbs leave the quill below the eye, and lean closer to it toward the tip.
fn barbs(eye: Point, size: F64, viewpoint: Viewpoint) -> List<Blot> {
  var blots = List<Blot>()
  for i in 0..barb_pairs {
    share = F64(i) / F64(barb_pairs - 1)
    root = eye + polar(size * (1.6 * share - 1.7), eye.angle())
    for side in [-1.0, 1.0] {
      tip = root
        + polar(size * (1.2 + 0.3 * share), eye.angle() + side * (0.95 - 0.75 * share * share))
      blots.push(Blot.line(viewpoint.from_plane(root), viewpoint.from_plane(tip), size / 15.0))
    }
  }

  blots
}
