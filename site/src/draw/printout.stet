// The page to print: the flat sheet with its fold lines, the stand, any prop, and how to put them
// together. It's drawn in tenths of a millimeter, with y pointing down.
import browser
import ../rules/fan { Fan, flat_degrees, hole_radius, radius, valley_length }
import ../rules/folds { Fold }
import ../rules/geometry { Point, polar }
import ../rules/setup { Lean, Setup }
import ../rules/support {
  backing_radius, base_depth, base_half_width, foot_length, prop_height, prop_reach, tab_along,
}
import ../rules/viewpoint { Viewpoint }
import ./pen { on_face, paper, pen_of, stroke_line, trace_polygon }
import ./stand
import ./textures { Textures }

// This fits inside margins of 10 mm on both A4 and Letter.
const page_width = 1900
const page_height = 2560

const sheet_hub = Point { x: 950.0, y: 950.0 }
const stand_hub = Point { x: 410.0, y: 2215.0 }
const line_color = "#3c3c46"
const mint = "#cfe3dd"

// This sizes the canvas to a pixel for each spot, which is 254 to the inch.
pub fn paint_page(canvas: HTMLCanvasElement, setup: Setup, textures: Textures, title: Str) {
  canvas.width = page_width
  canvas.height = page_height
  paint_top(canvas, setup, textures)
  paint_stand(pen_of(canvas), setup)
  if setup.lean > 0 { paint_prop(pen_of(canvas), setup.lean) }
  paint_instructions(pen_of(canvas), setup, title)
}

// The square at the top of the page, which has just the sheet, as wide as the canvas.
pub fn paint_top(canvas: HTMLCanvasElement, setup: Setup, textures: Textures) {
  pen = pen_of(canvas)
  scale = F64(canvas.width) / F64(page_width)
  pen.set_transform(scale, 0, 0, scale, 0, 0)
  pen.fill_style = paper
  pen.fill_rect(0, 0, page_width, page_height)

  pen.save()
  pen.transform(1, 0, 0, -1, sheet_hub.x, sheet_hub.y)
  paint_sheet(pen, setup, textures)
  pen.restore()
  paint_face_numbers(pen, setup)
}

fn paint_sheet(pen: CanvasRenderingContext2D, setup: Setup, textures: Textures) {
  flat = Fan(setup.pleats, flat_degrees)
  for i, face in flat.faces {
    on_face(pen, Viewpoint(0.0).projection(face), () => {
      pen.draw_image(textures.faces[i].ink, 0, 0)
      paint_cut_edges(pen, flat.outline)
    })
  }

  for i, crease in flat.creases {
    length = if crease.fold == :ridge { radius } else { valley_length(setup.pleats) }
    direction = Point { x: crease.direction.x, y: crease.direction.y }
    is_edge = i == 0 or i == flat.faces.size
    paint_line(
      pen,
      direction * hole_radius,
      direction * length,
      if is_edge { [] } else { dashes(crease.fold) },
    )
  }
}

// An outline goes round the tip first, and its last two corners are on the hole.
fn paint_cut_edges(pen: CanvasRenderingContext2D, outline: [Point]) {
  for i in 1..outline.size {
    if i != outline.size - 2 { paint_line(pen, outline[i - 1], outline[i], []) }
  }
}

fn dashes(fold: Fold) -> List<F64> {
  if fold == :ridge { [40.0, 20.0] } else { [4.0, 12.0] }
}

// The white edging lets a line show on dark ink.
fn paint_line(pen: CanvasRenderingContext2D, from: Point, to: Point, pattern: [F64]) {
  pen.set_line_dash(pattern)
  pen.line_width = 6
  pen.stroke_style = "rgb(255 255 255 / 0.7)"
  stroke_line(pen, from, to)
  pen.line_width = 2
  pen.stroke_style = line_color
  stroke_line(pen, from, to)
  pen.set_line_dash(List<F64>())
}

// The numbers are outside the rim, and are cut off with the waste.
fn paint_face_numbers(pen: CanvasRenderingContext2D, setup: Setup) {
  count = 2 * setup.pleats
  pen.font = "22px sans-serif"
  pen.text_align = :center
  pen.text_baseline = :middle
  pen.fill_style = line_color
  for i in 0..count {
    angle = flat_degrees.to_radians() * ((F64(i) + 0.5) / F64(count) - 0.5)
    place = polar(radius + 10.0, angle)
    pen.fill_text("{i + 1}", sheet_hub.x + place.x, sheet_hub.y - place.y)
  }
}

fn paint_stand(pen: CanvasRenderingContext2D, setup: Setup) {
  pen.save()
  pen.translate(stand_hub.x, stand_hub.y)
  stand.paint(pen, setup.spread)

  (half_width, base) = (base_half_width, base_depth)
  pen.fill_style = mint
  pen.fill_rect(-half_width, base, 2.0 * half_width, foot_length)
  paint_line(
    pen,
    Point { x: -half_width, y: base },
    Point { x: half_width, y: base },
    dashes(:ridge),
  )

  pen.scale(1, -1)
  pen.line_width = 3
  pen.stroke_style = paper
  for crease in setup.fan().creases {
    if crease.fold == :ridge { continue }
    direction = Point { x: crease.direction.x, y: crease.direction.y }
    stroke_line(pen, direction * (hole_radius + 10.0), direction * backing_radius)
  }

  pen.restore()
}

// The prop goes in the ring's gap. Its corners are the one at the stand's base, the far end on the
// table, and the top.
fn prop_corners(lean: Lean) -> (Point, Point, Point) {
  reach = prop_reach(lean)
  base = sheet_hub + Point { x: 75.0 - 0.6 * reach, y: radius }
  up = polar(prop_height, F64(lean).to_radians())
  (base, base + Point { x: reach }, base + Point { x: up.x, y: -up.y })
}

fn paint_prop(pen: CanvasRenderingContext2D, lean: Lean) {
  (base, end, top) = prop_corners(lean)
  trace_polygon(pen, [base, end, top])
  pen.fill_style = mint
  pen.fill()
  paint_line(pen, end, top, [])

  pen.font = "34px sans-serif"
  pen.fill_style = line_color
  for (label, from, to) in [("A", top, base), ("B", base, end)] {
    tab = tab_along(from, to)
    paint_line(pen, from, to, dashes(:ridge))
    for i in 1..tab.size { paint_line(pen, tab[i - 1], tab[i], []) }
    middle = (tab[0] + tab[1] + tab[2] + tab[3]) / 4.0
    pen.fill_text(label, middle.x, middle.y + 2.0)
  }
}

fn paint_instructions(pen: CanvasRenderingContext2D, setup: Setup, title: Str) {
  left = 900.0
  pen.text_align = :left
  pen.fill_style = line_color
  pen.font = "italic 56px Georgia, 'Times New Roman', serif"
  pen.fill_text(title, left, 1990, F64(page_width) - left)

  pen.font = "34px sans-serif"
  legend = [
    ("Ridge: the crease points at you", Fold.ridge),
    ("Valley: the crease points away", Fold.valley),
  ]
  for i, (label, fold) in legend {
    y = 2075.0 + 55.0 * F64(i)
    paint_line(pen, Point { x: left, y }, Point { x: left + 160.0, y }, dashes(fold))
    pen.fill_text(label, left + 190.0, y)
  }

  for i, line in steps_for(setup) {
    pen.fill_text(line, left, 2195 + 43 * i, F64(page_width) - left)
  }
}

fn steps_for(setup: Setup) -> List<Text> {
  has_prop = setup.lean > 0
  pieces = if has_prop { ", the stand and the prop" } else { " and the stand" }
  standing: List<Text> = if has_prop {
    [
      "4. Fold back the stand’s foot and the prop’s tabs. Glue B on the",
      "    foot and A up the middle of the stand’s back, to meet at the",
      "    fold. The stand then leans back {setup.lean}°, at {90 - setup.lean}° to the table.",
    ]
  } else {
    [
      "4. Fold the stand’s foot back, and put a coin on it.",
      "    The stand is upright, with a lean of 0°.",
    ]
  }

  folding: List<Text> = [
    "1. Cut out the ring, its middle{pieces}.",
    "2. Fold the {setup.pleats} ridges and the {setup.pleats - 1} valleys in turn.",
    "3. Glue the backs of the valleys to the stand’s white lines,",
    "    with face 1 on the left. The tail then spreads {setup.spread}°.",
  ]

  folding + standing + [
    "5. Look from {setup.seat_angle}° to either side, and from above the table:",
    "    {setup.left_height}° for the left seat, and {setup.right_height}° for the right.",
  ]
}
