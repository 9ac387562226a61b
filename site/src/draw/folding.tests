// Folds a printed page as its lines say, and glues it to its stand. All that it knows of the fan
// is measured from the page.
import ../rules/geometry { Point, Vector }
import ../rules/helpers { Eye }
import ./png { Color, Picture }
import ./reading { Line, color_on_sheet, cut_beyond, glue_lines_on, lines_on }

// A point of the flat sheet, which is `share` of the way across a face from its left crease.
pub data Speck { face: Int, share: F64, distance: F64 }

// The paper between two creases. `holes` and `rims` are how far out its two cuts are, at even
// steps from left to right.
data Panel { left: Vector, right: Vector, normal: Vector, holes: List<F64>, rims: List<F64> }

const cut_samples = 12

// `face_degrees` is the angle between two neighboring lines.
pub type Peacock {
  page: Picture,
  pub readonly lines: List<Line>,
  pub readonly face_degrees: F64,
  panels: List<Panel>,
}

pub fn fold(take page: Picture) -> Peacock {
  (lines, glue_lines) = (lines_on(page), glue_lines_on(page))
  count = lines.size - 1
  expect count == 2 * (glue_lines.size - 1) and lines.all(line => line.kind != :unknown)

  // The lines are evenly spaced, and taking them so leaves out the error in measuring each.
  face_degrees = (lines[count].degrees - lines[0].degrees) / F64(count)
  step = (glue_lines[glue_lines.size - 2] - glue_lines[1]) / F64(count - 4)
  middle = (glue_lines[glue_lines.size - 2] + glue_lines[1]) / 2.0
  bearings = List.filled_by(count + 1, i => middle + step * F64(i - count / 2))
  for i, line in lines {
    expect line.degrees.is_near(lines[0].degrees + face_degrees * F64(i), 0.1)
    expect line.kind == :ridge or bearings[i].is_near(glue_lines[i / 2], 0.2)
  }

  // The ridges tip forward, and the rest back, until the paper between them is taut.
  level = ((1.0 + face_degrees.to_radians().cos()) / (1.0 + step.to_radians().cos())).sqrt()
  creases = List.filled_by(count + 1, i => Vector {
    x: level * bearings[i].to_radians().sin(),
    y: level * bearings[i].to_radians().cos(),
    z: level.acos().sin() * if lines[i].kind == :ridge { 1.0 } else { -1.0 },
  })

  panels = List.filled_by(count, i => {
    across = List.filled_by(cut_samples, k => {
      lines[0].degrees + face_degrees * (F64(i) + F64(k + 1) / F64(cut_samples + 1))
    })

    normal = creases[i + 1].cross(creases[i])
    Panel {
      left: creases[i],
      right: creases[i + 1],
      normal: normal / normal.length(),
      holes: across.map(degrees => cut_beyond(page, 200.0, degrees)),
      rims: across.map(degrees => cut_beyond(page, 740.0, degrees)),
    }
  })

  Peacock { page, lines, face_degrees, panels }
}

// Another page for the same fan, whose lines may be too hard to measure on dark ink.
pub fn Peacock.with_page(self, take page: Picture) -> Peacock { Peacock { ..self, page } }

fn cut_at(cuts: [F64], share: F64) -> F64 {
  position = share * F64(cut_samples + 1) - 1.0
  i = position.floor().to_int_clamped(0, cut_samples - 2)
  cuts[i] + (cuts[i + 1] - cuts[i]) * (position - F64(i))
}

// `slack` is how much paper the scissors leave outside the line. It may be negative.
pub fn Peacock.is_paper(self, speck: Speck, slack: F64) -> Bool {
  panel = @panels[speck.face]
  0.0 <= speck.share <= 1.0
    and cut_at(panel.holes, speck.share) - slack < speck.distance
    and speck.distance < cut_at(panel.rims, speck.share) + slack
}

pub fn Peacock.color(self, speck: Speck) -> Color {
  degrees = @lines[0].degrees + @face_degrees * (F64(speck.face) + speck.share)
  color_on_sheet(@page, speck.distance, degrees)
}

fn Peacock.place_of(self, speck: Speck) -> Vector {
  (panel, angle) = (@panels[speck.face], @face_degrees.to_radians())
  (panel.left * (angle * (1.0 - speck.share)).sin() + panel.right * (angle * speck.share).sin())
    * (speck.distance / angle.sin())
}

// Where the eye sees a speck, or would if nothing were in the way.
pub fn Peacock.seen_at(self, speck: Speck, eye: Eye) -> Point { eye.picture_of(@place_of(speck)) }

// The nearest paper in line with a point of the picture, unless that has its back to the eye.
pub fn Peacock.look(self, point: Point, eye: Eye, slack: F64 = 0.0) -> Speck? {
  (start, to_eye) = eye.ray(point)
  var nearest: Speck? = none, best = -1e9
  for face, panel in @panels {
    nearness = -start.dot(panel.normal) / to_eye.dot(panel.normal)
    place = start + to_eye * nearness
    turn = place.cross(panel.left).dot(panel.normal).atan2(place.dot(panel.left))
    speck = Speck { face, share: turn.to_degrees() / @face_degrees, distance: place.length() }
    if nearness > best and @is_paper(speck, slack) {
      best = nearness
      nearest = if to_eye.dot(panel.normal) > 0.0 { speck } else { none }
    }
  }

  nearest
}

// The color that an eye sees at a point of its picture. It's none if there's an edge within 0.3 mm,
// either of a color or of a face, since a pixel on the screen is a blend there.
pub fn Peacock.plain_color_at(self, point: Point, eye: Eye) -> Color? {
  middle = try @look(point, eye)
  for dx in -2..=2 {
    for dy in -2..=2 {
      near = try @look(point + Point { x: F64(dx), y: F64(dy) } * 1.5, eye)
      if near.face != middle.face or @color(near) != @color(middle) { return none }
    }
  }

  @color(middle)
}
