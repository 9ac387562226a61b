import ./folds { Pleats }
import ./geometry { Point }

type Opening = Int where 1 <= it <= 319

test "a fan of eight pleats starts with a valley, and takes turns from there" {
  expect Fan(8, 150.0).creases.map(crease => crease.fold.name).join(" ")
    == "{"valley ridge ".repeat(8)}valley"
}

test "the paper is neither stretched nor torn, however far the fan is opened" (
  pleats: Pleats,
  opening: Opening,
) {
  fan = Fan(pleats, F64(opening))
  for i, face in fan.faces {
    between = fan.creases[i].direction.dot(fan.creases[i + 1].direction).acos().to_degrees()
    expect between.is_near(320.0 / F64(2 * pleats), 1e-6)
    expect face.along.length().is_near(1.0, 1e-9) and face.across.length().is_near(1.0, 1e-9)
    expect face.along.dot(face.across).abs() < 1e-9

    if i > 0 {
      neighbor = fan.faces[i - 1]
      shared = fan.outline.count(corner => (face.at(corner) - neighbor.at(corner)).length() < 1e-6)
      expect shared == 2
    }
  }
}

test "the paper bends away from the front at each ridge, and toward it at each valley" (
  pleats: Pleats,
  opening: Opening,
) {
  fan = Fan(pleats, F64(opening))
  for i in 1..fan.faces.size {
    height_of_next = fan.faces[i - 1].normal.dot(fan.creases[i + 1].direction)
    expect if fan.creases[i].fold == :ridge { height_of_next < 0.0 } else { height_of_next > 0.0 }
  }
}

test "the sheet lies flat with its printed side up" (pleats: Pleats) {
  for face in Fan(pleats, flat_degrees).faces {
    expect face.normal.z.is_near(1.0, 1e-9)
    expect face.at(Point { x: radius, y: 50.0 }).z.abs() < 1e-3
  }
}

test "a face's outline is convex" (pleats: Pleats) {
  corners = Fan(pleats, 150.0).outline
  for i, corner in corners {
    edge = corners[(i + 1) % corners.size] - corner
    expect corners.all(other => edge.cross(other - corner) > -1e-6)
  }
}
