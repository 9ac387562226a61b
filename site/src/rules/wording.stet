// Puts an extent of paper into words.
import ./sheet { Extent }

const spots_per_square_mm = 100

// As in "12 mm²". A sliver is never rounded to nothing.
pub fn area_of(extent: Extent) -> Text {
  if extent.spot_count < spots_per_square_mm { return "Less than 1 mm²" }
  "{((extent.spot_count + spots_per_square_mm / 2) / spots_per_square_mm).with_commas()} mm²"
}

// As in "faces 1–3, 7 and 9".
pub fn faces_of(extent: Extent) -> Text {
  var ranges = List<(Int, Int)>()
  for face in extent.faces {
    if ranges.last()?.1 == face - 1 {
      ranges[ranges.size - 1].1 = face
    } else {
      ranges.push((face, face))
    }
  }

  var names =
    ranges.map(((first, last)) => if first == last { "{first}" } else { "{first}–{last}" })
  last = names.pop() else return "no faces"
  noun = if extent.faces.size == 1 { "face" } else { "faces" }
  if names.is_empty() { "{noun} {last}" } else { "{noun} {names.join(", ")} and {last}" }
}

expect area_of(Extent { spot_count: 3 }) == "Less than 1 mm²"
expect area_of(Extent { spot_count: 123_450 }) == "1,235 mm²"
expect faces_of(Extent {}) == "no faces"
expect faces_of(Extent { faces: [4] }) == "face 4"
expect faces_of(Extent { faces: [4, 5] }) == "faces 4–5"
expect faces_of(Extent { faces: [1, 2, 3, 7, 9] }) == "faces 1–3, 7 and 9"
