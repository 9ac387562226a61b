// Reads "faces 1–3, 7 and 9" as a person would.
fn numbers_in(sentence: Str) -> List<Int> {
  sentence.replace(",", "").split(' ').list().flat_map(word => {
    (first, last) = word.cut_text("–")
    from = first.to_int() else return List<Int>()
    to = last?.to_int() else from
    List.filled_by(to - from + 1, i => from + i)
  })
}

test "the sentence names each face of an extent, and no other" (is_listed: [Bool; 48]) {
  faces = List.filled_by(48, i => i + 1).filter(number => is_listed[number - 1])
  expect numbers_in(faces_of(Extent { faces })) == faces
}

test "an area is given to the nearest square millimeter, and never as nothing" {
  expect [1, 99, 100, 149, 150].map(spot_count => area_of(Extent { spot_count }))
    == ["Less than 1 mm²", "Less than 1 mm²", "1 mm²", "1 mm²", "2 mm²"]
}
