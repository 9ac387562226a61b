import json
import ./sample { sample }
import ./sheet { Extent }

test "a design reads back as it was saved" (design: Design) {
  expect json.try_decode<Design>(json.encode(design)) == design
}

test "on shared paper, the backdrop is that of the seat that the face leans toward" (seat: Seat) {
  backdrops = Backdrops { left: :blush, right: :midnight }
  expect backdrops.color_of(Spot { left: :bare, right: :bare }, seat) == backdrops.of(seat)
}

test "the sample's two pictures don't get in each other's way" {
  sheet = sample().sheet(Stencil {})
  expect sheet.covered(:left) == Extent {} and sheet.covered(:right) == Extent {}
}

test "removing one seat's name leaves every other mark" {
  var design = sample()
  design.remove_name(:right)
  expect design == sample()
  design.remove_name(:left)
  expect design.steps == sample().steps[..7] and not design.has_name()
}
