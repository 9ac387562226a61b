const shared = Spot { left: :bare, right: :bare }

fn Spot.painted(self, seat: Seat, ink: Ink) -> Spot { @after(seat, :paint(ink)) }

test "the ink that was there first is printed, until the other is brought forward" (first: Seat) {
  spot = shared.painted(first, :gold).painted(first.other(), :teal)
  expect spot.printed_ink() == :gold
  expect spot.covers_ink_of(first.other()) and not spot.covers_ink_of(first)

  swapped = spot.after(first.other(), :bring_forward)
  expect swapped.printed_ink() == :teal
  expect swapped.covers_ink_of(first)
}

test "a seat paints over its own ink, whether that's in front or behind" (first: Seat) {
  spot = shared.painted(first, :gold).painted(first.other(), :teal)
  expect spot.painted(first, :berry).printed_ink() == :berry
  expect spot.painted(first.other(), :berry).printed_ink() == :gold
}

test "erasing uncovers the other seat's ink, which then stays in front" (first: Seat) {
  spot = shared.painted(first, :gold).painted(first.other(), :teal).after(first, :erase)
  expect spot.printed_ink() == :teal
  expect spot.painted(first, :gold).printed_ink() == :teal
}

test "an erased spot is the same whether or not the seat had ink on it" (spot: Spot, seat: Seat) {
  expect spot.painted(seat, :gold).after(seat, :erase) == spot.after(seat, :erase)
}
