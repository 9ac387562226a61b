import ./mark { Brush }

// Both dots are 35 mm left of the hub and 49 mm above it. Casting rays through two true circles
// there gives 74.1 mm², and the brush's polygon takes less than 1% off that.
test "raising the eyes until two dots meet is reported, and lowering them undoes it" {
  dots = Seat.all.map(seat => {
    Frozen.of(Step.mark(Mark { seat, brush: Brush { scale: 10 }, trail: [(-350, 490)] }))
  })

  level = Work(Design { steps: dots }, Frozen.of(Stencil {}))
  raised = level.with_setup(Setup { left_height: 30, right_height: 30 })
  expect Seat.all.all(seat => level.sheet.value.covered(seat).faces.is_empty())
  covered = raised.sheet.value.covered(:right)
  expect covered.faces == [10] and 7335 <= covered.spot_count <= 7410
  expect raised.sheet.value.covered(:left).faces.is_empty()
  expect raised.with_setup(Setup {}) == level
}
