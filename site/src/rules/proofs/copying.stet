part of copying

proof fn erasing_each_erases_all(
  before: [Overlay],
  after: [Overlay],
  eraser: Mark,
  setup: Setup,
  name: Stencil,
  at: Address,
) {
  require eraser.brush.tool == :eraser and after.size == before.size
  require every i, overlay in before { after[i].marks == overlay.marks + [eraser] }
  claim top_ink(after, setup, name, at)
    == if eraser.touch_at(setup, name, 0, at) is none {
      top_ink(before, setup, name, at)
    } else {
      none
    }

  if before.size > 0 {
    erasing_each_erases_all(
      before[..before.size - 1],
      after[..before.size - 1],
      eraser,
      setup,
      name,
      at,
    )
  }
}

proof fn equal_overlays_are_hidden(
  overlays: [Overlay],
  top: Overlay,
  setup: Setup,
  name: Stencil,
  at: Address,
) {
  claim ink_left_by(top.marks, setup, name, at) is not none
    or top_ink(overlays.filter(overlay => overlay != top), setup, name, at)
      == top_ink(overlays, setup, name, at)

  if overlays.size > 0 {
    equal_overlays_are_hidden(overlays[..overlays.size - 1], top, setup, name, at)
  }
}
