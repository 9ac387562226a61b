// A slider jumps to a finger at once, before the browser knows whether the touch is a scroll. If it
// is, the browser cancels the pointer, and this slider then goes back to where it was.
pub view Slider(position: Int, on.input: Int, ...input) {
  var before_press = position

  <input
    type="range"
    value={position}
    on.input={on.input(value)}
    on.pointerdown={@before_press = position}
    on.pointercancel={on.input(@before_press)}
    ...
  />
}

// The three cells of one row in a grid of class `sliders`.
pub view SliderRow(id: Literal, label: Str, readout: Str, position: Int, on.input: Int, ...input) {
  <label for="{id}">{label}</label>
  <Slider id="{id}" aria-label={label} position={position} on.input={on.input(value)} .../>
  <output for="{id}">{readout}</output>
}
