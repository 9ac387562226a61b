// The fan's shape and lean, and where the guests sit.
import ../rules/fan { flat_degrees }
import ../rules/geometry { Point, polar }
import ../rules/seat { Seat }
import ../rules/setup { SeatAngle, Setup, Spread }
import ../studio

pub view SetupPanel() {
  // The setup while a slider is being dragged. The design is only carried again once it's let go,
  // and not at all if the browser cancels the touch to scroll the page.
  var trial: Setup? = none

  live shown = @trial else studio.design.setup

  fn settle() {
    studio.set_setup(@shown)
    @trial = none
  }

  <section class="panel setup" aria-label="Fan and seats">
    <header><h2>"Fan and seats"</h2></header>
    <div class="setup-body">
      <div
        class="sliders"
        on.change={settle()}
        on.pointerup={settle()}
        on.pointercancel={@trial = none}
      >
        <label for="pleats">"Pleats"</label>
        <input
          id="pleats"
          type="range"
          min="8"
          max="24"
          value={@shown.pleats}
          on.input={@trial = Setup { ..@shown, pleats: value }}
        />
        <output for="pleats">"{@shown.pleats}"</output>
        <label for="spread">"Spread"</label>
        <input
          id="spread"
          type="range"
          min="110"
          max="180"
          step="5"
          value={@shown.spread}
          on.input={@trial = Setup { ..@shown, spread: value }}
        />
        <output for="spread">"{@shown.spread}°"</output>
        <label for="seats">"Seats"</label>
        <input
          id="seats"
          type="range"
          min="25"
          max="60"
          step="5"
          value={@shown.seat_angle}
          on.input={@trial = Setup { ..@shown, seat_angle: value }}
        />
        <output for="seats">"±{@shown.seat_angle}°"</output>
        for seat in Seat.all {
          <label for="height-{seat.name}">
            if seat == :left { "Left height" } else { "Right height" }
          </label>
          <input
            id="height-{seat.name}"
            type="range"
            min="0"
            max="45"
            step="5"
            aria-describedby="height-hint"
            value={@shown.height(seat)}
            on.input={@trial = @shown.with_height(seat, value)}
          />
          <output for="height-{seat.name}">"{@shown.height(seat)}°"</output>
        }
        <label for="lean">"Lean"</label>
        <input
          id="lean"
          type="range"
          min="0"
          max="40"
          step="5"
          value={@shown.lean}
          on.input={@trial = Setup { ..@shown, lean: value }}
        />
        <output for="lean">"{@shown.lean}°"</output>
      </div>
      <div class="sketches"><Plan setup={@shown}/><Profile setup={@shown}/></div>
    </div>
    <p id="height-hint" class="hint">
      "A height is the eye’s angle above the table. "
      "A seated adult is about 35° from 60 cm away, and 20° from 110 cm."
    </p>
    <p class="hint">
      "A narrower spread, or seats that are farther apart, leaves less paper shared."
    </p>
  </section>
}

// A sketch from above of the pleats at the top of the fan, and the seat that each face leans
// toward.
view Plan(setup: Setup) {
  face_width = 18.0
  step = face_width * F64(setup.spread) / flat_degrees
  depth = (face_width * face_width - step * step).sqrt()

  <svg
    class="plan"
    viewBox="-70 -22 140 96"
    role="img"
    aria-label="The fan and both seats from above"
  >
    for seat in Seat.all {
      chair = polar(68.0, seat.side * F64(setup.seat_angle).to_radians())

      <g class="plan-{seat.name}">
        for pleat in -2..=2 {
          ridge = 2.0 * step * F64(pleat)
          <line x1={ridge} y1="0" x2={ridge + seat.side * step} y2={-depth}/>
        }
        <line class="sight" x1={chair.x * 0.15} y1={chair.y * 0.15} x2={chair.x} y2={chair.y}/>
        <Guest seat={seat} at={chair}/>
      </g>
    }
  </svg>
}

// A sketch from the side of the leaning peacock, and each eye's height above the table.
view Profile(setup: Setup) {
  // In a sketch, y points down.
  top = polar(48.0, F64(180 + setup.lean).to_radians())
  middle = top / 2.0

  <svg
    class="plan profile"
    viewBox="-42 -94 140 100"
    role="img"
    aria-label="The fan’s lean and both eyes’ heights from the side"
  >
    <line class="table" x1="-38" y1="1" x2="94" y2="1"/>
    <line class="stand" x1="0" y1="0" x2={top.x} y2={top.y}/>
    for seat in Seat.all {
      // One is drawn nearer, so that both show when their heights are the same.
      distance = if seat == :left { 82.0 } else { 58.0 }
      eye = middle + polar(distance, F64(90 + setup.height(seat)).to_radians())

      <g class="plan-{seat.name}">
        <line class="sight" x1={middle.x} y1={middle.y} x2={eye.x} y2={eye.y}/>
        <Guest seat={seat} at={eye}/>
      </g>
    }
  </svg>
}

view Guest(seat: Seat, at: Point) {
  <circle cx={at.x} cy={at.y} r="10"/>
  <text x={at.x} y={at.y + 4.0}>
    if seat == :left { "L" } else { "R" }
  </text>
}
