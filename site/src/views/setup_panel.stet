// The fan's shape and lean, and where the guests sit.
import ../rules/fan { flat_degrees }
import ../rules/folds { least_pleats, most_pleats }
import ../rules/geometry { Point, polar }
import ../rules/seat { Seat }
import ../rules/setup {
  Setup, least_seat_angle, least_spread, most_height, most_lean, most_seat_angle, most_spread,
}
import ../studio
import ./slider { SliderRow }

table Setting  | id: Literal    | label: Str     | least: Int       | most: Int       | step: Int {
  pleats       | "pleats"       | "Pleats"       | least_pleats     | most_pleats     | 1
  spread       | "spread"       | "Spread"       | least_spread     | most_spread     | 5
  seats        | "seats"        | "Seats"        | least_seat_angle | most_seat_angle | 5
  left_height  | "height-left"  | "Left height"  | 0                | most_height     | 5
  right_height | "height-right" | "Right height" | 0                | most_height     | 5
  lean         | "lean"         | "Lean"         | 0                | most_lean       | 5
}

fn Setting.value_in(self, setup: Setup) -> Int {
  match self {
    :pleats => setup.pleats
    :spread => setup.spread
    :seats => setup.seat_angle
    :left_height => setup.left_height
    :right_height => setup.right_height
    :lean => setup.lean
  }
}

fn Setting.changed_in(self, setup: Setup, value: Int) -> Setup {
  match self {
    :pleats => Setup { ..setup, pleats: value }
    :spread => Setup { ..setup, spread: value }
    :seats => Setup { ..setup, seat_angle: value }
    :left_height => Setup { ..setup, left_height: value }
    :right_height => Setup { ..setup, right_height: value }
    :lean => Setup { ..setup, lean: value }
  }
}

fn Setting.readout(self, value: Int) -> Text {
  match self {
    :pleats => "{value}"
    :seats => "±{value}°"
    :spread | :left_height | :right_height | :lean => "{value}°"
  }
}

pub view SetupPanel() {
  // The setup while a slider is being dragged. Carrying the design is slow, and is a step to undo,
  // so it waits until the slider is let go. After a scroll the Slider goes back by itself, but the
  // trial still has to end, or it would hide the next Undo.
  var trial: Setup? = none

  live shown = @trial else studio.design.setup

  fn settle() {
    studio.set_setup(@shown)
    @trial = none
  }

  <section class="panel setup" aria-label="Fan and seats">
    <header><h2>"Fan and seats"</h2></header>
    <div class="setup-body">
      <div
        class="sliders"
        on.change={settle()}
        on.pointerup={settle()}
        on.pointercancel={@trial = none}
      >
        for setting in Setting.all {
          position = setting.value_in(@shown)

          <SliderRow
            id={setting.id}
            label={setting.label}
            readout={setting.readout(position)}
            min={setting.least}
            max={setting.most}
            step={setting.step}
            aria-describedby={
              if setting is :left_height | :right_height { "height-hint" } else { none }
            }
            position={position}
            on.input={@trial = setting.changed_in(@shown, value)}
          />
        }
      </div>
      <div class="sketches"><Plan setup={@shown}/><Profile setup={@shown}/></div>
    </div>
    <p id="height-hint" class="hint">
      "A height is the eye’s angle above the table. "
      "A seated adult is about 35° from 60 cm away, and 20° from 110 cm."
    </p>
    <p class="hint">
      "A narrower spread, or seats that are farther apart, leaves less paper shared."
    </p>
  </section>
}

// A sketch from above of the pleats at the top of the fan, and the seat that each face leans
// toward.
view Plan(setup: Setup) {
  face_width = 18.0
  step = face_width * F64(setup.spread) / flat_degrees
  depth = (face_width * face_width - step * step).sqrt()

  <svg
    class="plan"
    viewBox="-70 -22 140 96"
    role="img"
    aria-label="The fan and both seats from above"
  >
    for seat in Seat.all {
      chair = polar(68.0, seat.side * F64(setup.seat_angle).to_radians())

      <g class="plan-{seat.name}">
        for pleat in -2..=2 {
          ridge = 2.0 * step * F64(pleat)
          <line x1={ridge} y1="0" x2={ridge + seat.side * step} y2={-depth}/>
        }
        <line class="sight" x1={chair.x * 0.15} y1={chair.y * 0.15} x2={chair.x} y2={chair.y}/>
        <Guest seat={seat} at={chair}/>
      </g>
    }
  </svg>
}

// A sketch from the side of the leaning peacock, and each eye's height above the table.
view Profile(setup: Setup) {
  // In a sketch, y points down.
  top = polar(48.0, F64(180 + setup.lean).to_radians())
  middle = top / 2.0

  <svg
    class="plan profile"
    viewBox="-42 -94 140 100"
    role="img"
    aria-label="The fan’s lean and both eyes’ heights from the side"
  >
    <line class="table" x1="-38" y1="1" x2="94" y2="1"/>
    <line class="stand" x1="0" y1="0" x2={top.x} y2={top.y}/>
    for seat in Seat.all {
      // One is drawn nearer, so that both show when their heights are the same.
      distance = if seat == :left { 82.0 } else { 58.0 }
      eye = middle + polar(distance, F64(90 + setup.height(seat)).to_radians())

      <g class="plan-{seat.name}">
        <line class="sight" x1={middle.x} y1={middle.y} x2={eye.x} y2={eye.y}/>
        <Guest seat={seat} at={eye}/>
      </g>
    }
  </svg>
}

view Guest(seat: Seat, at: Point) {
  <circle cx={at.x} cy={at.y} r="10"/>
  <text x={at.x} y={at.y + 4.0}>
    if seat == :left { "L" } else { "R" }
  </text>
}
