// The finished peacock, to turn and close. Nothing here changes the design.
import ../draw/scene { Scene }
import ../rules/fan { Fan }
import ../rules/frame { farthest_turn }
import ../studio
import ./canvases { FanCanvas }
import ./slider { SliderRow }

// Paper has some thickness, so a shut fan is still this many degrees wide.
const shut_degrees = 4.0

const glide_ms = 700.0

// How far the eye is to the right of straight in front, in degrees.
var turn = 0.0
var percent_open = 100
var dragging_pointer: Int? = none

live setup = studio.design.setup
live degrees_open = shut_degrees + (F64(@setup.spread) - shut_degrees) * F64(@percent_open) / 100.0
live shown = frame.for_turning(@setup)
live whole_turn = @turn.round().to_int_clamped()

live stops = [("Left seat", -@setup.seat_angle), ("Front", 0), ("Right seat", @setup.seat_angle)]

action glide_to(target: F64) {
  restart if running

  from = @turn
  if not Window.matches_media("(prefers-reduced-motion: reduce)") {
    started = await Window.next_frame()
    loop {
      share = (await Window.next_frame() - started) / glide_ms
      if share >= 1.0 { break }
      @turn = from + (target - from) * share * share * (3.0 - 2.0 * share)
    }
  }

  @turn = target
}

fn turn_to(degrees: F64) {
  glide_to.stop()
  @turn = degrees.clamp(-farthest_turn, farthest_turn)
}

// Pulling the fan's front to the right shows what the left seat sees.
fn drag(event: PointerEvent) {
  if @dragging_pointer == event.id { turn_to(@turn - 180.0 * event.dx / event.width) }
}

fn describe(degrees: Int) -> Text {
  if degrees == 0 { return "front" }
  "{degrees.abs()}° {if degrees < 0 { "left" } else { "right" }}"
}

pub view Turntable() {
  <section class="panel turntable" aria-label="Turn and close">
    <header>
      <h2>"Turn it"</h2>
      <div class="segmented" role="group" aria-label="Look from">
        for (label, degrees) in @stops key label {
          <button aria-pressed={@whole_turn == degrees} on.click={glide_to(F64(degrees))}>
            {label}
          </button>
        }
      </div>
    </header>
    <FanCanvas
      subject={:folded(Scene {
        fan: Fan(@setup.pleats, @degrees_open),
        setup: @setup,
        viewpoint: @setup.viewpoint_at(@turn),
        frame: @shown,
      })}
      aria-label="The folded peacock"
      on.pointerdown={if event.button == 0 { @dragging_pointer = event.id }}
      on.pointermove={drag(event)}
      on.pointerup={@dragging_pointer = none}
      on.pointercancel={@dragging_pointer = none}
      on.lostpointercapture={@dragging_pointer = none}
    />
    <div class="sliders">
      <SliderRow
        id="turn"
        label="Turn"
        readout={describe(@whole_turn)}
        min={-farthest_turn}
        max={farthest_turn}
        position={@whole_turn}
        on.input={turn_to(F64(value))}
      />
      <SliderRow
        id="open"
        label="Open"
        readout="{@percent_open}%"
        min="0"
        max="100"
        position={@percent_open}
        on.input={@percent_open = value}
      />
    </div>
    <p class="hint">"Seen from {@setup.height_at(@turn).to_fixed(0)}° above the table."</p>
  </section>
}
