// The fan as one seat sees it, to draw on.
import icons { Icon }
import ../draw/scene { Scene }
import ../rules/frame
import ../rules/geometry { Point }
import ../rules/ink { Ink }
import ../rules/mark { Mark, Place, place_of }
import ../rules/seat { Seat }
import ../studio
import ./canvases { FanCanvas }
import ./notices { CoveredNotice }
import ./toolbar

// The pointer that's drawing. Any other, such as a resting palm, is ignored until it lifts.
var drawing_pointer: Int? = none

// A button that's let go in another window is never reported.
task finish_on_leaving {
  loop {
    await Window.wait_for(["blur"])
    @drawing_pointer = none
    studio.finish_mark()
  }
}

pub view SeatView(seat: Seat) {
  <section class="panel seat seat-{seat.name}" aria-label="From the {seat.name} seat">
    <header>
      <h2>"From the {seat.name} seat"</h2>
      <select
        aria-label="Background of the {seat.name} picture"
        data-tip="Background"
        value={studio.design.backdrops.of(seat)}
        on.change={studio.set_backdrop(seat, value)}
      >
        for ink in Ink.all { <option value={ink.name}>"On {ink.name}"</option> }
      </select>
      <button
        class="ghost"
        aria-label="Clear the {seat.name} picture"
        disabled={studio.design.is_blank(seat)}
        on.click={studio.clear(seat)}
      >
        <Icon name={icons.trash}/>
        "Clear"
      </button>
    </header>
    <Easel seat={seat}/>
    <CoveredNotice seat={seat}/>
  </section>
}

view Easel(seat: Seat) {
  // Where the pointer is, in percent of the canvas's width and height.
  var cursor: Point? = none

  live setup = studio.design.setup
  live viewpoint = @setup.viewpoint(seat)
  live shown = frame.for_seat(@viewpoint)

  fn place_under(event: PointerEvent) -> Place {
    place_of(@viewpoint.to_plane(@shown.to_picture(Point { x: event.x, y: event.y }, event.width)))
  }

  fn press(event: PointerEvent) {
    if event.button != 0 or (studio.is_marking and @drawing_pointer != event.id) { return }

    // If this pointer's last release was never reported, that stroke is kept.
    studio.finish_mark()
    @drawing_pointer = event.id
    studio.start_mark(Mark { seat, brush: toolbar.brush, trail: [place_under(event)] })
  }

  fn move(event: PointerEvent) {
    @cursor = Point { x: event.x / event.width, y: event.y / event.height } * 100.0
    if @drawing_pointer == event.id { studio.move_mark(place_under(event)) }
  }

  fn release(event: PointerEvent, is_canceled: Bool) {
    if @drawing_pointer != event.id { return }
    @drawing_pointer = none
    if is_canceled { studio.cancel_mark() } else { studio.finish_mark() }
  }

  <div class="easel">
    <FanCanvas
      subject={:folded(Scene {
        fan: @setup.fan(),
        spread: @setup.spread,
        viewpoint: @viewpoint,
        frame: @shown,
        is_hatched: true,
      })}
      aria-label="The fan from the {seat.name} seat"
      on.pointerdown={press(event)}
      on.pointermove={move(event)}
      on.pointerup={release(event, false)}
      on.pointercancel={release(event, true)}
      on.lostpointercapture={release(event, false)}
      on.pointerleave={@cursor = none}
    />
    if toolbar.brush.tool.leaves_trail and @cursor is some(cursor) {
      <div
        class="brush-ring"
        style.left="{cursor.x}%"
        style.top="{cursor.y}%"
        style.width="{100.0 * toolbar.brush.line_width() / @shown.width}%"
      ></div>
    }
  </div>
}
