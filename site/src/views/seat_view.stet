// The fan as one seat sees it, to draw on.
import icons { Icon }
import ../draw/scene { Scene }
import ../rules/frame { Frame }
import ../rules/geometry { Point }
import ../rules/ink { Ink }
import ../rules/mark { Mark, Place, place_of }
import ../rules/seat { Seat }
import ../rules/viewpoint { Viewpoint }
import ../studio
import ./canvases { FanCanvas }
import ./notices { CoveredNotice }
import ./toolbar

type Hand = pointer(Int) | keyboard

// What's drawing. Any other pointer, such as a resting palm, is ignored until this one lifts.
var hand: Hand? = none

// If the last stroke's end was never reported, that stroke is kept.
fn put_down(new_hand: Hand, seat: Seat, place: Place) {
  studio.finish_mark()
  @hand = new_hand
  studio.start_mark(Mark { seat, brush: toolbar.brush, trail: [place] })
}

fn lift() {
  @hand = none
  studio.finish_mark()
}

// A button that's let go in another window is never reported.
task finish_on_leaving {
  loop {
    await Window.wait_for(["blur"])
    lift()
  }
}

pub view SeatView(seat: Seat) {
  <section class="panel seat seat-{seat.name}" aria-label="From the {seat.name} seat">
    <header>
      <h2>"From the {seat.name} seat"</h2>
      <select
        aria-label="Background of the {seat.name} picture"
        data-tip="Background"
        value={studio.design.backdrops.of(seat)}
        on.change={studio.set_backdrop(seat, value)}
      >
        for ink in Ink.all { <option value={ink.name}>"On {ink.name}"</option> }
      </select>
      <button
        class="ghost"
        aria-label="Copy the {seat.name} picture to the {seat.other().name}"
        data-tip="Adds this picture’s marks to the {seat.other().name} one"
        disabled={not studio.design.has_marks(seat)}
        on.click={studio.copy_picture(seat)}
      >
        <Icon name={icons.copy_icon}/>
        "Copy"
      </button>
      <button
        class="ghost"
        aria-label="Clear the {seat.name} picture"
        disabled={studio.design.is_blank(seat)}
        on.click={studio.clear(seat)}
      >
        <Icon name={icons.trash}/>
        "Clear"
      </button>
    </header>
    <Easel seat={seat}/>
    <CoveredNotice seat={seat}/>
  </section>
}

view Easel(seat: Seat) {
  // Where the pointer is, in percent of the canvas's width and height.
  var cursor: Point? = none

  live setup = studio.design.setup
  live viewpoint = @setup.viewpoint(seat)
  live shown = frame.for_seat(@setup, seat)

  fn place_under(event: PointerEvent) -> Place {
    place_of(@viewpoint.to_plane(@shown.to_picture(Point { x: event.x, y: event.y }, event.width)))
  }

  fn press(event: PointerEvent) {
    if event.button != 0 { return }
    if studio.is_marking and @hand is some(:pointer(id)) and id != event.id { return }
    put_down(:pointer(event.id), seat, place_under(event))
  }

  fn move(event: PointerEvent) {
    @cursor = Point { x: event.x / event.width, y: event.y / event.height } * 100.0
    if @hand == :pointer(event.id) { studio.move_mark(place_under(event)) }
  }

  fn release(event: PointerEvent, is_canceled: Bool) {
    if @hand != :pointer(event.id) { return }
    if is_canceled { studio.cancel_mark() }
    lift()
  }

  <div class="easel">
    <FanCanvas
      subject={:folded(Scene {
        fan: @setup.fan(),
        setup: @setup,
        viewpoint: @viewpoint,
        frame: @shown,
        is_hatched: true,
      })}
      aria-label="The fan from the {seat.name} seat"
      on.pointerdown={press(event)}
      on.pointermove={move(event)}
      on.pointerup={release(event, false)}
      on.pointercancel={release(event, true)}
      on.lostpointercapture={release(event, false)}
      on.pointerleave={@cursor = none}
    />
    if toolbar.brush.tool.leaves_trail and @cursor is some(cursor) {
      <div
        class="brush-ring"
        style.left="{cursor.x}%"
        style.top="{cursor.y}%"
        style.width="{100.0 * toolbar.brush.line_width() / @shown.width}%"
      ></div>
    }
    <Nib seat={seat} viewpoint={@viewpoint} shown={@shown}/>
  </div>
}

// The keyboard's stand-in for a pointer. It only shows while it has the focus.
view Nib(seat: Seat, viewpoint: Viewpoint, shown: Frame) {
  // This is from the canvas's top left corner, in hundredths of its width.
  var position = Point { x: 50.0, y: 26.0 }

  live bottom = 100.0 * shown.height / shown.width
  live place = place_of(viewpoint.to_plane(shown.to_picture(@position, 100.0)))
  live is_down = studio.is_marking and @hand == :keyboard

  fn move(key: KeyEvent) {
    if key.alt or key.ctrl or key.meta { return }
    direction = match key.key {
      "ArrowLeft" => Point { x: -1.0 }
      "ArrowRight" => Point { x: 1.0 }
      "ArrowUp" => Point { y: -1.0 }
      "ArrowDown" => Point { y: 1.0 }
      else => return
    }

    key.prevent_default()
    next = @position + direction * if key.shift { 5.0 } else { 1.0 }
    @position = Point { x: next.x.clamp(0.0, 100.0), y: next.y.clamp(0.0, @bottom) }
    if @is_down { studio.move_mark(@place) }
  }

  <button
    class="plain nib"
    aria-label="Draw from the {seat.name} seat"
    aria-describedby="nib-help-{seat.name}"
    aria-pressed={@is_down}
    style.left="{@position.x}%"
    style.top="{100.0 * @position.y / @bottom}%"
    on.keydown={move(event)}
    on.click={if @is_down { lift() } else { put_down(:keyboard, seat, @place) }}
    on.blur={if @is_down { lift() }}
  ></button>
  <p id="nib-help-{seat.name}" class="nib-help">
    "The arrows move, faster with Shift. Space {if @is_down { "lifts the tool" } else { "puts the tool down" }}."
  </p>
}
