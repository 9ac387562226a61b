// The fan as one seat sees it, to draw on.
import browser
import ../draw/scene { Scene }
import ../rules/frame
import ../rules/seat { Seat }
import ../studio
import ./canvases { paint_scene, sharp_width }

pub view SeatView(seat: Seat) {
  var canvas: HTMLCanvasElement? = none
  var width = 1

  live viewpoint = studio.design.setup.viewpoint(seat)

  fn watch(element: HTMLCanvasElement) {
    @canvas = element
    ResizeObserver(_ => @width = sharp_width(element)).observe(element)
  }

  task repaint {
    restart on studio.sheet, studio.design.backdrops, @width

    scene = Scene {
      fan: studio.sheet.fan,
      spread: studio.design.setup.spread,
      viewpoint: @viewpoint,
      frame: frame.for_seat(@viewpoint),
    }

    paint_scene(@canvas else return, @width, scene)
  }

  <section class="panel seat seat-{seat.name}" aria-label="From the {seat.name} seat">
    <header><h2>"From the {seat.name} seat"</h2></header>
    <canvas
      role="img"
      aria-label="The fan from the {seat.name} seat"
      on.mount={watch(element)}
    ></canvas>
  </section>
}
