// The canvases that show the design as it's drawn.
import browser
import ../draw/printout
import ../draw/scene { Scene }
import ../draw/textures { Textures }
import ../studio

var textures = Textures()

pub type Subject = folded(Scene) | flat

// This is painted again whenever its subject, its size or the design changes.
pub view FanCanvas(subject: Subject, ...canvas) {
  var target: HTMLCanvasElement? = none
  var width = 0

  fn watch(element: HTMLCanvasElement) {
    @target = element
    ResizeObserver(_ => @width = sharp_width(element)).observe(element)
  }

  task repaint {
    run while @width > 0
    restart on subject, studio.sheet, studio.design.backdrops, @width

    paint(@target else return, @width, subject)
  }

  <canvas
    role="img"
    style.--table-edge="{if subject is :folded(scene) { scene.table_edge() } else { 100.0 }}%"
    on.mount={watch(element)}
    ...
  ></canvas>
}

fn paint(canvas: HTMLCanvasElement, width: Int, subject: Subject) {
  @textures.update(studio.sheet.value, studio.design.backdrops)
  canvas.width = width
  match subject {
    :folded(scene) => scene.paint(canvas, @textures)
    :flat => {
      canvas.height = width
      printout.paint_top(canvas, studio.design.setup, @textures)
    }
  }
}

// How many pixels wide to paint a canvas. Each has more pixels than it shows, since thin lines on a
// face that's nearly edge on would otherwise break up.
fn sharp_width(canvas: HTMLCanvasElement) -> Int {
  (F64(canvas.client_width) * max(window.device_pixel_ratio, 1.5)).round().to_int_clamped(0, 2400)
}
