// What the page's canvases have in common.
import browser
import ../draw/scene { Scene }
import ../draw/textures { Textures }
import ../studio

var textures = Textures()

// A canvas that shows the design in a scene, and is painted again when either changes.
pub view FanCanvas(scene: Scene, ...canvas) {
  var target: HTMLCanvasElement? = none
  var width = 0

  fn watch(element: HTMLCanvasElement) {
    @target = element
    ResizeObserver(_ => @width = sharp_width(element)).observe(element)
  }

  task repaint {
    run while @width > 0
    restart on scene, studio.sheet, studio.design.backdrops, @width

    @textures.update(studio.sheet.value, studio.design.backdrops)
    scene.paint(@target else return, @width, @textures)
  }

  <canvas role="img" on.mount={watch(element)} ...></canvas>
}

// How many pixels wide to paint a canvas. Each has more pixels than it shows, since thin lines
// on a face that's nearly edge on would otherwise break up.
fn sharp_width(canvas: HTMLCanvasElement) -> Int {
  (F64(canvas.client_width) * max(window.device_pixel_ratio, 1.5)).round().to_int_clamped(0, 2400)
}
