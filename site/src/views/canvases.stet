// What the page's canvases have in common.
import browser
import ../draw/scene { Scene }
import ../draw/textures { Textures }
import ../studio

var textures = Textures()

pub fn paint_scene(canvas: HTMLCanvasElement, width: Int, scene: Scene) {
  @textures.update(studio.sheet, studio.design.backdrops)
  scene.paint(canvas, width, @textures)
}

// How many pixels wide to paint a canvas. Each has at least two for one of the page's, since thin
// lines on a face that's nearly edge on would otherwise break up.
pub fn sharp_width(canvas: HTMLCanvasElement) -> Int {
  (F64(canvas.client_width) * max(window.device_pixel_ratio, 2.0)).round().to_int_clamped(1, 2400)
}
