// The folded fan on its stand, from any viewpoint.
import browser
import ../rules/fan { Face, Fan }
import ../rules/frame { Frame }
import ../rules/geometry { Vector }
import ../rules/viewpoint { Viewpoint }
import ./pen { on_face, paper, pen_of, trace_polygon }
import ./stand
import ./textures { Texture, Textures }

// `spread` is the angle that the stand was cut for, however far `fan` is open.
pub data Scene {
  fan: Fan,
  spread: Int,
  viewpoint: Viewpoint,
  frame: Frame,
  is_hatched: Bool = false,
}

// A unit vector toward the lamp, which hangs above the table.
const light = Vector { x: 0.0, y: 0.6, z: 0.8 }

// This also sets the canvas's height, to suit its width.
pub fn Scene.paint(self, canvas: HTMLCanvasElement, textures: Textures) {
  scale = F64(canvas.width) / @frame.width
  canvas.height = (@frame.height * scale).round()
  pen = pen_of(canvas)
  hub = @frame.hub(F64(canvas.width))
  pen.set_transform(scale, 0, 0, -scale, hub.x, hub.y)

  @paint_stand(pen)
  for i in @viewpoint.back_to_front(@fan) {
    face = @fan.faces[i]
    on_face(pen, @viewpoint.projection(face), () => @paint_face(pen, face, textures.faces[i]))
  }
}

fn Scene.paint_stand(self, pen: CanvasRenderingContext2D) {
  // The stand touches the valleys at its edge.
  depth = @fan.creases[0].direction.z * stand.backing_radius
  pen.save()
  pen.transform(@viewpoint.rightward.x, 0, 0, -1, @viewpoint.project(Vector { z: depth }).x, 0)
  paint_shadow(pen)
  stand.paint(pen, @spread)
  pen.restore()
}

fn paint_shadow(pen: CanvasRenderingContext2D) {
  pen.save()
  pen.transform(800, 0, 0, 45, 0, stand.base_depth)
  shadow = pen.create_radial_gradient(0, 0, 0, 0, 0, 1)
  shadow.add_color_stop(0, "rgb(0 0 0 / 0.6)")
  shadow.add_color_stop(1, "rgb(0 0 0 / 0)")
  pen.fill_style = shadow
  pen.fill_rect(-1, -1, 2, 2)
  pen.restore()
}

fn Scene.paint_face(self, pen: CanvasRenderingContext2D, face: Face, texture: Texture) {
  trace_polygon(pen, @fan.outline)
  pen.fill_style = paper
  pen.fill()
  if @viewpoint.sees_front_of(face) {
    pen.draw_image(texture.ink, 0, 0)
    if @is_hatched and texture.is_hatched { pen.draw_image(texture.hatching, 0, 0) }
  }

  // A face is darker as it turns from the lamp, and toward its valley.
  dimness = 0.14 * (1.0 - face.normal.dot(light).abs())
  shade = pen.create_linear_gradient(0, 0, 0, texture.ink.height)
  shade.add_color_stop(0, "rgb(30 20 40 / {dimness * 0.3})")
  shade.add_color_stop(1, "rgb(30 20 40 / {dimness + 0.22})")
  pen.fill_style = shade
  pen.fill()
}
