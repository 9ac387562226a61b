// The folded fan on its stand, from any viewpoint.
import browser
import ../rules/fan { Face, Fan }
import ../rules/frame { Frame, room_below }
import ../rules/geometry { Point, Vector, from_room }
import ../rules/setup { Setup }
import ../rules/support { Support }
import ../rules/viewpoint { Viewpoint }
import ./pen { on_face, paper, pen_of, trace_polygon }
import ./stand
import ./textures { Texture, Textures }

// The stand was cut for `setup`, however far `fan` is open.
pub data Scene {
  fan: Fan,
  setup: Setup,
  viewpoint: Viewpoint,
  frame: Frame,
  is_hatched: Bool = false,
}

// A unit vector in the room, toward the lamp that hangs above the table.
const light = Vector { x: 0.0, y: 0.6, z: 0.8 }

// How far the table goes on behind the stand.
const table_depth = 900.0

// The foot and the prop are in the stand's shade, and what's upright there gets the least light.
const shaded_paper = "#aeb0b6"
const dim_paper = "#8f9199"
const dim_mint = "#7f948f"

// This also sets the canvas's height, to suit its width.
pub fn Scene.paint(self, canvas: HTMLCanvasElement, textures: Textures) {
  scale = F64(canvas.width) / @frame.width
  canvas.height = (@frame.height * scale).round()
  pen = pen_of(canvas)
  hub = @frame.hub(F64(canvas.width))
  pen.set_transform(scale, 0, 0, -scale, hub.x, hub.y)

  @paint_shadow(pen)
  @paint_card(pen, @support().foot(), shaded_paper)
  if @setup.lean > 0 { @paint_prop(pen) }
  @paint_stand(pen)
  for i in @viewpoint.back_to_front(@fan) {
    face = @fan.faces[i]
    on_face(pen, @viewpoint.projection(face), () => @paint_face(pen, face, textures.faces[i]))
  }
}

fn Scene.support(self) -> Support { Support(@fan, @setup.lean) }

// How much of a length along the table shows, looking along it. That's none for a level eye.
fn Scene.table_tilt(self) -> F64 {
  @viewpoint.to_eye.dot(from_room(Vector { y: 1.0 }, F64(@setup.lean)))
}

// How far down the canvas the table's far edge is, in percent. Even a level eye is shown a little
// of the table.
pub fn Scene.table_edge(self) -> F64 {
  base = @viewpoint.project(@support().base).y - @frame.bottom - room_below
  88.0 - 100.0 * (base + table_depth * @table_tilt()) / @frame.height
}

fn Scene.paint_card(self, pen: CanvasRenderingContext2D, corners: [Vector], color: Str) {
  trace_polygon(pen, corners.map(corner => @viewpoint.project(corner)))
  pen.fill_style = color
  pen.fill()
}

// The prop's printed side faces right. Its other tab is hidden by the stand.
fn Scene.paint_prop(self, pen: CanvasRenderingContext2D) {
  @paint_card(pen, @support().prop_tab(), shaded_paper)
  @paint_card(pen, @support().prop(), if @viewpoint.to_eye.x > 0.0 { dim_mint } else { dim_paper })
}

fn Scene.paint_stand(self, pen: CanvasRenderingContext2D) {
  (right, down) =
    (@viewpoint.from_plane(Point { x: 1.0 }), @viewpoint.from_plane(Point { y: -1.0 }))
  hub = @viewpoint.project(Vector { z: @support().base.z })
  pen.save()
  pen.transform(right.x, right.y, down.x, down.y, hub.x, hub.y)
  stand.paint(pen, @setup.spread)
  pen.restore()
}

// The shadow is on the table, under the middle of the fan.
fn Scene.paint_shadow(self, pen: CanvasRenderingContext2D) {
  along = @viewpoint.from_plane(Point { x: 800.0 })
  middle = @viewpoint.project(@support().on_table(0.0, 500.0 * F64(@setup.lean).to_radians().sin()))
  pen.save()
  pen.transform(along.x, along.y, 0, 45.0 + 600.0 * @table_tilt(), middle.x, middle.y)
  shadow = pen.create_radial_gradient(0, 0, 0, 0, 0, 1)
  shadow.add_color_stop(0, "rgb(0 0 0 / 0.6)")
  shadow.add_color_stop(1, "rgb(0 0 0 / 0)")
  pen.fill_style = shadow
  pen.fill_rect(-1, -1, 2, 2)
  pen.restore()
}

fn Scene.paint_face(self, pen: CanvasRenderingContext2D, face: Face, texture: Texture) {
  trace_polygon(pen, @fan.outline)
  pen.fill_style = paper
  pen.fill()
  if @viewpoint.sees_front_of(face) {
    pen.draw_image(texture.ink, 0, 0)
    if @is_hatched and texture.is_hatched { pen.draw_image(texture.hatching, 0, 0) }
  }

  // A face is darker as it turns from the lamp, and toward its valley.
  dimness = 0.14 * (1.0 - face.normal.dot(from_room(light, F64(@setup.lean))).abs())
  shade = pen.create_linear_gradient(0, 0, 0, texture.ink.height)
  shade.add_color_stop(0, "rgb(30 20 40 / {dimness * 0.3})")
  shade.add_color_stop(1, "rgb(30 20 40 / {dimness + 0.22})")
  pen.fill_style = shade
  pen.fill()
}
