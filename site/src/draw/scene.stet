// Paints the stage: the plate, the pudding and the blade.
import browser
import ../rules/cut { Cut }
import ../rules/order { Slice }
import ./section { Section, paint_face_in_place }
import ../rules/ring { Ring }
import ../rules/space { Frame, Spot, Wall, convex_hull, point, polar, spot }
import ./camera { Angle, Camera }
import ./colors { marker, shadow }
import ./fruit { clip_to_fruit, paint_requested_fruit }
import ./handles { Handle, blade_radius, slide_heading }
import ./jelly { paint_jelly, paint_ring }
import ./mesh { Mesh }
import ./motion { eased }
import ./pen { Pen, begin_circle, begin_polygon, fill_with, stroke_with, trace_line }

const plate_radius = 100.0

// Half of this lies on each side of the cut, so a ring that's cleared by 3 mm still shows a gap.
const edge_width = 2.8

// The pudding as it stands before it's cut. `lean` is how far it has jiggled.
pub data Scene {
  mesh: read Mesh,
  ring: Ring?,
  cut: Cut,
  preview: read Slice?,
  angle: Angle,
  lean: F64,
}

pub fn paint_aiming(pen: Pen, scene: Scene) {
  camera = Camera { frame: scene.angle.frame() }
  wall = scene.cut.wall()
  far_side = if camera.sees(wall.normal) { wall } else { wall.flipped() }
  paint_plate(pen, camera, scene.mesh.floor)
  pen.save()
  pen.transform(1, 0, scene.lean, 1, -scene.lean * scene.mesh.floor, 0)
  paint_jelly(pen, camera, scene.mesh, far_side, scene.ring)
  paint_blade(pen, camera, wall, scene.mesh.floor)
  if scene.preview is some(slice) {
    pen.global_alpha = 0.65
    paint_face_in_place(pen, camera, Section.lower(slice), scene.ring)
    pen.global_alpha = 1
  }

  paint_jelly(pen, camera, scene.mesh, far_side.flipped(), scene.ring)
  if scene.mesh.is_fruit_requested { paint_fruit_and_blade(pen, camera, scene, far_side) }
  if scene.ring is not none { paint_tunnel(pen, camera, scene.mesh) }

  // The ring glints through whatever is in front of it, so that it's never lost from sight.
  pen.global_alpha = 0.5
  if scene.ring is some(ring) { paint_ring(pen, camera, ring) }
  paint_blade_edge(pen, camera, wall, scene.mesh.floor)
  pen.restore()
}

// The blade is painted again where the fruit has covered it, so it's still seen to pass through.
fn paint_fruit_and_blade(pen: Pen, camera: Camera, scene: Scene, far_side: Wall) {
  paint_requested_fruit(pen, camera, scene.mesh, far_side, scene.ring)
  pen.save()
  clip_to_fruit(pen, camera, scene.mesh, far_side)
  paint_blade(pen, camera, scene.cut.wall(), scene.mesh.floor)
  pen.restore()
  paint_requested_fruit(pen, camera, scene.mesh, far_side.flipped(), scene.ring)
}

// A tunnel barely shows through the jelly, so with no preview to go by it's shaded and outlined.
fn paint_tunnel(pen: Pen, camera: Camera, mesh: Mesh) {
  begin_polygon(pen, convex_hull(mesh.tunnel_mouths.map(edge => camera.project(edge.from))))
  fill_with(pen, shadow.css(opacity: 0.2))
  for edge in mesh.tunnel_mouths {
    trace_line(pen, camera.project(edge.from), camera.project(edge.to))
  }

  stroke_with(pen, shadow.css(opacity: 0.8), 0.8)
}

pub fn paint_plate(pen: Pen, camera: Camera, height: F64) {
  top = Wall { normal: point(0, 1, 0), offset: height }.frame()
  for (drop, radius, color) in [
    (7.0, 0.94, "rgb(10 0 8 / 0.35)"), (3.0, 1.0, "#8f7686"), (0.0, 1.0, "#d9c8cf"),
  ] {
    rim = List.filled_by(144, i => {
      degrees = 2.5 * F64(i)
      scallop = 2.4 * (degrees * 12).to_radians().sin().abs()
      camera.project(top.place(polar(plate_radius * radius + scallop, degrees), height: -drop - 1))
    })

    begin_polygon(pen, rim)
    fill_with(pen, color)

    // This gives the plate some thickness when it's seen from the side.
    stroke_with(pen, color, 2)
  }

  begin_polygon(pen, top.circle(plate_radius - 8, 72).map(place => camera.project(place)))
  fill_with(pen, "#c4aebb")
  stroke_with(pen, "#a9803a", 0.7)
}

// The blade's outline in the picture. It stops at the plate.
fn blade_rim(camera: Camera, wall: Wall, floor: F64) -> List<Spot> {
  above_plate = Wall { normal: point(0, -1, 0), offset: -floor }
  above_plate.clip(wall.frame().circle(blade_radius, 72)).map(place => camera.project(place))
}

// This is 1 when the blade is seen within 2 degrees of edge on, and fades to 0 by 6 degrees.
fn edge_on_share(wall: Wall, view: Frame) -> F64 {
  1 - eased(wall.normal.dot(view.out).abs(), 2.0.to_radians().sin(), 6.0.to_radians().sin())
}

// Edge on, the pane is only a hairline, so a bold line stands in for it. It isn't given the ring,
// since a touch is for the eye to judge.
fn paint_blade_edge(pen: Pen, camera: Camera, wall: Wall, floor: F64) {
  pen.global_alpha = edge_on_share(wall, camera.frame)
  begin_polygon(pen, blade_rim(camera, wall, floor))
  stroke_with(pen, shadow.css(), edge_width)
  stroke_with(pen, marker.css(), edge_width * 0.6)
}

// The blade is a pane of ruled glass.
fn paint_blade(pen: Pen, camera: Camera, wall: Wall, floor: F64) {
  frame = wall.frame()
  begin_polygon(pen, blade_rim(camera, wall, floor))
  fill_with(pen, "rgb(235 245 255 / 0.16)")
  stroke_with(pen, "rgb(225 243 255 / 0.95)", 0.8)
  pen.save()
  pen.clip()
  pen.begin_path()
  for step in -6..=6 {
    at = F64(step) * 15
    for (from, to) in [(spot(at, -100), spot(at, 100)), (spot(-100, at), spot(100, at))] {
      trace_line(pen, camera.project(frame.place(from)), camera.project(frame.place(to)))
    }
  }

  // The lines have to show on pale jelly as well as in the dark.
  stroke_with(pen, "rgb(50 20 60 / 0.22)", 1.0)
  stroke_with(pen, "rgb(255 255 255 / 0.45)", 0.35)
  pen.restore()
}

// The handle that's under the pointer is lit.
pub fn paint_handles(pen: Pen, cut: Cut, angle: Angle, lit: Handle?) {
  (knob, grip) = (Handle.knob.place(cut, angle), Handle.grip.place(cut, angle))
  paint_stalk(pen, cut.wall(), angle.frame(), knob)
  heading = slide_heading(cut, angle)
  paint_handle(pen, grip, [heading, -heading], lit == Handle.grip)
  paint_handle(pen, knob, [spot(1, 0), spot(0, 1), spot(-1, 0), spot(0, -1)], lit == Handle.knob)
}

fn paint_stalk(pen: Pen, wall: Wall, view: Frame, knob: Spot) {
  root = view.flatten(wall.normal * wall.offset)
  edge_on = edge_on_share(wall, view)
  pen.save()
  pen.global_alpha = 1 - edge_on

  // A stalk that points away from the viewer is dotted.
  if wall.normal.dot(view.out) < -0.05 { pen.set_line_dash([0.5, 2.5]) }
  pen.begin_path()
  trace_line(pen, root, knob)
  stroke_with(pen, "rgb(40 16 50 / 0.4)", 1.7)
  stroke_with(pen, "#eef7ff", 0.9)
  pen.set_line_dash(List<F64>())
  begin_circle(pen, root, 1.3)
  fill_with(pen, "#eef7ff")

  // Edge on, that would be taken for the blade, so it gives way to faint dashes. They stop short of
  // the blade, where they'd bridge its gap from the ring.
  pen.global_alpha = edge_on
  pen.set_line_dash([1.5, 2.5])
  pen.begin_path()
  trace_line(pen, root + (knob - root).normalize_or_zero() * 4, knob)
  stroke_with(pen, "rgb(40 16 50 / 0.2)", 0.9)
  stroke_with(pen, "rgb(238 247 255 / 0.55)", 0.45)
  pen.restore()
}

fn paint_handle(pen: Pen, center: Spot, arrows: [Spot], is_lit: Bool) {
  begin_circle(pen, center, if is_lit { 10.5 } else { 9.0 })
  fill_with(pen, "rgb(200 230 255 / 0.25)")
  begin_circle(pen, center, 7)
  fill_with(pen, if is_lit { "#ffffff" } else { "#d6ecff" })
  for way in arrows {
    (base, wing) = (center + way * 2.5, way.perpendicular() * 1.8)
    begin_polygon(pen, [center + way * 5.3, base + wing, base - wing])
    fill_with(pen, "#3b1738")
  }
}
