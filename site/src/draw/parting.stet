// Paints the halves of a cut pudding, which draw apart and then open like a book.
import browser
import ../rules/order { Slice }
import ../rules/ring { Ring }
import ../rules/space { Frame, Spot, circle_around, polar, spot }
import ./camera { Angle, Camera }
import ./fruit { paint_requested_fruit }
import ./jelly { paint_jelly, paint_ring }
import ./mesh { Mesh, keep_within }
import ./motion { eased, jiggle }
import ./pen { Pen }
import ./scene { paint_plate }
import ./section { Section, paint_face_in_place }

// Each half ends up on a plate that's this far from the middle of the stage.
const spread = 75.0

// A half is the inside of its section's wall. It ends up seen from `angle`, turned in the picture
// by `roll`, and on the left if `side` is -1 or the right if it's 1.
data Half { section: Section, angle: Angle, roll: F64, side: F64 }

pub fn paint_parting(
  pen: Pen,
  mesh: Mesh,
  ring: Ring?,
  slice: Slice,
  upper: Section,
  angle: Angle,
  seconds: F64,
) {
  (apart, open) = (eased(seconds, 0.0, 0.35), eased(seconds, 0.35, 1.25))
  paint_plates(pen, mesh, angle, open)
  halves = halves_of(slice, upper, angle)
  zoom = min(extent(halves[0], mesh).1, extent(halves[1], mesh).1)
  for half in halves {
    frame = half.frame(angle, open)
    gap = angle.frame().flatten(half.section.wall.normal) * (-13 * apart)
    end = spot(half.side * spread, 0) - extent(half, mesh).0 * zoom
    camera = Camera { frame, shift: gap.mix(end, open), zoom: 1 + (zoom - 1) * open }
    pen.save()
    pen.transform(1, 0, jiggle(seconds - 1.0) * half.side, 1, 0, 0)
    paint_half(pen, camera, mesh, ring, slice, half, open)
    pen.restore()
  }
}

// The farther half comes first. Both end with their faces the same way up as the request.
fn halves_of(slice: Slice, upper_section: Section, from: Angle) -> List<Half> {
  (wall, view) = (slice.cut.wall(), from.frame())
  facing = Angle.facing(slice.cut)
  roll = F64(slice.fit.degrees) * if slice.fit.is_flipped { -1.0 } else { 1.0 }
  side = if wall.normal.dot(view.right) >= 0.0 { -1.0 } else { 1.0 }
  lower = Half { section: Section.lower(slice), angle: facing, roll, side }
  behind = Angle { yaw: facing.yaw + 180, pitch: -facing.pitch }
  upper = Half { section: upper_section, angle: behind, roll: -roll, side: -side }
  if wall.normal.dot(view.out) > 0.0 { [lower, upper] } else { [upper, lower] }
}

// An open half is turned a little toward the other, so that it still looks solid.
fn Half.frame(self, from: Angle, open: F64) -> Frame {
  base = from.mix(@angle, open).frame()
  (roll, pan) = (polar(1, @roll * open), polar(1, 27 * @side * open))
  right = base.right * roll.x - base.up * roll.y
  up = base.right * roll.y + base.up * roll.x
  Frame {
    ..base,
    right: right * pan.x - base.out * pan.y,
    up,
    out: right * pan.y + base.out * pan.x,
  }
}

// The middle of an open half in the picture, and the zoom at which it fits on its plate.
fn extent(half: Half, mesh: Mesh) -> (Spot, F64) {
  frame = half.frame(half.angle, 1.0)
  corners = keep_within([half.section.wall], mesh.jelly).flat_map(facet => facet.corners)
  (center, radius) = circle_around(corners.map(corner => frame.flatten(corner)))
  (center, min(66 / radius, 1.0))
}

fn paint_half(
  pen: Pen,
  camera: Camera,
  mesh: Mesh,
  ring: Ring?,
  slice: Slice,
  half: Half,
  open: F64,
) {
  is_facing = camera.sees(half.section.wall.normal)
  if not is_facing { paint_face_in_place(pen, camera, half.section, ring) }
  paint_jelly(pen, camera, mesh, half.section.wall, ring, firmness: open)
  paint_requested_fruit(pen, camera, mesh, half.section.wall, ring)
  if is_facing { paint_face_in_place(pen, camera, half.section, ring) }

  // A ring that was struck is left standing out of the face.
  held = ring else return
  if slice.verdict == :struck_ring and held.stays_with(half.section.wall) {
    paint_ring(pen, camera, held)
  }
}

fn paint_plates(pen: Pen, mesh: Mesh, angle: Angle, open: F64) {
  pen.global_alpha = 1 - eased(open, 0.0, 0.5)
  paint_plate(pen, Camera { frame: angle.frame() }, mesh.floor)
  pen.global_alpha = eased(open, 0.4, 1.0)
  for side in [-1.0, 1.0] {
    overhead = Angle { yaw: 0, pitch: 76 }.frame()
    paint_plate(pen, Camera { frame: overhead, shift: spot(side * spread, 0), zoom: 0.71 }, 0.0)
  }

  pen.global_alpha = 1
}
