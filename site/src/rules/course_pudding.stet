// The geometry of a new course: its mold, the fruit or tunnel in it, and where its ring lies.
import random { Rng }
import ./course_kind { Kind }
import ./cut { Cut }
import ./fairness { near_cuts }
import ./molds { cherry_sundae, faceted_mold, peach_and_plum, round_mold, starfruit, stripes }
import ./proposal { choose_ring_axis }
import ./pudding { Filling, Flavor, Pudding }
import ./ring { Place, Ring }
import ./solid { Solid, cone }
import ./space { Frame, Point, Wall, polar, spot }

// Millimeters of jelly that are left around the fruit and the ring.
const margin = 2.0

const half_height = 58.0

pub fn choose_mold(edit rng: Rng, kind: Kind) -> Solid {
  base = F64(rng.between(74, 86))
  match kind {
    :pair => round_mold(-half_height, base - 6, half_height, F64(rng.between(46, 68)))
    :polygon | :window =>
      faceted_mold(rng.between(3, 6), -half_height, base, half_height, F64(rng.between(24, 74)))
    :star | :heart | :crescent =>
      faceted_mold(rng.between(5, 8), -half_height, base, half_height, F64(rng.between(62, 74)))
  }
}

// The fruit or the tunnel is set around the chef's cut. Gives none if the fruit doesn't fit.
pub fn fill_mold(edit rng: Rng, kind: Kind, mold: Solid, chefs_cut: Cut) -> Pudding? {
  // The fruit is only turned a little, so that a heart's card is nearly upright.
  frame = moved(edit rng, chefs_cut.wall().frame(), if kind == :pair { 90 } else { 20 })
  fillings = fruit_for(kind, frame, F64(rng.between(85, 105)) / 100)
  if not fillings.all(filling => encloses(mold, filling.solid)) { return none }
  flavors = rng.sample(kind.jellies, 2)
  middle = if kind.subject == :whole_face { Flavor.vanilla } else { flavors[1] }
  Pudding {
    mold: [mold],
    layers: stripes(-half_height, half_height, [flavors[0], middle, flavors[1]]),
    fillings,
    hollows: tunnels_for(kind, frame, F64(rng.between(12, 19))),
  }
}

// The frame, shifted and turned in its own plane.
fn moved(edit rng: Rng, frame: Frame, most_degrees: Size) -> Frame {
  origin = frame.place(spot(F64(rng.between(-14, 14)), F64(rng.between(-14, 14))))
  right = frame.place(polar(1, F64(rng.between(-most_degrees, most_degrees)))) - frame.origin
  Frame { origin, right, up: frame.out.cross(right), out: frame.out }
}

fn fruit_for(kind: Kind, frame: Frame, size: F64) -> List<Filling> {
  match kind {
    :star => starfruit(frame, size: size)
    :heart => cherry_sundae(frame, size: size)
    :crescent => peach_and_plum(frame, size: size)
    :polygon | :window | :pair => []
  }
}

// A tunnel across the cut makes a window, and one along it parts the face in two.
fn tunnels_for(kind: Kind, frame: Frame, radius: F64) -> List<Solid> {
  if kind is not :window | :pair { return [] }
  along = (if kind == :window { frame.out } else { frame.up }) * 140
  [cone(frame.origin - along, radius, frame.origin + along, radius)]
}

// The fruit starts near the middle, so it's inside if no wall of the mold goes through it.
fn encloses(mold: Solid, fruit: Solid) -> Bool {
  mold is :block(walls)
    and walls.all(wall => fruit.section(Wall { ..wall, offset: wall.offset - margin }).is_empty())
}

// The ring is near enough to the cut to be a worry, but leaves the leeway that's owed.
pub fn hide_ring(edit rng: Rng, pudding: Pudding, chefs_cut: Cut) -> Ring? {
  (frame, blades) = (chefs_cut.wall().frame(), near_cuts(chefs_cut).map(cut => cut.blade()))
  for _ in 0..60 {
    at = spot(F64(rng.between(-60, 60)), F64(rng.between(-60, 60)))
    center = frame.place(at, height: F64(rng.between(-36, 36)))
    axis = choose_ring_axis(edit rng)
    ring = Ring(Place.nearest(center), axis)
    if blades.any(blade => ring.is_touched_by(blade)) { continue }
    if ring.beads().all(bead => is_jelly(pudding, bead.center, bead.radius + margin)) {
      return ring
    }
  }

  none
}

fn is_jelly(pudding: Pudding, center: Point, radius: F64) -> Bool {
  pudding.mold.any(solid => solid.height_of(center) < -radius)
    and pudding.fillings.all(filling => filling.solid.height_of(center) > radius)
    and pudding.hollows.all(solid => solid.height_of(center) > radius)
}
