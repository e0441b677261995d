// The hidden ring, and whether a blade touches it. The test is in whole numbers, and
// ring_proof.stet proves that it never overlooks a touch.
import ./cut { Blade }
import ./solid { Ball }
import ./space { Frame, Point, Spot, Wall, point, polar }

const band_radius = 15
const band_thickness = 3
const stone_radius = 6

// No part of the ring is farther than this from its center.
pub const ring_reach = 27.0

pub data Place { x: i8, y: i8, z: i8 }

pub fn Place.point(self) -> Point { point(F64(@x), F64(@y), F64(@z)) }

pub fn Place.nearest(to: Point) -> Place {
  Place { x: whole(to.x), y: whole(to.y), z: whole(to.z) }
}

fn whole(length: F64) -> i8 { i8(length.round().to_int_clamped(-128, 127)) }

pub data Axis { x: i8, y: i8, z: i8 } where x != 0 or y != 0 or z != 0

pub type Radius = Int where 0 <= it <= band_radius

// All that's within `thickness` of a circle around the axis. With no radius, it's a ball.
pub data Hoop { center: Place, axis: Axis, radius: Radius, thickness: Radius }

pub data Ring { band: Hoop, stone: Hoop }

// The stone sits at the top of the band.
pub fn Ring.new(center: Place, axis: Axis) -> Ring {
  band = Hoop { center, axis, radius: band_radius, thickness: band_thickness }
  setting = band.frame().place(polar(F64(band_radius + stone_radius - 1), 90.0))
  stone = Hoop { center: Place.nearest(setting), axis, radius: 0, thickness: stone_radius }
  Ring { band, stone }
}

pub fn Hoop.frame(self) -> Frame {
  center = @center.point()
  wall = Wall.through(center, point(F64(@axis.x), F64(@axis.y), F64(@axis.z)))
  Frame { ..wall.frame(), origin: center }
}

pub fn Ring.is_touched_by(self, blade: Blade) -> Bool {
  @band.is_touched_by(blade) or @stone.is_touched_by(blade)
}

// Along the blade's normal, a hoop reaches as far as its circle does, plus its thickness. Both are
// rounded up, by under a thousandth of a millimeter, so a doubtful cut counts as a touch.
pub fn Hoop.is_touched_by(self, blade: Blade) -> Bool {
  @gap(blade).abs() <= @circle_reach(blade) + @thickness_reach(blade)
}

// This and the two reaches are distances multiplied by the length of the blade's normal.
pub fn Hoop.gap(self, blade: Blade) -> Int {
  blade.x * @center.x + blade.y * @center.y + blade.z * @center.z - blade.offset
}

pub fn Hoop.circle_reach(self, blade: Blade) -> Int {
  (x, y, z) = (Int(@axis.x), Int(@axis.y), Int(@axis.z))
  across =
    square_sum(blade.y * z - blade.z * y, blade.z * x - blade.x * z, blade.x * y - blade.y * x)

  root_above(@radius * @radius * across / square_sum(x, y, z))
}

pub fn Hoop.thickness_reach(self, blade: Blade) -> Int {
  root_above(@thickness * @thickness * square_sum(blade.x, blade.y, blade.z))
}

fn square_sum(x: Int, y: Int, z: Int) -> Int { x * x + y * y + z * z }

// The least whole number that's greater than the square root.
fn root_above(square: Int) -> Int {
  require square >= 0
  claim result > 0 and (result - 1) * (result - 1) <= square < result * result

  square.isqrt() + 1
}

// Whether the ring stays with the half that's inside this wall. It's only for drawing.
pub fn Ring.stays_with(self, half: Wall) -> Bool {
  height = half.height_of(@band.center.point())
  if height != 0.0 { return height < 0.0 }

  // The two halves' normals are opposite, so this holds for just one of them.
  (half.normal.y, half.normal.x, half.normal.z) > (0.0, 0.0, 0.0)
}

// The band as a close string of beads, and then the stone.
pub fn Ring.beads(self) -> List<Ball> {
  centers = @band.frame().circle(F64(@band.radius), 96)
  stone = Ball { center: @stone.center.point(), radius: F64(@stone.thickness) }
  centers.map(center => Ball { center, radius: F64(@band.thickness) }) + [stone]
}

// Where a cut goes through the ring, as circles in the cut's frame. They're only for drawing.
pub fn Ring.marks_on(self, cut: Wall) -> List<List<Spot>> {
  frame = cut.frame()
  circles = @beads().map(ball => ball.circle_on(cut, 20).map(place => frame.flatten(place)))
  circles.filter(circle => not circle.is_empty())
}
