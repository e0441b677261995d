// Points and planes. Lengths are in millimeters, y points up, and the origin is the middle of the
// pudding.
import vectors { Vec2, Vec3 }

pub type Point = Vec3<F64>

// A point on a flat surface, such as the face of a cut.
pub type Spot = Vec2<F64>

// Distances under this are rounding errors.
pub const hair = 1e-9

pub fn point(x: F64, y: F64, z: F64) -> Point { Point { x, y, z } }
pub fn spot(x: F64, y: F64) -> Spot { Spot { x, y } }

// The spot at this distance from the origin, and this many degrees counterclockwise from the right.
pub fn polar(radius: F64, degrees: F64) -> Spot {
  spot(degrees.to_radians().cos(), degrees.to_radians().sin()) * radius
}

pub fn middle_of(points: [Point]) -> Point {
  var total = Point.zero()
  for each in points { total += each }
  total / F64(points.size)
}

// The center and radius of a circle that holds these spots, though it may not be the smallest.
pub fn circle_around(spots: [Spot]) -> (Spot, F64) {
  first = spots.first() else return (spot(0, 0), 1.0)
  var low = first, high = first
  for each in spots { (low, high) = (low.min(each), high.max(each)) }
  center = low.mix(high, 0.5)
  (center, spots.map(each => (each - center).length()).max() else 1.0)
}

// The corners of the smallest convex polygon that holds these spots, counterclockwise.
pub fn convex_hull(spots: [Spot]) -> List<Spot> {
  sorted = spots.sorted_by(at => (at.x, at.y))
  lower_chain(sorted) + lower_chain(sorted.reversed())
}

// This leaves out the last spot, which begins the other chain.
fn lower_chain(sorted: [Spot]) -> List<Spot> {
  var chain = List<Spot>()
  for next in sorted {
    while chain is [.., a, b] and (b - a).cross(next - a) <= 0.0 { _ = chain.pop() }
    chain.push(next)
  }

  _ = chain.pop()
  chain
}

// A plane with an inside and an outside. Its normal has length 1, and points outward.
pub data Wall { normal: Point, offset: F64 }

pub fn Wall.through(place: Point, outward: Point) -> Wall {
  normal = outward.normalize_or_zero()
  Wall { normal, offset: normal.dot(place) }
}

// How far outside the wall a point is. It's negative inside.
pub fn Wall.height_of(self, place: Point) -> F64 { @normal.dot(place) - @offset }

pub fn Wall.flipped(self) -> Wall { Wall { normal: -@normal, offset: -@offset } }

pub fn Wall.is_same_as(self, other: Wall) -> Bool {
  (@normal - other.normal).length() < hair and (@offset - other.offset).abs() < hair
}

// The part of a convex polygon that's inside the wall, or nothing if that has no area.
pub fn Wall.clip(self, corners: [Point]) -> List<Point> {
  var kept = List<Point>()
  for i, from in corners {
    to = corners[(i + 1) % corners.size]
    (start, end) = (@height_of(from), @height_of(to))
    if start <= hair { kept.push(from) }
    if min(start, end) < -hair and max(start, end) > hair {
      kept.push(from.mix(to, start / (start - end)))
    }
  }

  if kept.size < 3 { [] } else { kept }
}

pub fn clip_to(walls: [Wall], corners: [Point]) -> List<Point> {
  var kept = corners.list()
  for wall in walls {
    if kept.any(corner => wall.height_of(corner) > hair) { kept = wall.clip(kept) }
  }

  kept
}

// Flat coordinates on a wall, as they're seen from outside it.
pub data Frame { origin: Point, right: Point, up: Point, out: Point }

// In a wall's frame, up is uphill. On a level wall, right is along x.
pub fn Wall.frame(self) -> Frame {
  right = point(@normal.z, 0.0, -@normal.x).normalize() else point(1.0, 0.0, 0.0)
  Frame { origin: @normal * @offset, right, up: @normal.cross(right), out: @normal }
}

pub fn Frame.place(self, at: Spot, height: F64 = 0.0) -> Point {
  @origin + @right * at.x + @up * at.y + @out * height
}

pub fn Frame.flatten(self, place: Point) -> Spot {
  spot((place - @origin).dot(@right), (place - @origin).dot(@up))
}

// The corners of a regular polygon around the frame's origin, counterclockwise from the right.
pub fn Frame.circle(self, radius: F64, corners: Size) -> List<Point> {
  List.filled_by(corners, i => @place(polar(radius, 360.0 * F64(i) / F64(corners))))
}
