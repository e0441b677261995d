// The convex shapes that a pudding is built from, and their sections.
import ./space { Frame, Point, Spot, Wall, clip_to, hair, point, polar, spot }

// A section follows a curve by this many short edges.
const curve_steps = 120

// No solid reaches this far from the middle of the pudding.
const far = 400.0

pub data Ball { center: Point, radius: F64 }

// It stands on the origin of its frame. It may be blunt, and with equal radii it's a cylinder.
pub data Cone { frame: Frame, height: F64, base_radius: F64, top_radius: F64 }

pub type Solid = block(List<Wall>) | cone(Cone) | ball(Ball)

// A piece of the boundary of a region, which lies to its left.
pub data Edge { from: Spot, to: Spot, is_curved: Bool = false }

pub fn ball(center: Point, radius: F64) -> Solid { :ball(Ball { center, radius }) }

pub fn cone(base: Point, base_radius: F64, top: Point, top_radius: F64) -> Solid {
  frame = Frame { ..Wall.through(base, top - base).frame(), origin: base }
  :cone(Cone { frame, height: (top - base).length(), base_radius, top_radius })
}

// The smallest convex block that holds these corners.
pub fn block(corners: [Point]) -> Solid {
  var walls = List<Wall>()
  for a in corners {
    for b in corners {
      for c in corners {
        outward = (b - a).cross(c - a)
        if outward.length() < 1e-6 { continue }
        wall = Wall.through(a, outward)
        is_outermost = corners.all(corner => wall.height_of(corner) <= hair)
        if is_outermost and not walls.any(known => known.is_same_as(wall)) { walls.push(wall) }
      }
    }
  }

  :block(walls)
}

// A box around the middle of the pudding.
pub fn box(width: F64, height: F64, depth: F64) -> Solid {
  halves = [point(width / 2, 0, 0), point(0, height / 2, 0), point(0, 0, depth / 2)]
  :block(halves.flat_map(half => [Wall.through(half, half), Wall.through(-half, -half)]))
}

pub fn Cone.ends(self) -> List<Wall> {
  top = @frame.place(spot(0, 0), height: @height)
  [Wall.through(@frame.origin, -@frame.out), Wall.through(top, @frame.out)]
}

// Walls that touch the cone's side, at even steps around it.
pub fn Cone.sides(self, steps: Size) -> List<Wall> {
  slope = (@base_radius - @top_radius) / @height
  List.filled_by(steps, i => {
    toward = polar(1.0, 360.0 * F64(i) / F64(steps))
    outward = @frame.place(toward, height: slope) - @frame.origin
    Wall.through(@frame.place(toward * @base_radius), outward)
  })
}

// A cut through a cone's tip, or along a cylinder, meets its side in straight lines.
fn Cone.is_cut_straight(self, cut: Wall) -> Bool {
  narrowing = @base_radius - @top_radius
  rise = cut.normal.dot(@frame.out) * @height
  (cut.height_of(@frame.origin) * narrowing + rise * @base_radius).abs() < 1e-6
}

// The part of a wall that's inside all the others, counterclockwise as seen from outside it.
pub fn facet(wall: Wall, others: [Wall]) -> List<Point> {
  clip_to(others, wall.frame().circle(far, 4))
}

// Where a ball meets a wall.
pub fn Ball.circle_on(self, wall: Wall, steps: Size) -> List<Point> {
  height = wall.height_of(@center)
  if height.abs() >= @radius { return [] }
  frame = Frame { ..wall.frame(), origin: @center - wall.normal * height }
  frame.circle((@radius * @radius - height * height).sqrt(), steps)
}

// A point is at least this far outside the solid. Inside, it's the depth, and is negative.
pub fn Solid.height_of(self, place: Point) -> F64 {
  curved = match self {
    :block(_) => -far
    :ball(ball) => (place - ball.center).length() - ball.radius
    :cone(cone) => {
      slope = (cone.base_radius - cone.top_radius) / cone.height
      radius = cone.base_radius - slope * (place - cone.frame.origin).dot(cone.frame.out)
      (cone.frame.flatten(place).length() - radius) / (1 + slope * slope).sqrt()
    }
  }

  max(curved, @flat_walls().map(wall => wall.height_of(place)).max() else curved)
}

fn Solid.flat_walls(self) -> List<Wall> {
  match self {
    :block(walls) => walls
    :cone(cone) => cone.ends()
    :ball(_) => []
  }
}

// The section of the part of this solid that's `within` some walls, in the cut's frame. It's the
// face of the lower half, so a solid that sits on top of the blade has none.
pub fn Solid.section(self, cut: Wall, within: [Wall] = []) -> List<Edge> {
  walls = @flat_walls() + within
  if walls.any(wall => wall.is_same_as(cut.flipped())) { return [] }
  flats = walls.filter(wall => not wall.is_same_as(cut))
  (corners, can_curve) = match self {
    :block(_) => (facet(cut, flats), false)
    :cone(cone) => (facet(cut, flats + cone.sides(curve_steps)), not cone.is_cut_straight(cut))
    :ball(ball) => (clip_to(flats, ball.circle_on(cut, curve_steps)), true)
  }

  frame = cut.frame()
  List.filled_by(corners.size, i => {
    (from, to) = (corners[i], corners[(i + 1) % corners.size])
    is_flat = flats.any(wall => lies_on(wall, from) and lies_on(wall, to))
    Edge { from: frame.flatten(from), to: frame.flatten(to), is_curved: can_curve and not is_flat }
  })
}

fn lies_on(wall: Wall, place: Point) -> Bool { wall.height_of(place).abs() <= hair }

// It's measured from the loop's own start. From the origin, a gap that rounding has left in a
// speck's outline would count for far more than the speck does, and could make a hole of it.
pub fn area_of(edges: [Edge]) -> F64 {
  start = (edges.first() else return 0.0).from
  edges.sum(edge => (edge.from - start).cross(edge.to - start)) / 2
}
