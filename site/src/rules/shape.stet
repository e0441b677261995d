// The outline of a face, or of one flavor in it, and what can be counted on that outline.
import ./pudding { Face, Flavor }
import ./solid { Edge, area_of }
import ./space { Spot, convex_hull, hair, spot }

// The two sides of an edge are compared this far from it.
const probe = 1e-7

// Edges that are shorter than this, and corners that turn by less, are rounding errors.
const speck = 1e-5

// The part of a face that a request is about.
pub type Subject = whole_face | only(Flavor)

fn Subject.includes(self, flavor: Flavor?) -> Bool {
  match self {
    :whole_face => flavor is not none
    :only(wanted) => flavor == wanted
  }
}

// Each loop is closed. It runs counterclockwise around a piece, and clockwise around a hole.
pub data Shape { loops: List<List<Edge>> = [] }

pub fn outline(face: Face, subject: Subject) -> Shape {
  var boundary = List<Edge>()
  for index, patch in face.patches {
    for edge in patch.edges {
      for part in split_at_crossings(edge, face, index) {
        if as_boundary(part, face, index, subject) is some(found) { boundary.push(found) }
      }
    }
  }

  Shape { loops: join_into_loops(boundary).filter(edges => area_of(edges).abs() > speck * speck) }
}

// Cuts an edge of one patch wherever an edge of another meets it.
fn split_at_crossings(edge: Edge, face: Face, owner: Int) -> List<Edge> {
  var stops: List<F64> = [0.0, 1.0]
  for index, patch in face.patches {
    if index == owner { continue }
    for other in patch.edges {
      if crossing(edge, other) is some(share) { stops.push(share) }
    }
  }

  stops.sort()
  parts = List.filled_by(stops.size - 1, i => {
    Edge {
      ..edge,
      from: edge.from.mix(edge.to, stops[i]),
      to: edge.from.mix(edge.to, stops[i + 1]),
    }
  })

  parts.filter(part => (part.to - part.from).length() > speck)
}

// How far along the first edge the second one meets it, from 0 to 1.
fn crossing(edge: Edge, other: Edge) -> F64? {
  (x, y) = (edge.to.x - edge.from.x, edge.to.y - edge.from.y)
  start = x * (other.from.y - edge.from.y) - y * (other.from.x - edge.from.x)
  end = x * (other.to.y - edge.from.y) - y * (other.to.x - edge.from.x)
  if min(start, end) > hair or max(start, end) < -hair or (start - end).abs() < hair { return none }
  meeting = other.from.mix(other.to, start / (start - end))
  share = (meeting - edge.from).dot(spot(x, y)) / (x * x + y * y)
  if 0.0 < share < 1.0 { share } else { none }
}

// Gives the edge with the subject on its left, if the subject is on just one side of it. Where
// patches share an edge, it belongs to the uppermost, so that it's found only once.
fn as_boundary(edge: Edge, face: Face, owner: Int, subject: Subject) -> Edge? {
  middle = edge.from.mix(edge.to, 0.5)
  inward = (edge.to - edge.from).perpendicular().normalize_or_zero() * probe
  if face.patch_at(middle + inward) != owner { return none }
  neighbor = face.patch_at(middle - inward)
  if neighbor is some(index) and index > owner { return none }
  is_inside = subject.includes(face.patches[owner].flavor)
  is_outside = neighbor is some(index) and subject.includes(face.patches[index].flavor)
  if is_inside == is_outside { return none }
  if is_inside { edge } else { Edge { ..edge, from: edge.to, to: edge.from } }
}

fn join_into_loops(take edges: List<Edge>) -> List<List<Edge>> {
  var loops = List<List<Edge>>(), loose = edges
  while loose.pop() is some(first) {
    var chain: List<Edge> = [first], end = first.to
    while next_edge(loose, end, first.from) is some(index) {
      edge = loose.swap_remove(index)
      end = edge.to
      chain.push(edge)
    }

    loops.push(chain)
  }

  loops
}

// The loose edge that starts nearest to the end of a chain, unless the chain's own start is nearer.
fn next_edge(loose: [Edge], end: Spot, start: Spot) -> Int? {
  var nearest: Int? = none, least = (start - end).length_squared()
  for index, edge in loose {
    distance = (edge.from - end).length_squared()
    if distance < least {
      nearest = index
      least = distance
    }
  }

  nearest
}

pub fn Shape.edges(self) -> List<Edge> { @loops.flat_map(edges => edges) }
pub fn Shape.area(self) -> F64 { @loops.sum(edges => area_of(edges)) }
pub fn Shape.pieces(self) -> Int { @loops.count(edges => area_of(edges) > 0.0) }
pub fn Shape.holes(self) -> Int { @hole_loops().size }
pub fn Shape.hole_loops(self) -> List<List<Edge>> { @loops.filter(edges => area_of(edges) < 0.0) }

// The center of gravity.
pub fn Shape.center(self) -> Spot {
  if @loops.is_empty() { return spot(0, 0) }
  var moment = spot(0, 0)
  for edge in @edges() { moment += (edge.from + edge.to) * edge.from.cross(edge.to) }
  moment / (6 * @area())
}

// The corners of the outer edge, however close together, if it's one piece with no curves.
pub fn Shape.corners(self) -> List<Spot>? {
  [rim] = @loops.filter(edges => area_of(edges) > 0.0) else return none
  if rim.any(edge => edge.is_curved) { return none }
  var corners = List<Spot>()
  for i, edge in rim {
    if is_bend(edge, rim[(i + 1) % rim.size]) { corners.push(edge.to) }
  }

  corners
}

// How many sides it has, if it's a polygon.
pub fn Shape.sides(self) -> Int? { (try @corners()).size }

fn is_bend(edge: Edge, next: Edge) -> Bool {
  heading = (edge.to - edge.from).normalize_or_zero()
  (heading - (next.to - next.from).normalize_or_zero()).length() > speck
}

// How many times the outer edge dips well inside its convex hull. A heart has one notch. It's too
// small to count for much of the area, but it's what makes the shape a heart.
pub fn Shape.notches(self) -> Int {
  least_depth = @area().abs().sqrt() / 20
  rims = @loops.filter(edges => area_of(edges) > 0.0)
  rims.sum(rim => dips(rim.map(edge => edge.from)).count(depth => depth >= least_depth))
}

// How far a loop strays from each side of its convex hull.
fn dips(corners: [Spot]) -> List<F64> {
  hull = convex_hull(corners)
  List.filled_by(hull.size, i => {
    (from, to) = (hull[i], hull[(i + 1) % hull.size])
    heading = (to - from).normalize_or_zero()
    var at = corners.find(from) else panic("a hull's corners come from its loop"), deepest = 0.0
    while corners[at] != to {
      deepest = max(deepest, heading.cross(corners[at] - from))
      at = (at + 1) % corners.size
    }

    deepest
  })
}
