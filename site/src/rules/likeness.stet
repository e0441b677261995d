// How alike two shapes are. They're brought to the same area and center, and one is turned and
// flipped until it covers as much of the other as it can.
//
// They're compared along circles around that center. A turn only slides a shape's arcs along each
// circle, so the shared area can be worked out for all the turns at once, and none is passed over.
import ./shape { Shape }
import ./solid { Edge }
import ./space { Spot }

// Each circle stands for a band. These are the most and the least that a band may have of the area
// within the request's reach.
const widest_band = 1.0 / 128
const thinnest_band = 1.0 / 4000

// Angles are counted in steps. A star loses six points for each degree that it's out, so the half
// of a step by which the best turn can be missed costs it a tenth of one.
const steps_per_degree = 30
const half_turn = 180 * steps_per_degree
const full_turn = 2 * half_turn

// A half turn or a flip has to gain this much, so that a face isn't moved for the sake of rounding.
const worthwhile = 0.015

pub type Percent = Int where 0 <= it <= 100

// The likeness is the area that a face and a request share, out of the area that either covers,
// at the very best fit. The rest is only for drawing: to lay the face on the request, flip it left
// to right if need be, and then turn it counterclockwise.
pub data Fit { likeness: Percent = 0, degrees: Int = 0, is_flipped: Bool = false }

// Counterclockwise from the right.
type Angle = Int where -half_turn <= it <= half_turn

// An end of an arc. Going counterclockwise, the sign is 1 into the shape and -1 out of it.
data Crossing { angle: Angle, sign: F64 }

// A circle, and the arcs of it that are inside a shape. `level` is its radius squared, `weight` is
// in proportion to its band's area, and `covered` is the arcs' length in steps.
data Circle { level: F64, weight: F64, crossings: List<Crossing> = [], covered: F64 = 0.0 }

pub fn best_fit(face: Shape, request: Shape) -> Fit {
  if face.loops.is_empty() or request.loops.is_empty() { return Fit {} }
  (face_edges, request_edges) = (standardized(face), standardized(request))
  blank = circles_for(face_edges, request_edges)
  (circles, wanted) = (traced(blank, face_edges), traced(blank, request_edges))
  (plain_turn, plain) = best_turn(circles, wanted)
  (flipped_turn, flipped) = best_turn(circles.map(circle => circle.mirrored()), wanted)
  likeness = (100 * max(plain, flipped)).round().to_int_clamped(0, 100)
  is_flipped = flipped > plain + worthwhile
  Fit { likeness, degrees: if is_flipped { flipped_turn } else { plain_turn }, is_flipped }
}

// The degrees to draw a face at, and the best likeness that any turn gives, from 0 to 1.
fn best_turn(circles: [Circle], wanted: [Circle]) -> (Int, F64) {
  whole = wanted.sum(circle => circle.weight * circle.covered)
  var most = 0.0, turn = 0, best_score = 0.0
  for i, shared in shared_at_each_turn(circles, wanted) {
    likeness = shared / (2 * whole - shared)
    most = max(most, likeness)
    score = likeness - worthwhile * F64((i - half_turn).abs()) / F64(half_turn)
    if score > best_score { (turn, best_score) = (i - half_turn, score) }
  }

  ((turn + steps_per_degree / 2).floor_div(steps_per_degree), most)
}

// The weighted length of arc that's in both shapes, for each step from a half turn clockwise. It
// has a steady slope, which bends wherever an end of one shape's arc passes an end of the other's.
fn shared_at_each_turn(circles: [Circle], wanted: [Circle]) -> List<F64> {
  var bends = List.filled(full_turn, 0.0), mean = 0.0
  for i, circle in circles {
    mean += circle.weight * circle.covered * wanted[i].covered / F64(full_turn)
    for a in circle.crossings {
      for b in wanted[i].crossings {
        step = (b.angle - a.angle + half_turn).floor_mod(full_turn)
        bends[step] -= circle.weight * a.sign * b.sign
      }
    }
  }

  // The first slope is the one that brings a full turn back to where it began.
  var slope = 0.0
  for step, bend in bends { slope += bend * F64(step) }
  slope /= F64(full_turn)
  var lengths = List.filled(full_turn, 0.0)
  for step in 1..full_turn {
    slope += bends[step - 1]
    lengths[step] = lengths[step - 1] + slope
  }

  // That gives the changes in length, and the mean over all the turns says what they start from.
  start = mean - lengths.sum() / F64(full_turn)
  for edit length in lengths { length += start }
  lengths
}

// The shape's edges, once it has an area of 1 and its center is at the origin.
fn standardized(shape: Shape) -> List<Edge> {
  // A speck that's far from the origin would lose its center to rounding.
  start = shape.loops[0][0].from
  nearby = mapped(shape, at => at - start)
  (center, size) = (nearby.center(), nearby.area().sqrt())
  mapped(nearby, at => (at - center) / size).edges()
}

// An outline's edges only meet to within rounding. These meet exactly, so that a circle through a
// corner leaves the shape as often as it enters.
fn mapped(shape: Shape, place: fn(Spot) -> Spot) -> Shape {
  loops = shape.loops.map(edges => {
    corners = edges.map(edge => place(edge.from))
    List.filled_by(corners.size, i => Edge {
      from: corners[i],
      to: corners[(i + 1) % corners.size],
    })
  })

  Shape { loops }
}

// From the center outward, as far as anything can be shared. A band ends at each corner, since arcs
// can change abruptly there, as they do at the rim of a round hole.
fn circles_for(face: [Edge], request: [Edge]) -> List<Circle> {
  reach = request.map(edge => edge.from.length_squared()).max() else 0.0
  corners = (face + request).map(edge => edge.from.length_squared()).filter(level => level <= reach)
  var circles = List<Circle>(), inner = 0.0
  for corner in corners.sorted() {
    while corner - inner > thinnest_band * reach {
      weight = min(corner - inner, widest_band * reach)
      circles.push(Circle { level: inner + weight / 2, weight })
      inner += weight
    }
  }

  circles
}

// Marks the circles with the arcs that are inside these edges.
fn traced(take blank: List<Circle>, edges: [Edge]) -> List<Circle> {
  var circles = blank
  for edge in edges {
    // The foot is where the edge's line comes nearest to the center. Distances here are squared.
    along = edge.to - edge.from
    share = -edge.from.dot(along) / along.length_squared()
    foot = edge.from + along * share
    (start, end) = (edge.from.length_squared(), edge.to.length_squared())
    nearest = min(min(start, end), if 0.0 < share < 1.0 { foot.length_squared() } else { start })
    sweep = steps_between(edge.from, edge.to)

    // A circle's arcs add up to the angle that the outline sweeps while it's outside the circle.
    for edit circle in circles {
      level = circle.level
      if level >= max(start, end) { break }
      if level < nearest {
        circle.covered += sweep
        continue
      }

      half_chord = along * (max(level - foot.length_squared(), 0.0) / along.length_squared()).sqrt()
      if level < start { circle.cross(foot - half_chord, edge.from, -1.0) }
      if level < end { circle.cross(foot + half_chord, edge.to, 1.0) }
    }
  }

  circles
}

// An edge crosses the circle at this spot, and runs on to a corner that's outside it.
fn Circle.cross(edit self, at: Spot, corner: Spot, sign: F64) {
  angle = in_steps(at.y.atan2(at.x)).round().to_int_clamped(-half_turn, half_turn)
  @crossings.push(Crossing { angle, sign })
  @covered += sign * steps_between(at, corner)
}

fn Circle.mirrored(self) -> Circle {
  crossings = @crossings.map(crossing => {
    angle = (if crossing.angle < 0 { -half_turn } else { half_turn }) - crossing.angle
    Crossing { angle, sign: -crossing.sign }
  })

  Circle { level: @level, weight: @weight, crossings, covered: @covered }
}

fn steps_between(from: Spot, to: Spot) -> F64 { in_steps(from.cross(to).atan2(from.dot(to))) }

fn in_steps(radians: F64) -> F64 { radians.to_degrees() * F64(steps_per_degree) }
