// A slow, plain model of likeness, from README.md's words. It works out shared areas exactly, edge
// against edge, and shares no arithmetic with the code that it checks.
import ./shape { Shape }
import ./space { Spot, polar, spot }

data Side { from: Spot, to: Spot }

// In percent. It's never too high, and it's too low by no more than `slack`.
pub fn true_likeness(face: Shape, request: Shape, slack: F64) -> F64 {
  if face.loops.is_empty() { return 0.0 }
  (plain, wanted) = (standardized(face), standardized(request))
  mirrored = plain.map(side => {
    Side { from: spot(-side.to.x, side.to.y), to: spot(-side.from.x, side.from.y) }
  })

  // The likeness rises at most twice as fast as the shared area does.
  tolerance = slack / 200
  shared = max(most_shared(plain, wanted, tolerance), most_shared(mirrored, wanted, tolerance))
  100 * shared / (2 - shared)
}

// The shape's sides, once it has an area of 1 and its center of area is at the origin.
fn standardized(shape: Shape) -> List<Side> {
  start = shape.loops[0][0].from
  var sides = List<Side>(), area = 0.0, moment = spot(0, 0)
  for edges in shape.loops {
    for i, edge in edges {
      (from, to) = (edge.from - start, edges[(i + 1) % edges.size].from - start)
      sides.push(Side { from, to })
      area += from.cross(to) / 2
      moment += (from + to) / 3 * (from.cross(to) / 2)
    }
  }

  (center, size) = (moment / area, area.sqrt())
  sides.map(side => Side { from: (side.from - center) / size, to: (side.to - center) / size })
}

// Keeps halving each range of turns that could still hold a better one, so no peak is missed.
fn most_shared(face: [Side], request: [Side], tolerance: F64) -> F64 {
  slope = min(steepest_change(face), steepest_change(request))
  var turns: List<F64> = [0.0], reach = 180.0, best = 0.0
  while not turns.is_empty() {
    tried = turns.map(degrees => (degrees, shared_area(turned(face, degrees), request)))
    for (_, shared) in tried { best = max(best, shared) }
    hopeful = tried.filter(((_, shared)) => shared + slope * reach > best + tolerance)
    reach /= 2
    turns = hopeful.flat_map(((degrees, _)) => [degrees - reach, degrees + reach])
  }

  best
}

// A degree's turn can't bring more new ground than this under a shape. It's half of what the sides
// sweep, since they uncover as much as they cover.
fn steepest_change(sides: [Side]) -> F64 {
  swept = sides.sum(side => {
    along = side.to - side.from
    max(side.from.dot(along).abs(), side.to.dot(along).abs())
  })

  swept.to_radians() / 2
}

fn turned(sides: [Side], degrees: F64) -> List<Side> {
  turn = polar(1, degrees)
  sides.map(side => Side { from: side.from.rotate(turn), to: side.to.rotate(turn) })
}

// A shape is what's under the sides that run left, less what's under those that run right.
fn shared_area(face: [Side], request: [Side]) -> F64 {
  var shared = 0.0
  for a in face {
    (a_left, a_right) = (min(a.from.x, a.to.x), max(a.from.x, a.to.x))
    for b in request {
      left = max(a_left, min(b.from.x, b.to.x))
      right = min(a_right, max(b.from.x, b.to.x))
      if left >= right { continue }
      area = area_under_both(a, b, left, right)
      shared += if (a.from.x < a.to.x) == (b.from.x < b.to.x) { area } else { -area }
    }
  }

  shared
}

// The lower of two heights is their mean, less half of the gap between them.
fn area_under_both(a: Side, b: Side, left: F64, right: F64) -> F64 {
  middle = (left + right) / 2
  (first, last) = (a.height(left) - b.height(left), a.height(right) - b.height(right))
  mean_gap = if first * last >= 0.0 {
    (first + last).abs() / 2
  } else {
    (first * first + last * last) / (2 * (first - last).abs())
  }

  (a.height(middle) + b.height(middle) - mean_gap) / 2 * (right - left)
}

fn Side.height(self, x: F64) -> F64 { @from.mix(@to, (x - @from.x) / (@to.x - @from.x)).y }
