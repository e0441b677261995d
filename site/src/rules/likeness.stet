// How alike two shapes are. They're brought to the same area and center, and one is turned and
// flipped until it covers as much of the other as it can.
import ./shape { Shape }
import ./space { Spot, polar }

// There's one ray for each degree.
const ray_count = 360

// Turns are tried this many degrees apart, and then one at a time around the best.
const stride = 6

// A half turn or a flip has to gain this much, so that a face isn't moved for the sake of rounding.
const worthwhile = 0.015

pub type Percent = Int where 0 <= it <= 100

// To lay a face on a request, flip it left to right if need be, and then turn it counterclockwise.
// The likeness is the area that they share, out of the area that either covers.
pub data Fit { likeness: Percent = 0, degrees: Int = 0, is_flipped: Bool = false }

// The part of a ray that's inside a shape. Its ends are squared distances, so that their difference
// is in proportion to the area.
data Stretch { from: F64, to: F64 }

pub fn best_fit(face: Shape, request: Shape) -> Fit {
  if face.loops.is_empty() or request.loops.is_empty() { return Fit {} }
  (rays, wanted) = (rays_through(face), rays_through(request))
  mirrored = List.filled_by(ray_count, i => rays[(180 - i).floor_mod(ray_count)])
  (plain_turn, plain) = best_turn(rays, wanted)
  (flipped_turn, flipped) = best_turn(mirrored, wanted)
  if flipped > plain + worthwhile {
    Fit { likeness: percent(flipped), degrees: flipped_turn, is_flipped: true }
  } else {
    Fit { likeness: percent(max(plain, flipped)), degrees: plain_turn }
  }
}

fn percent(share: F64) -> Percent { (share * 100).round().to_int_clamped(0, 100) }

fn best_turn(rays: [List<Stretch>], wanted: [List<Stretch>]) -> (Int, F64) {
  var rough = 0, best = 0.0
  for degrees in -180..180 by stride {
    score = overlap(rays, wanted, degrees) - worthwhile * F64(degrees.abs()) / 180
    if score > best { (rough, best) = (degrees, score) }
  }

  var turn = rough, most = overlap(rays, wanted, rough)
  for degrees in rough - stride..=rough + stride {
    share = overlap(rays, wanted, degrees)
    if share > most { (turn, most) = (degrees, share) }
  }

  (turn, most)
}

// The rays of each shape add up to 1.
fn overlap(rays: [List<Stretch>], wanted: [List<Stretch>], degrees: Int) -> F64 {
  var shared = 0.0
  for i, ray in rays {
    for a in ray {
      for b in wanted[(i + degrees).floor_mod(ray_count)] {
        shared += max(min(a.to, b.to) - max(a.from, b.from), 0.0)
      }
    }
  }

  shared / (2.0 - shared)
}

fn rays_through(shape: Shape) -> List<List<Stretch>> {
  center = shape.center()
  ends = shape.edges().map(edge => (edge.from - center, edge.to - center))
  var rays = List.filled_by(ray_count, i => stretches_along(polar(1.0, F64(i)), ends))
  total = rays.sum(ray => ray.sum(stretch => stretch.to - stretch.from))
  for edit ray in rays {
    for edit stretch in ray {
      stretch = Stretch { from: stretch.from / total, to: stretch.to / total }
    }
  }

  rays
}

fn stretches_along(heading: Spot, edges: [(Spot, Spot)]) -> List<Stretch> {
  var crossings = List<F64>()
  for (from, to) in edges {
    (start, end) = (heading.cross(from), heading.cross(to))
    if (start > 0.0) != (end > 0.0) {
      crossings.push(from.mix(to, start / (start - end)).dot(heading))
    }
  }

  // The whole line goes in and out of the shape by turns. Only its forward half is wanted.
  crossings.sort()
  var stretches = List<Stretch>()
  for i in 1..crossings.size by 2 {
    (from, to) = (max(crossings[i - 1], 0.0), crossings[i])
    if to > from { stretches.push(Stretch { from: from * from, to: to * to }) }
  }

  stretches
}
