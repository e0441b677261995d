import math { pi }
import ./cut { Cut }
import ./pudding { Filling, Layer, Pudding }
import ./solid { ball, block, box, cone }
import ./space { Point, point }

const stripes = [
  Layer { flavor: :chocolate, top: -20 },
  Layer { flavor: :vanilla, top: 20 },
  Layer { flavor: :chocolate },
]

const cube = Pudding { mold: [box(100, 100, 100)], layers: stripes }

fn cut_of(pudding: Pudding, cut: Cut, subject: Subject = :whole_face) -> Shape {
  outline(pudding.face(cut.wall()), subject)
}

test "a side that crosses several layers is one side" {
  square = cut_of(cube, Cut { tilt: 90 })
  expect (square.sides(), square.pieces(), square.holes()) == (some(4), 1, 0)
  expect square.area().is_near(10_000, 1e-6)
}

test "one flavor can be in several pieces, which make no polygon" {
  bars = cut_of(cube, Cut { tilt: 90 }, subject: :only(:chocolate))
  expect (bars.sides(), bars.pieces()) == (none, 2)
  expect bars.area().is_near(6000, 1e-6)
}

// Along this blade's normal, one corner of the cube is at 29.2 and two are at 28.7.
test "the least nick is a side" {
  expect cut_of(cube, Cut { swing: 45, tilt: 55, slide: 30 }).sides() == 3
  expect cut_of(cube, Cut { swing: 45, tilt: 55, slide: 29 }).sides() == 4
  expect cut_of(cube, Cut { swing: 45, tilt: 55, slide: 28 }).sides() == 6
}

test "a hollow is a hole, until it breaks through the edge" {
  pierced = Pudding { ..cube, hollows: [ball(point(30, 0, 0), 25)] }
  window = cut_of(pierced, Cut { tilt: 90, slide: 20 })
  expect (window.sides(), window.holes()) == (some(4), 1)
  expect window.area().is_near(10_000 - pi * 15 * 15, 1)
  expect window.center().x.is_near(-30 * pi * 225 / (10_000 - pi * 225), 0.01)
  bitten = cut_of(pierced, Cut { tilt: 90 })
  expect (bitten.sides(), bitten.holes(), bitten.notches()) == (none, 0, 1)
}

test "blocks that overlap, or share a face, have one outline" {
  cross = Pudding { mold: [box(100, 40, 40), box(40, 100, 40), box(100, 40, 40)], layers: stripes }
  shape = cut_of(cross, Cut { tilt: 90 })
  expect shape.notches() == 4
  expect shape.sides() == 12 and shape.area().is_near(6400, 1e-6)
}

test "a blade that misses has no shape" { expect cut_of(cube, Cut { slide: 90 }) == Shape {} }

// The corners of a cube's section, found one edge of the cube at a time.
fn corners_of_cube_on(cut: Cut) -> Int {
  wall = cut.wall()
  var found = List<Point>()
  for (a, b) in [(-50.0, -50.0), (-50.0, 50.0), (50.0, -50.0), (50.0, 50.0)] {
    for (from, to) in [
      (point(-50, a, b), point(50, a, b)),
      (point(a, -50, b), point(a, 50, b)),
      (point(a, b, -50), point(a, b, 50)),
    ] {
      (start, end) = (wall.height_of(from), wall.height_of(to))
      if start == end or min(start, end) > hair or max(start, end) < -hair { continue }
      corner = from.mix(to, start / (start - end))
      if found.all(known => (known - corner).length() > speck) { found.push(corner) }
    }
  }

  found.size
}

test "a cube's section has a side for each edge of the cube that the blade crosses" (cut: Cut) {
  inside = Cut { ..cut, slide: cut.slide * 49 / 100 }
  expect cut_of(cube, inside).sides() == corners_of_cube_on(inside)
}
