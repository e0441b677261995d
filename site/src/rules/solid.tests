import math { pi }
import ./cut { Cut }

const cube = box(100, 100, 100)
const spire = cone(point(0, -50, 0), 40, point(0, 50, 0), 0)
const drum = cone(point(0, -90, 0), 30, point(0, 90, 0), 30)

fn is_close(area: F64, expected: F64) -> Bool { area.is_near(expected, expected / 1000) }

test "a cube is cut to a square, or across its diagonal to a regular hexagon" {
  expect is_close(area_of(cube.section(Cut { slide: 20 }.wall())), 10_000)
  hexagon = cube.section(Wall.through(point(0, 0, 0), point(1, 1, 1)))
  expect hexagon.size == 6
  expect hexagon.all(edge => is_close((edge.to - edge.from).length(), 50.0 * 2.0.sqrt()))
}

test "a block has a wall for each of its faces" {
  base = [point(-9, 0, -9), point(9, 0, -9), point(9, 0, 9), point(-9, 0, 9)]
  expect block(base + [point(0, 20, 0)]).flat_walls().size == 5
}

test "a cone is cut to a circle, or through its tip to a triangle" {
  circle = spire.section(Cut {}.wall())
  expect is_close(area_of(circle), pi * 20 * 20) and circle.all(edge => edge.is_curved)
  triangle = spire.section(Cut { tilt: 90 }.wall())
  expect is_close(area_of(triangle), 4000) and not triangle.any(edge => edge.is_curved)
}

test "a cut beside a cone's tip has a curve, and one flat side" {
  arch = spire.section(Cut { tilt: 90, slide: 10 }.wall())
  expect arch.count(edge => not edge.is_curved) == 1
}

test "a cylinder that's cut at 60 degrees shows twice its area" {
  expect is_close(area_of(drum.section(Cut { tilt: 60 }.wall())), 2 * pi * 30 * 30)
}

test "a ball is cut to a smaller circle away from its middle" {
  plum = ball(point(0, 0, 0), 50)
  expect is_close(area_of(plum.section(Cut { tilt: 20, slide: 30 }.wall())), pi * 40 * 40)
  expect plum.section(Cut { slide: 50 }.wall()).is_empty()
}

test "a solid that sits on the blade has no section" {
  expect cube.section(Cut { slide: -50 }.wall()).is_empty()
}
