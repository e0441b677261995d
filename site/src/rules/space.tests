const square = [point(0, 0, 0), point(4, 0, 0), point(4, 4, 0), point(0, 4, 0)]

test "a wall keeps the part of a polygon that's inside it" {
  wall = Wall.through(point(1, 0, 0), point(1, 0, 0))
  expect wall.clip(square) == [point(0, 0, 0), point(1, 0, 0), point(1, 4, 0), point(0, 4, 0)]
}

test "a wall through two corners adds no others" {
  wall = Wall.through(point(4, 0, 0), point(1, 1, 0))
  expect wall.clip(square) == [point(0, 0, 0), point(4, 0, 0), point(0, 4, 0)]
}

test "a polygon that only touches the inside of a wall is gone" {
  expect Wall.through(point(0, 0, 0), point(1, 0, 0)).clip(square).is_empty()
}

test "a frame lies on its wall, and keeps distances" (x: i8, y: i8, z: i8) {
  if (x, y, z) == (0, 0, 0) { return }
  wall = Wall.through(point(5, 6, 7), point(F64(x), F64(y), F64(z)))
  frame = wall.frame()
  place = frame.place(spot(3, 4))
  expect wall.height_of(place).abs() < hair
  expect (place - frame.origin).length().is_near(5.0, hair)
  expect (frame.flatten(place) - spot(3, 4)).length() < hair
}
