import ./cut { Cut }
import ./helpers { fingerprint }
import ./model

test "every surprise can be won, and has its ring inside the pudding" (number: u16) {
  set_time_limit(180s)
  order = surprise(number)
  expect order.slice(order.recipe.chefs_cut).verdict == :accepted(3)
  expect order.recipe.plea.contains("{order.request.sides() else 0} sides")
  ring = order.recipe.ring else panic("a surprise always has a ring")
  for place in ring.band.frame().circle(18, 12) + ring.stone.frame().circle(6, 12) {
    expect model.flavor_in(order.recipe.pudding, place) is some(flavor) and flavor != :cherry
  }
}

test "the first surprises have every number of sides from three to eight" {
  set_time_limit(120s)
  sides = List.filled_by(40, i => surprise(i + 1).request.sides() else 0)
  expect Set.of(sides).size == 6 and sides.all(count => 3 <= count <= 8)
}

// The page is frozen while a surprise is found. These take the most proposals of the first 600.
// The test sets no time limit, so that Stet's limit on its steps applies, on any machine.
test "even the surprises that take most finding are found quickly, and are the same each time" {
  for _ in 0..8 {
    cuts = [101, 304, 490, 522, 574].map(number => surprise(number).recipe.chefs_cut)
    expect cuts == [
      Cut { swing: -47, tilt: 73, slide: -43 },
      Cut { swing: 135, tilt: 54, slide: -41 },
      Cut { swing: -142, tilt: 73, slide: -43 },
      Cut { swing: 150, tilt: 61, slide: 44 },
      Cut { swing: -54, tilt: 58, slide: -44 },
    ]
  }
}

// This relies on the same limit.
test "so is a whole run of them, and each has the sides that it's named for" {
  for number in 1..=300 {
    order = surprise(number)
    expect order.recipe.name == polygon.name(order.request.sides() else panic("it's a polygon"))
  }
}

// Players are partway through these, so the number must never be updated to suit a change.
test "the first 100 surprises stay as they are" {
  set_time_limit(120s)
  expect fingerprint(List.filled_by(100, i => surprise(i + 1))) == 3574126725
}
