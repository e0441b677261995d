import ./helpers { order_of }
import ./pudding { Layer }
import ./ring { Axis, Place }
import ./solid { ball, box }
import ./space { point }

// The ring's band spans -18 to 18 in y, and its stone's top is at 26.
const square = Recipe {
  name: "Square",
  plea: "",
  hint: "",
  pudding: Pudding { mold: [box(100, 100, 100)], layers: [Layer { flavor: :mint }] },
  ring: Ring(Place { x: 0, y: 0, z: 0 }, Axis { x: 0, y: 0, z: 1 }),
  chefs_cut: Cut { slide: 40 },
}

fn verdict_on(cut: Cut, recipe: Recipe = square) -> Verdict { order_of(recipe).slice(cut).verdict }

test "there's no order whose own cut touches the ring" {
  expect Order.of(Recipe { ..square, chefs_cut: Cut { slide: 26 } }) is none
}

test "any safe cut of the right shape will do" {
  expect verdict_on(Cut { slide: 40 }) == :accepted(3)
  expect verdict_on(Cut { swing: 90, tilt: 90, slide: -30 }) == :accepted(3)
}

test "a perfect square through the ring fails" {
  expect verdict_on(Cut { slide: 26 }) == :struck_ring
}

// A tilt of 30 degrees stretches the square by 15%, which leaves 87% in common.
test "a stretched square earns fewer hearts" {
  open = Recipe { ..square, ring: none }
  verdicts = [10, 18, 25, 30].map(tilt => verdict_on(Cut { tilt: tilt.clamp(0, 90) }, recipe: open))
  expect verdicts == [:accepted(3), :accepted(2), :accepted(1), :unlike]
}

test "a near-perfect square fails if one corner is nicked" {
  order = order_of(square)
  slice = order.slice(Cut { swing: 45, tilt: 5, slide: 44 })
  expect slice.fit.likeness >= 97 and slice.found.sides == 5
  expect slice.verdict == :wrong_sides
}

test "a miss, a hole and a sliver are each refused" {
  expect verdict_on(Cut { slide: 70 }) == :nothing_there
  holed = Pudding { ..square.pudding, hollows: [ball(point(0, -35, 0), 5)] }
  expect verdict_on(Cut { slide: -35 }, recipe: Recipe { ..square, pudding: holed }) == :wrong_holes
  triangle = Recipe { ..square, chefs_cut: Cut { swing: 45, tilt: 55, slide: 40 } }
  expect verdict_on(Cut { swing: 45, tilt: 55, slide: 70 }, recipe: triangle) == :too_small
}
