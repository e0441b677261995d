import ../rules/cut { Cut }
import ../rules/helpers { order_named, order_of }
import ../rules/order { Recipe }
import ../rules/pudding { Pudding }
import ../rules/solid { ball }
import ../rules/space { point }
import ../rules/words { explain }

// A slice's holes, and the circles that it gets.
fn circled(name: Str, cut: Cut) -> (Int, Int) {
  order = order_named(name)
  slice = order.slice(cut)
  expect_clear_circles(order, slice)
  (slice.found.holes, hole_circles(order, slice).size)
}

// Lengths are compared in a phone's pixels, of which the card shows 49 around its middle.
fn expect_clear_circles(order: Order, slice: Slice) {
  (middle, radius) = framing(order, slice)
  (pixels, holes) = (44 / radius, slice.shape.hole_loops())
  for i, circle in hole_circles(order, slice) {
    inner = circle.radius * pixels
    outer = inner + circle_line_width
    expect 2 * inner > 11.999 and (circle.center - middle).length() * pixels + outer < 49.0
    for j, edges in holes {
      distances = edges.map(edge => (edge.from - circle.center).length() * pixels)
      expect distances.all(distance => distance < inner - 1)
        or (i != j and distances.all(distance => distance > outer + 1))
    }
  }
}

test "a pinhole is circled, and so is a slit, or a whole plum" {
  expect circled("Heart", Cut { tilt: 70, swing: 72, slide: 7 }) == (1, 1)
  expect circled("Heart", Cut { tilt: 80, swing: -110, slide: 21 }) == (1, 1)
  expect circled("Crescent", Cut { tilt: 56, swing: 100 }) == (1, 1)
}

test "two holes that are close together each have a circle, and neither is covered" {
  expect circled("Heart", Cut { tilt: 58, swing: -108, slide: 12 }) == (2, 2)
  expect circled("Heart", Cut { tilt: 6, swing: -135, slide: 2 }) == (2, 2)
}

// The locket passes, then is too unlike, and Two of us is in the wrong number of pieces.
test "holes aren't circled unless they're what's blamed" {
  expect circled("Locket", Cut { tilt: 46, swing: -45 }) == (1, 0)
  expect circled("Locket", Cut { slide: 20 }) == (1, 0)
  expect circled("Two of us", Cut {}) == (1, 0)
}

// No order on the menu asks for two holes, so this one is pierced twice.
test "nor when there are too few of them" {
  recipe = order_named("Locket").recipe
  hollows = [ball(point(-20, 0, 0), 9), ball(point(20, 0, 0), 5)]
  pudding = Pudding { ..recipe.pudding, hollows }
  order = order_of(Recipe { ..recipe, pudding, chefs_cut: Cut {} })
  slice = order.slice(Cut { slide: 7 })
  expect explain(order, slice) == "It has 1 hole, and should have 2 holes."
  expect hole_circles(order, slice).is_empty()
}

// These two orders have holes that weren't asked for, and their rings can be struck as well.
test "circles come just with the words for too many holes, and never hide one" (aim: Cut) {
  set_time_limit(180s)
  for name in ["Crescent", "Heart"] {
    order = order_named(name)
    for slide in -24..=24 by 12 {
      slice = order.slice(Cut { ..aim, slide: slide + aim.slide % 6 })
      is_blamed = explain(order, slice).ends_with("and should have no holes.")
      expect hole_circles(order, slice).size == if is_blamed { slice.found.holes } else { 0 }
      expect_clear_circles(order, slice)
    }
  }
}
