import ./cut { Cut }
import ./helpers { order_named }

fn said(name: Str, cut: Cut) -> Text {
  order = order_named(name)
  slice = order.slice(cut)
  "{counts(slice.found)}. {explain(order, slice)}"
}

expect said("Hexagon", Cut {}) == "4 sides. It has 4 sides, and needs exactly 6."
expect said("Two of us", Cut {}) == "Curved, 1 hole. It's in 1 piece, and should be in 2."
expect said("Two of us", Cut { tilt: 90 }) == "2 pieces. That's worth all three hearts."

expect said("Locket", Cut { tilt: 90, swing: 45, slide: 30 })
  == "4 sides. It has no holes, and should have 1 hole."

expect said("Star", Cut { slide: 54 }) == "Nothing. The blade misses the starfruit."

expect said("Locket", Cut { tilt: 90, swing: 45 })
  == "2 pieces. It's in 2 pieces, and should be in 1."

expect said("Locket", Cut { slide: 20 }) == "4 sides, 1 hole. It needs to be 88% alike to pass."

expect said("Triangle", Cut { swing: 45, tilt: 55, slide: 80 })
  == "3 sides. It's too small: under half of the request's area."

expect said("Oval", Cut { tilt: 35, slide: 4 }).ends_with("That passes. Another heart takes 97%.")

expect said("Honeycomb", Cut { swing: 45, tilt: 55 })
  == "6 sides. The blade touched the ring, so the shape doesn't matter."

// This covers 88% of the heart, but nobody would take it for one.
expect said("Heart", Cut { swing: 120, tilt: 20, slide: -24 })
  == "Curved. Its edge has no notches, and should have at least 1 notch."

expect said("Heart", Cut { tilt: 36, swing: 66, slide: -26 })
  == "Curved. Its edge has no notches, and should have at least 1 notch."

// A slice's notches, its likeness, its hearts, and what's said of it.
fn judged(name: Str, cut: Cut) -> (Int, Int, Int, Text) {
  order = order_named(name)
  slice = order.slice(cut)
  (slice.found.notches, slice.fit.likeness, slice.verdict.hearts(), explain(order, slice))
}

test "a heart's extra notches cost only the likeness that they take away" {
  expect judged("Heart", Cut { tilt: 60, swing: 47, slide: -4 })
    == (2, 96, 2, "That passes. Another heart takes 97%.")
  expect judged("Heart", Cut { tilt: 59, swing: 74, slide: -20 })
    == (2, 94, 2, "That passes. Another heart takes 97%.")
  expect judged("Heart", Cut { tilt: 77, swing: 36, slide: -11 })
    == (3, 91, 1, "That passes. Another heart takes 93%.")
  expect judged("Heart", Cut { tilt: 70, swing: 100, slide: 4 })
    == (2, 83, 0, "It needs to be 88% alike to pass.")
  expect said("Heart", Cut { tilt: 70, swing: 40, slide: -16 })
    == "Curved. That passes. Another heart takes 93%."
}

test "a dented heart still fails for the ring, or for a pinhole" {
  expect judged("Heart", Cut { tilt: 59, swing: 40, slide: -4 })
    == (2, 94, 0, "The blade touched the ring, so the shape doesn't matter.")
  expect judged("Heart", Cut { tilt: 70, swing: 72, slide: 7 })
    is (_, 90, 0, "It has 1 hole, and should have no holes.")
}

test "an oval with a cherry stuck on top isn't an oval" {
  expect judged("Oval", Cut { tilt: 57, swing: 105, slide: 27 })
    == (2, 88, 0, "Its edge has 2 notches, and should have no notches.")
}

test "the two pieces of Two of us may have curved sides" {
  expect judged("Two of us", Cut { tilt: 90, swing: 6, slide: -4 })
    == (0, 98, 3, "That's worth all three hearts.")
}
