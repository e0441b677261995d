import ./cut { Cut }
import ./menu { recipes }

fn said(name: Str, cut: Cut) -> Text {
  recipe = recipes.first_where(recipe => recipe.name == name) else panic("it's on the menu")
  order = Order.of(recipe) else panic("it's safe")
  slice = order.slice(cut)
  "{counts(slice.found)}. {explain(order, slice)}"
}

expect said("Hexagon", Cut {}) == "4 sides. It has 4 sides, and needs exactly 6."
expect said("Two of us", Cut {}) == "Curved, 1 hole. It's in 1 piece, and should be in 2."
expect said("Two of us", Cut { tilt: 90 }) == "2 pieces. That's worth all three hearts."

expect said("Locket", Cut { tilt: 90, swing: 45, slide: 30 })
  == "4 sides. It has no holes, and should have 1 hole."

expect said("Star", Cut { slide: 54 }) == "Nothing. The blade misses the starfruit."

expect said("Locket", Cut { tilt: 90, swing: 45 })
  == "2 pieces. It's in 2 pieces, and should be in 1."

expect said("Locket", Cut { slide: 20 }) == "4 sides, 1 hole. It needs to be 88% alike to pass."

expect said("Triangle", Cut { swing: 45, tilt: 55, slide: 80 })
  == "3 sides. It's too small: under half of the request's area."

expect said("Oval", Cut { tilt: 35, slide: 4 }).ends_with("That passes. Another heart takes 97%.")

expect said("Honeycomb", Cut { swing: 45, tilt: 55 })
  == "6 sides. The blade touched the ring, so the shape doesn't matter."

// These two cover 88% of the heart, but nobody would take them for one.
expect said("Heart", Cut { swing: 120, tilt: 20, slide: -24 })
  == "Curved. Its edge has no notches, and should have 1 notch."

expect said("Heart", Cut { swing: 40, tilt: 70, slide: -16 })
  .ends_with("notches, and should have 1 notch.")
