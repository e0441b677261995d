import ./counts_model { Counts, true_counts }
import ./cut { Cut }
import ./helpers { expect_ring_in_jelly, fingerprint }
import ./round { opening_cut }

fn orders_of(banquet: Int) -> List<Order> {
  [0, 1, 2, 3, 4, 5].map(position => course(banquet, position))
}

expect orders_of(1).map(order => order.recipe) == recipes[6..].list()

// What a request is, going by the model's counts and not by the kind that it was made for.
fn shape_of(order: Order) -> Text {
  recipe = order.recipe
  counts = true_counts(recipe.pudding, recipe.subject, recipe.chefs_cut.wall()).0
  match (recipe.subject, counts) {
    (:whole_face, Counts { pieces: 1, holes: 0, notches: 0, sides: some(_) }) => "polygon"
    (:whole_face, Counts { pieces: 1, holes: 1, notches: 0, sides: some(_) }) => "hole"
    (:whole_face, Counts { pieces: 2, holes: 0, notches: 0, sides: none }) => "two pieces"
    (:only(:starfruit), Counts { pieces: 1, holes: 0, notches: 5, sides: some(10) }) => "star"
    (:only(:cherry), Counts { pieces: 1, holes: 0, notches: 1, sides: none }) => "heart"
    (:only(:peach), Counts { pieces: 1, holes: 0, notches: 1, sides: none }) => "crescent"
    else => panic("{recipe.name} is no shape that a banquet asks for")
  }
}

fn expect_fair(order: Order) {
  best = order.recipe.chefs_cut
  expect order.slice(best).verdict == :accepted(3)
  for step in [i16(-3), 3] {
    for cut in [best.nudged(swing: step), best.nudged(tilt: step), best.nudged(slide: step)] {
      expect order.slice(cut).verdict.hearts() > 0
    }
  }

  for cut in recipes.map(recipe => recipe.chefs_cut) + [opening_cut] {
    expect order.slice(cut).verdict.hearts() == 0
  }
}

fn expect_fitting_words(order: Order, shape: Str) {
  plea = order.recipe.plea
  expect plea.contains(if shape == "polygon" { "whole slice" } else { shape })
  if order.recipe.subject is :only(flavor) {
    expect plea.contains(flavor.label)
  } else if order.request.sides() is some(sides) {
    expect plea.contains("{sides} sides") and order.recipe.hint.contains("{sides} faces")
    expect shape == "hole" or order.recipe.name == polygon.name(sides)
  }
}

// Gives the shapes that are asked for.
fn expect_good_banquet(orders: [Order]) -> List<Text> {
  shapes = orders.map(order => shape_of(order))
  expect shapes.has("polygon") and (shapes.has("hole") or shapes.has("two pieces"))
  expect ["star", "heart", "crescent"].count(fruit => shapes.has(fruit)) >= 2
  for i, order in orders {
    expect_fair(order)
    expect_ring_in_jelly(order.recipe)
    expect_fitting_words(order, shapes[i])
  }

  shapes
}

test "banquets 2 to 21 are good ones, ask for every shape in varying order, and never repeat" {
  set_time_limit(300s)
  var menus = List<List<Text>>(), seen = recipes.map(recipe => recipe.pudding)
  for banquet in 2..=21 {
    orders = orders_of(banquet)
    menus.push(expect_good_banquet(orders))
    for order in orders {
      expect not seen.has(order.recipe.pudding)
      seen.push(order.recipe.pudding)
    }
  }

  expect Set.of(menus.flat_map(shapes => shapes)).size == 6
  expect Set.of(menus).size >= 18 and Set.of(menus.map(shapes => shapes[0])).size >= 5
}

test "so is any later banquet" (later: u32) {
  set_time_limit(180s)
  _ = expect_good_banquet(orders_of(22 + Int(later)))
}

// The page is frozen while a course is found. Of the first thousand banquets' courses, these take
// the most work, kind by kind. The test sets no time limit, so that Stet's limit on its steps
// applies. If a cut here changes, so have the banquets that players are partway through.
test "even the courses that take most finding are found quickly, and are the same each time" {
  hardest: List<(Int, Position)> = [(752, 1), (48, 5), (238, 5), (716, 5), (857, 1), (374, 0)]
  expect hardest.map(((banquet, position)) => course(banquet, position).recipe.chefs_cut) == [
    Cut { swing: 9, tilt: 71, slide: 3 },
    Cut { swing: 156, tilt: 84, slide: -18 },
    Cut { swing: -86, tilt: 26, slide: -5 },
    Cut { swing: -148, tilt: 63, slide: 15 },
    Cut { swing: 43, tilt: 34, slide: 17 },
    Cut { swing: 89, tilt: 32, slide: -13 },
  ]
}

// Players are partway through these, so the number must never be updated to suit a change.
test "the courses of Banquets 2 to 21 stay as they are" {
  set_time_limit(120s)
  expect fingerprint(List.filled_by(20, i => i + 2).flat_map(orders_of)) == 3010250256
}
