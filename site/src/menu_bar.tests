import test_tabs { css, role, wait }
import ./rules/menu { recipes }
import ./rules/surprise { surprise }
import ./helpers {
  aim, captions, current_order, cut_at, open_game, open_order, press, readings, reload, serve,
}
import ./rules/cut { Cut }

with test_tabs

test "the best try is kept, and a visit starts at the first order that's left" {
  tab = open_game()
  cut_at(tab, Cut { tilt: 35, slide: 4 })
  expect current_order(tab) == "Oval, 2 hearts" and tab.count(css("nav .earned")) == 2
  tab.click("Try again")
  cut_at(tab, Cut { tilt: 30, slide: 4 })
  expect current_order(tab) == "Oval, 2 hearts"
  reload(tab)
  expect current_order(tab) == "Triangle, 0 hearts" and tab.is_visible("Oval, 2 hearts")
}

test "leaving in the middle of a cut keeps its hearts, and the next order starts afresh" {
  tab = open_game()
  aim(tab, Cut { tilt: 43, slide: 4 })
  tab.click("Cut")
  open_order(tab, "Kite")
  expect tab.is_visible("Oval, 3 hearts") and current_order(tab) == "Kite, 0 hearts"
  expect readings(tab) == "8°, 90°, 24 mm" and tab.is_enabled("Tilt")
}

test "two tabs add to each other's hearts" {
  set_time_limit(120s)
  (first, second) = (open_game(), open_game())
  open_order(second, "Hexagon")
  aim(first, Cut { tilt: 43, slide: 4 })
  aim(second, Cut { swing: 45, tilt: 55 })
  first.click("Cut")
  serve(second)
  for tab in [first, second] {
    expect tab.is_visible("Oval, 3 hearts") and tab.is_visible("Hexagon, 3 hearts")
  }
}

test "a save that can't be read starts the evening over" {
  tab = open_game(progress: `{"best":{"Oval":9}}`)
  expect current_order(tab) == "Oval, 0 hearts"
}

test "a surprise counts once, however often it's served, and another follows it" {
  tab = open_game()
  tab.click("Chef's surprise, 0 served")
  cut_at(tab, surprise(1).recipe.chefs_cut)
  tab.click("Try again")
  serve(tab)
  expect captions(tab)[1].ends_with("100% alike")
  tab.click("Next order")
  expect current_order(tab) == "Chef's surprise, 1 served"
  cut_at(tab, surprise(2).recipe.chefs_cut)
  expect current_order(tab) == "Chef's surprise, 2 served"
}

test "the first four surprises are the ones that players know" {
  set_time_limit(120s)
  tab = open_game()
  press(tab, "Chef's surprise, 0 served")
  for (name, cut) in [
    ("Seven corners", Cut { tilt: 41, swing: -56, slide: -20 }),
    ("Three corners", Cut { tilt: 63, swing: -139, slide: -41 }),
    ("Seven corners", Cut { tilt: 38, swing: 118, slide: 19 }),
    ("Four corners", Cut { tilt: 77, swing: -13, slide: 42 }),
  ] {
    expect tab.texts(css(".speech h2")) == [name]
    cut_at(tab, cut)
    expect captions(tab)[1].ends_with("100% alike")
    press(tab, "Next order")
  }
}

test "each order's name can be seen from the keyboard, without opening it" {
  tab = open_game()
  for name in recipes.map(recipe => recipe.name) + ["Chef's surprise"] {
    tab.press("tab")
    wait(1s)
    expect tab.texts(role(:tooltip)) == [name]
  }

  expect current_order(tab) == "Oval, 0 hearts"
}
