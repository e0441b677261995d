import test_tabs { BrowserTab, css, wait }
import ./helpers {
  Screen, current_order, cut_at, expect_apart, expect_fit_on_phone, open_game, open_order, press,
  serve, standing, verdict,
}
import ./rules/cut { Cut }
import ./rules/menu { recipes }

with test_tabs

test "the whole evening can be played, from the oval to the answer" {
  set_time_limit(120s)
  tab = open_game()
  for recipe in recipes {
    expect current_order(tab) == "{recipe.name}, 0 hearts"

    // One hexagon is cut a little off center, and loses a heart.
    cut_at(tab, recipe.chefs_cut.nudged(slide: if recipe.name == "Hexagon" { 3 } else { 0 }))
    tab.click(if recipe.name == "Heart" { "Pop the question" } else { "Next order" })
  }

  expect tab.is_visible("Robin said yes.")
  expect tab.texts(css(".tally")) == ["You've earned 35 of 36 hearts."]
  tab.click("Surprise me")
  expect current_order(tab) == "Chef's surprise, 0 served" and not tab.is_visible("Robin said yes.")
}

test "a double click on Next order doesn't cut the next pudding" {
  tab = open_game()
  cut_at(tab, recipes[0].chefs_cut)
  tab.double_click("Next order")
  expect current_order(tab) == "Triangle, 0 hearts" and tab.is_enabled("Tilt")
}

// The sliders' steppers and the Sound switch are left out, since each press of those should count.
test "all through an order, a double click on a button does just what one click does" {
  set_time_limit(180s)
  (once, twice) = (open_game(), open_game(browser: "another"))
  for button in [
    "Heart, 0 hearts", "Edge on", "Face on", "Hint", "Cut", "Try again", "Set the angle", "Cut",
    "Try again", "Cut", "Pop the question", "Surprise me", "How to play", "Back to the pudding",
  ] {
    // With the chef's angle, this slide wins.
    if button == "Set the angle" {
      for tab in [once, twice] { tab.type("Slide", "-8") }
    }

    once.click(button)
    twice.double_click(button)
    wait(2s)
    expect twice.screen() == once.screen()
  }
}

test "with reduced motion, the verdict comes at once" {
  tab = open_game(is_motion_reduced: true)
  tab.click("Cut")
  wait(100ms)
  expect tab.is_visible("Try again")
}

test "on a phone nothing spills sideways, and the cards and the sliders share a screen" {
  tab = open_game()
  tab.resize(360, 640)
  for name in ["Oval", "Locket"] {
    open_order(tab, name)
    expect not tab.overflows_horizontally(css("html, figure, .actions button"))
    (cards, dials) = (tab.bounding_box(css(".cards")), tab.bounding_box(css(".dials")))
    expect dials.y + dials.height - cards.y < 640.0
  }
}

test "nothing that's pressed at random breaks the page" {
  set_time_limit(120s)
  open_game().run_random_steps(60)
}

test "on a short laptop screen, Cut is in view without scrolling" {
  tab = open_game()
  tab.resize(1280, 620)
  button = tab.bounding_box("Cut")
  expect button.y + button.height < 620.0
}

test "on a touch screen at 390 by 800, Cut is in view, and the buttons are a finger's size" {
  tab = open_game(screen: :phone)
  button = tab.bounding_box("Cut")
  expect button.y + button.height <= 800.0
  for (selector, size) in [(".tools button", 44.0), (".dial button, .stage button", 36.0)] {
    for box in tab.bounding_boxes(css(selector)) { expect min(box.width, box.height) >= size }
  }
}

// The blade is left where it opens, at 8, 90, 24.
fn expect_fit_through_a_cut(tab: BrowserTab) {
  expect_fit_on_phone(tab)
  serve(tab)
  expect_fit_on_phone(tab)
  for button in ["Try again", "Hint"] {
    press(tab, button)
    expect_fit_on_phone(tab)
  }
}

test "at 390 by 800, every order fits without scrolling, with its hint and its last try too" {
  set_time_limit(300s)
  tab = open_game(screen: each(Screen.phone, :narrow_window))
  for recipe in recipes {
    open_order(tab, recipe.name)
    expect_fit_through_a_cut(tab)
  }

  cut_at(tab, Cut { tilt: 90, swing: -180, slide: -100 })
  expect_fit_on_phone(tab)
  tab.click("Try again")
  expect_fit_on_phone(tab)
  press(tab, "Chef's surprise, 0 served")
  expect_fit_through_a_cut(tab)
}

test "on a touch screen at 390 by 800, each course of Banquets 1 and 2 fits" {
  set_time_limit(300s)
  tab = open_game(screen: :phone)
  for start in ["Banquet", "Start Banquet 2"] {
    press(tab, start)
    for position in 0..6 {
      expect_fit_through_a_cut(tab)
      press(tab, if position == 5 { "Finish" } else { "Move on" })
      press(tab, "Leave it")
    }
  }
}

test "at 390 by 800, the news that a save has failed fits too" {
  set_time_limit(120s)
  tab = open_game(screen: each(Screen.phone, :narrow_window))
  tab.set_storage_full(true)
  cut_at(tab, recipes[0].chefs_cut)
  expect tab.is_visible(css(".unsaved"))
  expect_apart(tab, ".unsaved, .tools, nav, main")
  expect_fit_on_phone(tab)
  for button in ["Banquet", "Hint", "Cut"] { press(tab, button) }
  expect verdict(tab).starts_with("The banquet can't go on")
  expect_fit_on_phone(tab)
}

test "the ending offers the banquet" {
  set_time_limit(120s)
  tab = open_game()
  open_order(tab, "Heart")
  cut_at(tab, recipes[11].chefs_cut)
  for button in ["Pop the question", "To the banquet"] { press(tab, button) }
  expect standing(tab) == "Crescent: 12 puddings left · 0 hearts"
  expect not tab.is_visible("Robin said yes.")
}
