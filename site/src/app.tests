import test_tabs { css, wait }
import ./helpers {
  aim, captions, current_order, cut_at, open_game, open_order, press, serve, standing, verdict,
}
import ./rules/cut { Cut }
import ./rules/menu { recipes }

with test_tabs

test "README.md's first order goes as it says" {
  tab = open_game()
  tab.click(css("nav .order", text: "4"))
  aim(tab, Cut { tilt: 55, swing: 45, slide: 0 })
  expect current_order(tab) == "Hexagon, 0 hearts" and captions(tab)[1] == "6 sides · 100% alike"
  serve(tab)
  expect verdict(tab) == "That's worth all three hearts." and tab.is_visible("Next order")
}

test "the whole evening can be played, from the oval to the answer" {
  set_time_limit(120s)
  tab = open_game()
  for recipe in recipes {
    expect current_order(tab) == "{recipe.name}, 0 hearts"

    // One hexagon is cut a little off center, and loses a heart.
    cut_at(tab, recipe.chefs_cut.nudged(slide: if recipe.name == "Hexagon" { 3 } else { 0 }))
    tab.click(if recipe.name == "Heart" { "Pop the question" } else { "Next order" })
  }

  expect tab.is_visible("Robin said yes.")
  expect tab.texts(css(".tally")) == ["You've earned 35 of 36 hearts."]
  tab.click("Surprise me")
  expect current_order(tab) == "Chef's surprise, 0 served" and not tab.is_visible("Robin said yes.")
}

test "a double click on Next order doesn't cut the next pudding" {
  tab = open_game()
  cut_at(tab, recipes[0].chefs_cut)
  tab.double_click("Next order")
  expect current_order(tab) == "Triangle, 0 hearts" and tab.is_enabled("Tilt")
}

// The sliders' steppers and the Sound switch are left out, since each press of those should count.
test "all through an order, a double click on a button does just what one click does" {
  set_time_limit(180s)
  (once, twice) = (open_game(), open_game(browser: "another"))
  for button in [
    "Heart, 0 hearts", "Edge on", "Face on", "Hint", "Cut", "Try again", "Set the angle", "Cut",
    "Try again", "Cut", "Pop the question", "Surprise me", "How to play", "Back to the pudding",
  ] {
    // With the chef's angle, this slide wins.
    if button == "Set the angle" {
      for tab in [once, twice] { tab.type("Slide", "-8") }
    }

    once.click(button)
    twice.double_click(button)
    wait(2s)
    expect twice.screen() == once.screen()
  }
}

test "with reduced motion, the verdict comes at once" {
  tab = open_game(is_motion_reduced: true)
  tab.click("Cut")
  wait(100ms)
  expect tab.is_visible("Try again")
}

test "nothing that's pressed at random breaks the page" {
  set_time_limit(120s)
  open_game().run_random_steps(60)
}

test "the ending offers the banquet" {
  set_time_limit(120s)
  tab = open_game()
  open_order(tab, "Heart")
  cut_at(tab, recipes[11].chefs_cut)
  for button in ["Pop the question", "To the banquet"] { press(tab, button) }
  expect standing(tab) == "Crescent: 12 puddings left · 0 hearts"
  expect not tab.is_visible("Robin said yes.")
}
