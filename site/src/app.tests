import test_tabs { css }
import ./helpers { aim, current_order, open_game, serve }
import ./rules/menu { recipes }

with test_tabs

test "the whole evening can be played, from the oval to the answer" {
  set_time_limit(120s)
  tab = open_game()
  for recipe in recipes {
    expect current_order(tab) == "{recipe.name}, 0 hearts"

    // One hexagon is cut a little off center, and loses a heart.
    aim(tab, recipe.chefs_cut.nudged(slide: if recipe.name == "Hexagon" { 3 } else { 0 }))
    serve(tab)
    tab.click(if recipe.name == "Heart" { "Pop the question" } else { "Next order" })
  }

  expect tab.is_visible("Robin said yes.")
  expect tab.texts(css(".tally")) == ["You've earned 35 of 36 hearts."]
  tab.click("Surprise me")
  expect current_order(tab) == "Chef's surprise, 0 served" and not tab.is_visible("Robin said yes.")
}
