import test_tabs
import ./helpers { aim, drag_on_stage, open_game, point_at_stage, readings, stage_color }
import ./rules/cut { Cut }

with test_tabs

// From the side, the cherry on top is 68 mm up. From above, it's in the middle.
test "dragging turns the pudding, and leaves the blade alone" {
  tab = open_game()
  expect stage_color(tab, 0, 68).g < 100 and stage_color(tab, 0, 0).g > 150
  drag_on_stage(tab, (-130, 100), (-130, 10))
  expect stage_color(tab, 0, 68).g > 150 and stage_color(tab, 0, 0).g < 100
  expect readings(tab) == "8°, 90°, 24 mm"
}

test "the pudding stays still once the pointer is let go" {
  tab = open_game()
  drag_on_stage(tab, (-130, 100), (-130, 99))
  point_at_stage(tab, -130, 10)
  expect stage_color(tab, 0, 68).g < 100
}

test "the blade is drawn where the sliders put it" {
  tab = open_game()
  expect stage_color(tab, -50, 80).a == 0
  aim(tab, Cut { slide: 85 })
  expect stage_color(tab, -50, 80).a > 0
}
