import test_tabs
import ./helpers { aim, open_game, readings }

with test_tabs

test "the sliders and their buttons move the blade, and stop or go round at their ends" {
  tab = open_game()
  expect readings(tab) == "8°, 90°, 24 mm"
  aim(tab, Cut { tilt: 90, swing: 180, slide: -40 })
  for button in ["More tilt", "More swing", "Less slide"] { tab.click(button) }
  expect readings(tab) == "90°, -179°, -41 mm"
  expect tab.value("Swing") == "-179"
}

// A slider keeps a value within its own ends, so one that was too short would stop the blade early.
test "the sliders reach every cut that a request could come from" {
  tab = open_game()
  aim(tab, Cut { tilt: 0, swing: -180, slide: -100 })
  expect readings(tab) == "0°, -180°, -100 mm"
  aim(tab, Cut { tilt: 90, swing: 180, slide: 100 })
  expect readings(tab) == "90°, 180°, 100 mm"
}
