import test_tabs
import ./helpers { open_game, reload }

expect tune_for(:accepted(3)).size == 4 and tune_for(:accepted(1)).size == 2

test "the sound stays off after a reload" with test_tabs {
  tab = open_game()
  expect tab.attribute("Sound", "aria-pressed") == "true"
  tab.click("Sound")
  reload(tab)
  expect tab.attribute("Sound", "aria-pressed") == "false"
}
