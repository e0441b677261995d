import test_tabs { open_tab }

expect tune_for(:accepted(3)).size == 4 and tune_for(:accepted(1)).size == 2

test "the sound stays off after a reload" with test_tabs {
  tab = open_tab("/")
  expect tab.attribute("Sound", "aria-pressed") == "true"
  tab.click("Sound")
  tab.reload()
  expect tab.attribute("Sound", "aria-pressed") == "false"
}
