import test_tabs { BrowserTab, css, wait }
import ./helpers { cut_at, open_banquet, open_game, open_with, perfect_cuts, press }
import ./rules/code { read_code }

with test_tabs

fn copy_notice(tab: BrowserTab) -> Text { tab.texts(css("#copied")).join("") }

fn saves(tab: BrowserTab) -> List<Text?> {
  ["pudding", "banquets", "muted"].map(key => tab.stored(:local, key))
}

test "Copy puts the code that's shown on the clipboard, and saves nothing" {
  tab = open_with("pudding", `{"best":{"Heart":2},"surprises":1}`)
  before = saves(tab)
  press(tab, "Banquet scores")
  expect copy_notice(tab) == ""
  press(tab, "Copy")
  expect copy_notice(tab) == "Copied." and tab.copied() == tab.value("Your code")
  expect tab.value("Your code").starts_with("pudding1-8388608-1-1-288-") and saves(tab) == before
}

test "the code follows another tab's cut, and is then no longer said to be copied" {
  set_time_limit(120s)
  (watching, playing) = (open_game(), open_game())
  for button in ["Banquet scores", "Copy"] { press(watching, button) }
  open_banquet(playing)
  cut_at(playing, perfect_cuts[0])
  expect read_code(watching.value("Your code")).banquets.present().hearts[0] == 3
  expect copy_notice(watching) == ""
}

test "a code that's looked at while the halves part has paid for the cut" {
  tab = open_game()
  open_banquet(tab)
  for button in ["Cut", "Banquet scores"] { tab.click(button) }
  expect tab.has_text(css(".banquet-bar"), "12 puddings left")
  expect read_code(tab.value("Your code")).banquets.present().puddings == 11
}
