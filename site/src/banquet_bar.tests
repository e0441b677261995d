// Playing a banquet.
import test_tabs { BrowserTab, css, wait }
import ./helpers {
  aim, captions, closing, courses, current_order, cut_at, last_try, leave_uncut, open_banquet,
  open_game, open_order, perfect_cuts, play_perfectly, press, readings, reload, serve, standing,
  verdict,
}
import ./rules/cut { Cut }

with test_tabs

fn heading(tab: BrowserTab) -> Text { tab.texts(css("h1")).join("") }

test "a reload gives no pudding back, a course keeps its best, and the last pudding ends it" {
  set_time_limit(240s)
  tab = open_game()
  open_banquet(tab)
  expect heading(tab) == "Banquet 1 · Course 1 of 6" and current_order(tab) == "Banquet"
  play_perfectly(tab, 0, 2)
  aim(tab, Cut { tilt: 55, swing: -45, slide: 24 })
  tab.click("Cut")
  wait(500ms)
  expect standing(tab) == "Honeycomb: 10 puddings left · 6 hearts" and tab.is_disabled("Move on")
  expect tab.count(css(".puddings .used")) == 2
  reload(tab)
  open_banquet(tab)
  expect standing(tab) == "Honeycomb: 8 puddings left · 6 hearts"
  expect heading(tab) == "Banquet 1 · Course 3 of 6" and last_try(tab) is none
  cut_at(tab, Cut { tilt: 55, swing: -45, slide: 16 })
  press(tab, "Try again")
  tab.type("Slide", "0")
  open_banquet(tab)
  expect standing(tab) == "Honeycomb: 7 puddings left · 6 hearts"
  expect last_try(tab) == "6 sides · 78% alike at Tilt 55°, Swing -45°, Slide 16 mm"
  for position in [2, 3, 4] {
    play_perfectly(tab, position, position + 1)
    expect last_try(tab) is none and captions(tab)[1] == "No preview"
  }

  expect standing(tab) == "Heart: 4 puddings left · 15 hearts"
  cut_at(tab, Cut { tilt: 77, swing: 36, slide: -11 })
  press(tab, "Try again")
  cut_at(tab, Cut { tilt: 60, swing: 47, slide: -4 })
  press(tab, "Try again")
  expect tab.count(css(".speech .earned")) == 2
  cut_at(tab, Cut { tilt: 59, swing: 40, slide: -4 })
  expect standing(tab) == "Heart: 0 puddings left · 17 hearts" and tab.is_visible("Served")
  press(tab, "See the score")
  expect closing(tab) == "Banquet 1 scored 17: 17 hearts, and no puddings left."
  expect courses(tab).last() == "Heart 2"
}

test "a winning cut's hearts wait for the halves to part" {
  tab = open_game()
  open_banquet(tab)
  aim(tab, perfect_cuts[0])
  tab.click("Cut")
  wait(500ms)
  expect standing(tab) == "Crescent: 12 puddings left · 0 hearts"
  expect tab.count(css(".earned")) == 0 and captions(tab)[1] == "No preview"
  wait(2s)
  expect standing(tab) == "Crescent: 11 puddings left · 3 hearts"
  expect tab.count(css("nav .earned")) == 0 and tab.stored(:local, "pudding") is none
}

test "leaving a course with no hearts asks first, and the others can still be played" {
  set_time_limit(240s)
  tab = open_game()
  open_banquet(tab)
  tab.type("Tilt", "30")
  before = tab.screen()
  press(tab, "Move on")
  expect tab.is_visible("Leave this course with no hearts?")
  tab.press("c")
  press(tab, "Stay")
  expect tab.screen() == before and tab.stored(:local, "banquets") is none
  press(tab, "Move on")
  press(tab, "Leave it")
  play_perfectly(tab, 1, 6)
  expect standing(tab) == "Heart: 7 puddings left · 15 hearts"
  expect closing(tab)
    == "Banquet 1 scored 15: 15 hearts. A course wasn't passed, so there's nothing for the 7 puddings left."
}

test "a double click on Move on leaves one course, and one with hearts isn't asked about" {
  tab = open_game()
  open_banquet(tab)
  cut_at(tab, perfect_cuts[0])
  press(tab, "Try again")
  tab.double_click("Move on")
  wait(1s)
  expect standing(tab) == "Kite: 11 puddings left · 3 hearts"
  expect not tab.is_visible("Leave this course with no hearts?")
}

test "a touch with the last pudding is shown, and no further cut can be made" {
  set_time_limit(240s)
  tab = open_game()
  open_banquet(tab)
  for _ in 0..11 {
    cut_at(tab, Cut { tilt: 8, swing: 90, slide: 24 })
    press(tab, "Try again")
  }

  expect standing(tab) == "Crescent: 1 pudding left · 0 hearts"
  leave_uncut(tab, 0, 2)
  aim(tab, Cut { tilt: 55, swing: -45, slide: 24 })
  tab.click("Cut")

  // Nothing shows the end before the halves have parted.
  wait(600ms)
  tab.click("Banquet")
  expect tab.count(css(".closing")) == 0 and not tab.is_visible("See the score")
  wait(4s)
  expect verdict(tab) == "The blade touched the ring, so the shape doesn't matter."
  expect standing(tab) == "Honeycomb: 0 puddings left · 0 hearts" and tab.is_visible("Served")
  expect not tab.is_visible("Try again") and not tab.is_visible("Cut")
  press(tab, "See the score")
  expect closing(tab) == "Banquet 1 scored 0: 0 hearts, and no puddings left."
  press(tab, "Start Banquet 2")
  expect heading(tab) == "Banquet 2 · Course 1 of 6"
  expect standing(tab) == "New moon: 12 puddings left · 0 hearts"
}

test "the chef's angle limits a course to one heart, through a reload and another order" {
  set_time_limit(240s)
  tab = open_game()
  open_banquet(tab)
  for button in ["Hint", "Set the angle"] { press(tab, button) }
  expect tab.is_visible("From then on, a cut on this course earns one heart at most.")
  press(tab, "No, thanks")
  expect readings(tab) == "8°, 90°, 24 mm" and tab.stored(:local, "banquets") is none
  for button in ["Set the angle", "Take the help"] { press(tab, button) }
  expect readings(tab) == "62°, -20°, 24 mm"
  reload(tab)
  open_order(tab, "Oval")
  open_banquet(tab)
  expect verdict(tab) == "The chef set the angle, so a cut earns one heart at most."
  cut_at(tab, perfect_cuts[0])
  expect captions(tab)[1] == "Curved · 100% alike" and tab.count(css(".speech .earned")) == 1
  expect verdict(tab) == "That passes, but the chef set the angle, so it earns one heart."

  open_order(tab, "Crescent")
  for button in ["Hint", "Set the angle"] { press(tab, button) }
  tab.type("Slide", "-4")
  serve(tab)
  expect current_order(tab) == "Crescent, 3 hearts"

  open_banquet(tab)
  for button in ["Move on", "Hint"] { press(tab, button) }
  play_perfectly(tab, 1, 6)
  expect closing(tab) == "Banquet 1 scored 22: 16 hearts, plus 6 puddings left."
  expect courses(tab)[..2] == ["Crescent 1", "Kite 3"]
}
