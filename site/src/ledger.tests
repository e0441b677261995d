// A banquet, against reloads and other tabs.
import test_tabs { css, role, wait }
import ./helpers {
  aim, captions, cut_at, leave_uncut, open_banquet, open_game, open_order, perfect_cuts, press,
  readings, reload, scores, serve, standing, verdict,
}
import ./rules/cut { Cut }

with test_tabs

test "two tabs share a banquet" {
  set_time_limit(120s)
  (first, second) = (open_game(), open_game())
  for tab in [first, second] { open_banquet(tab) }
  cut_at(first, perfect_cuts[0])
  expect standing(second) == "Crescent: 11 puddings left · 3 hearts"
  press(first, "Move on")
  expect standing(second) == "Kite: 11 puddings left · 3 hearts"
  cut_at(second, perfect_cuts[1])
  for tab in [first, second] { expect standing(tab) == "Kite: 10 puddings left · 6 hearts" }
}

test "two tabs that cut at once each pay, and two that move on at once leave just one course" {
  set_time_limit(120s)
  (first, second) = (open_game(), open_game())
  for tab in [first, second] { open_banquet(tab) }
  for tab in [first, second] { tab.click("Cut") }
  wait(4s)
  for tab in [first, second] { press(tab, "Move on") }
  expect second.is_visible("Leave it")
  press(first, "Leave it")
  expect not second.is_visible("Leave it")
  for tab in [first, second] { expect standing(tab) == "Kite: 10 puddings left · 0 hearts" }
}

test "the question about the angle goes when another tab moves on, and can be asked again" {
  set_time_limit(120s)
  (asking, moving) = (open_game(), open_game())
  for button in ["Banquet", "Hint", "Set the angle"] { press(asking, button) }
  expect asking.is_visible("Take the help")
  open_banquet(moving)
  leave_uncut(moving, 0, 1)
  expect not asking.is_visible("Take the help") and readings(asking) == "8°, 90°, 24 mm"
  for button in ["Hint", "Set the angle", "Take the help"] { press(asking, button) }
  expect readings(asking) == "32°, -135°, 24 mm"
}

test "a tab that hasn't heard of a move can't cut the old course, and shows no slice of it" {
  tab = open_game()
  open_banquet(tab)
  tab.store(:local, "banquets", `{"all":[{"course":1,"puddings":9}]}`, is_heard: false)
  cut_at(tab, perfect_cuts[0])
  expect standing(tab) == "Kite: 9 puddings left · 0 hearts" and captions(tab)[1] == "No preview"
}

test "a tab on the menu is left alone when another moves on" {
  (first, second) = (open_game(), open_game())
  open_banquet(first)
  leave_uncut(first, 0, 1)
  expect second.texts(css(".speech h2")) == ["Oval"]
}

test "while the halves part on the menu, the scores still follow another tab" {
  tab = open_game()
  aim(tab, Cut { tilt: 43, slide: 4 })
  for button in ["Cut", "Banquet scores"] { tab.click(button) }
  tab.store(:local, "banquets", `{"all":[{"puddings":0}]}`)
  wait(250ms)
  expect scores(tab) == ["Banquet 1: Best 0"] and tab.count(css("nav .earned")) == 0
  wait(2s)
  expect tab.count(css("nav .earned")) == 3
}

test "a cut that can't be saved isn't served, since a reload would give its pudding back" {
  set_time_limit(120s)
  tab = open_game()
  open_banquet(tab)
  tab.set_storage_full(true)
  cut_at(tab, perfect_cuts[0])
  expect captions(tab)[1] == "No preview" and tab.count(role(:alert)) == 1
  expect standing(tab) == "Crescent: 12 puddings left · 0 hearts"
  expect verdict(tab) == "The banquet can't go on until it can be saved. Reload to try again."
  tab.set_storage_full(false)
  serve(tab)
  expect captions(tab)[1] == "No preview" and tab.stored(:local, "banquets") is none
  reload(tab)
  open_banquet(tab)
  cut_at(tab, perfect_cuts[0])
  expect standing(tab) == "Crescent: 11 puddings left · 3 hearts"
}

test "a win on the menu is saved while the banquet is stopped, and doesn't start it again" {
  set_time_limit(120s)
  tab = open_game()
  open_banquet(tab)
  tab.set_storage_full(true)
  serve(tab)
  tab.set_storage_full(false)
  open_order(tab, "Oval")
  cut_at(tab, Cut { tilt: 43, swing: 90, slide: 4 })
  open_banquet(tab)
  expect verdict(tab) == "The banquet can't go on until it can be saved. Reload to try again."
  reload(tab)
  open_banquet(tab)
  expect tab.is_visible("Oval, 3 hearts")
  expect standing(tab) == "Crescent: 12 puddings left · 0 hearts"
  expect verdict(tab) == "Judge this one by eye, and keep clear of the ring."
}

test "banquets that can't be read start over without a notice, and the menu keeps its hearts" {
  tab = open_game(progress: `{"best":{"Oval":2}}`, banquets: `{"all":[{"puddings":13}]}`)
  open_banquet(tab)
  expect tab.is_visible("Oval, 2 hearts") and tab.count(role(:alert)) == 0
  expect tab.texts(css("h1")) == ["Banquet 1 · Course 1 of 6"]
  expect standing(tab) == "Crescent: 12 puddings left · 0 hearts"
}

test "a limit from another tab applies to later cuts, heard of or not, and not to one that's served" {
  set_time_limit(120s)
  (first, second) = (open_game(), open_game())
  for tab in [first, second] { open_banquet(tab) }
  cut_at(first, perfect_cuts[0])
  for button in ["Hint", "Set the angle", "Take the help"] { press(second, button) }
  expect verdict(first) == "That's worth all three hearts."
  second.close()
  press(first, "Move on")
  limited = `{"all":[{"course":1,"puddings":11,"hearts":[3,0,0,0,0,0],"is_angle_set":true}]}`
  first.store(:local, "banquets", limited, is_heard: false)
  cut_at(first, perfect_cuts[1])
  expect standing(first) == "Kite: 10 puddings left · 4 hearts"
  expect first.count(css(".speech .earned")) == 1
}

test "the angle isn't given if its limit can't be saved" {
  tab = open_game()
  open_banquet(tab)
  tab.set_storage_full(true)
  for button in ["Hint", "Set the angle", "Take the help"] { press(tab, button) }
  expect readings(tab) == "8°, 90°, 24 mm"
}
