import test_tabs { css, role, wait }
import ./helpers {
  open_banquet, open_game, play_perfectly, press, readings, scores, stage_color, submit,
}

with test_tabs

test "the game can be played from the keyboard" {
  set_time_limit(120s)
  tab = open_game()
  for _ in 0..7 { tab.press("w") }
  wait(50ms)

  // From above, the cherry on top is in the middle, just beside the knob.
  expect stage_color(tab, -6, 0).g < 100
  tab.focus("Tilt")
  for _ in 0..30 { tab.press("right") }
  expect readings(tab) == "38°, 90°, 24 mm"
  tab.press("c")
  wait(4s)
  expect tab.is_focused("Next order")
  tab.press("enter")
  expect tab.texts(css(".speech h2")) == ["Triangle"]
}

test "keys that are pressed while the help is open don't cut the pudding" {
  tab = open_game()
  tab.press("?")
  expect tab.is_visible(role(:dialog, "How to play"))
  tab.press("c")
  tab.press("escape")
  expect tab.count(role(:dialog)) == 0 and tab.is_enabled("Tilt")
}

test "the help gives the rule for notches" {
  tab = open_game()
  tab.click("How to play")
  expect tab.texts(css(".how-to > ul > li"))[..2] == [
    "A slice needs exactly the right number of sides, pieces and holes, and at least half the area.",
    "If the order has notches, the slice needs at least as many, and extra ones only cost likeness. If it has none, the slice must have none.",
  ]
}

test "the help gives the banquet's rules, and tells of the last try" {
  tab = open_game()
  tab.click("How to play")
  expect tab.texts(css(".banquet-rules li"))[0]
    == "Six courses, all by eye, and 12 puddings. Every cut uses one, and touching the ring uses two."
  expect tab.has_text(css(".how-to"), "Last try shows the slice that you served")
}

test "the help tells how to take progress to another device" {
  tab = open_game()
  tab.click("How to play")
  expect tab.texts(css(".code-rules li"))[0].starts_with("The trophy has your code")
}

test "a code can end the banquet in progress, and the help doesn't say that it can't" {
  set_time_limit(120s)
  tab = open_game()
  open_banquet(tab)
  play_perfectly(tab, 0, 1)
  press(tab, "Banquet scores")
  expect submit(tab, "pudding1-0-0-1-940-3842726072") == "Loaded 1 finished banquet."
  expect scores(tab) == ["Banquet 1: Best 3"]
  for button in ["Back to the pudding", "How to play"] { press(tab, button) }
  for promise in ["stays as it is", "never undoes"] {
    expect not tab.has_text(css(".how-to"), promise)
  }
}

test "the help tells of each thing that a code can do to a banquet" {
  set_time_limit(120s)

  // In the codes, Banquet 1 ran out of puddings on the Kite, or was played perfectly.
  (poor, perfect) = ("pudding1-0-0-1-940-3842726072", "pudding1-0-0-2-1277805-1156-2125773034")
  (puddings, code, score, words) = each(
    (11, poor, 3, "that's further along can take the place of the one in progress"),
    (7, perfect, 24, "for better or worse"),
    (0, perfect, 3, "A finished banquet never changes."),
  )

  on_the_kite = `{"all":[{"course":1,"hearts":[3,0,0,0,0,0],"puddings":` + "{puddings}" + "}]}"
  tab = open_game(banquets: on_the_kite)
  press(tab, "Banquet scores")
  _ = submit(tab, code)
  expect scores(tab) == ["Banquet 1: Best {score}"]
  for button in ["Back to the pudding", "How to play"] { press(tab, button) }
  expect tab.has_text(css(".code-rules"), words)
}
