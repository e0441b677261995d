import test_tabs { BrowserTab, css, wait }
import ./helpers {
  captions, card_color, closing, courses, cut_at, leave_uncut, open_banquet, open_game,
  play_perfectly, press, reload, scores, standing, verdict,
}
import ./rules/cut { Cut }

with test_tabs

test "six perfect cuts score 24, which is kept, and an older save is left just as it was" {
  set_time_limit(180s)
  older = `{"best":{"Heart":2},"surprises":1}`
  tab = open_game(progress: older)
  open_banquet(tab)
  play_perfectly(tab, 0, 6)
  expect closing(tab) == "Banquet 1 scored 24: 18 hearts, plus 6 puddings left."
  expect courses(tab)
    == ["Crescent 3", "Kite 3", "Honeycomb 3", "Square 3", "Snowflake 3", "Heart 3"]
  expect card_color(tab, ".courses li:last-child canvas", 0, 0) == (226, 30, 72)
  expect card_color(tab, ".courses li:first-child canvas", -10, 0) is not none
  expect tab.has_text(css(".remark"), "six perfect slices")
    and not tab.is_visible("Robin said yes.")
  reload(tab)
  expect tab.is_visible("Heart, 2 hearts") and tab.is_visible("Chef's surprise, 1 served")
  expect tab.count(css("nav .earned")) == 2 and tab.stored(:local, "pudding") == older
  open_banquet(tab)
  expect scores(tab) == ["Banquet 1: Best 24"] and tab.is_visible("Start Banquet 2")
}

test "after two banquets are left uncut, Banquet 3 has the courses that players know" {
  set_time_limit(240s)
  tab = open_game()
  open_banquet(tab)
  for next in [2, 3] {
    leave_uncut(tab, 0, 6)
    press(tab, "Start Banquet {next}")
  }

  for position, (name, cut) in [
    ("Wishing star", Cut { tilt: 74, swing: -174, slide: -8 }),
    ("Six corners", Cut { tilt: 28, swing: -75, slide: 39 }),
    ("Seven corners", Cut { tilt: 36, swing: 138, slide: -13 }),
    ("Two to share", Cut { tilt: 52, swing: -124, slide: 16 }),
    ("Round window", Cut { tilt: 82, swing: -55, slide: -10 }),
    ("New moon", Cut { tilt: 79, swing: -128, slide: -18 }),
  ] {
    expect tab.texts(css(".speech h2")) == [name]
    cut_at(tab, cut)
    press(tab, if position == 5 { "Finish" } else { "Move on" })
  }

  expect closing(tab) == "Banquet 3 scored 24: 18 hearts, plus 6 puddings left."
}

// How Alby looks on the closing card, and what he says.
fn remark(tab: BrowserTab) -> Text {
  "{tab.name_of(css(".remark svg"))}: {tab.texts(css(".remark p")).join("")}"
}

test "Alby is glum about a banquet that's left uncut" {
  set_time_limit(120s)
  tab = open_game()
  open_banquet(tab)
  leave_uncut(tab, 0, 6)
  expect closing(tab).starts_with("Banquet 1 scored 0:")
  expect remark(tab)
    == "Alby, looking glum: Nobody got any dessert. Robin is passing round a packet of mints."
}

test "Alby is glum about a banquet in which only one course passed" {
  set_time_limit(120s)
  tab = open_game()
  open_banquet(tab)
  play_perfectly(tab, 0, 1)
  leave_uncut(tab, 1, 6)
  expect closing(tab).starts_with("Banquet 1 scored 3:")
  expect remark(tab)
    == "Alby, looking glum: Some of it was lovely. I'll tell the others that we ran out of spoons."
}

test "Alby is delighted by a banquet that wasted one pudding" {
  set_time_limit(180s)
  tab = open_game()
  open_banquet(tab)
  cut_at(tab, Cut { tilt: 8, swing: 90, slide: 24 })
  press(tab, "Try again")
  play_perfectly(tab, 0, 6)
  expect closing(tab).starts_with("Banquet 1 scored 23:")
  expect remark(tab)
    == "Alby, looking delighted: Every guest was served, and Robin squeezed my hand under the table."
}

const four_played = `
  {"all":[
    {"course":5,"puddings":4,"hearts":[1,2,3,1,2,3],"has_left":true},
    {"course":2,"puddings":0,"hearts":[3,2,0,0,0,0]},
    {"course":5,"puddings":5,"hearts":[3,3,3,0,3,3],"has_left":true},
    {"course":5,"puddings":0,"hearts":[3,3,3,3,3,1]},
    {"course":5,"puddings":7,"hearts":[3,3,3,3,3,0]}
  ]}
  `

test "every finished banquet's score can be looked up at any time, with the best ones marked" {
  tab = open_game(banquets: four_played)
  press(tab, "Banquet scores")
  expect scores(tab)
    == ["Banquet 4: Best 16", "Banquet 3: 15", "Banquet 2: 5", "Banquet 1: Best 16"]
}

test "there are no scores at first" {
  tab = open_game()
  press(tab, "Banquet scores")
  expect tab.is_visible("No banquet has been finished yet.")
}

test "a banquet that's finished in one tab can't be cut in another, and the next starts once" {
  set_time_limit(120s)
  first = open_game(banquets: four_played)
  second = open_game()
  for tab in [first, second] { open_banquet(tab) }
  for button in ["Finish", "Leave it"] { press(first, button) }
  second.press("c")
  wait(4s)
  expect verdict(second) == "This banquet is over." and captions(second)[1] == "No preview"
  expect standing(second).ends_with("7 puddings left · 15 hearts")
  press(second, "See the score")
  expect closing(second) == closing(first) and scores(second)[0] == "Banquet 5: 15"
  press(first, "Start Banquet 6")
  for tab in [first, second] {
    expect tab.texts(css("h1")) == ["Banquet 6 · Course 1 of 6"] and tab.count(css(".closing")) == 0
  }
}
