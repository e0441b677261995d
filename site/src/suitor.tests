import test_tabs { BrowserTab, css, role }
import ./helpers { aim, captions, current_order, cut_at, open_game, open_order, readings }
import ./rules/cut { Cut }

with test_tabs

fn speech(tab: BrowserTab) -> Text { tab.texts(css(".speech p")).join("") }

test "Alby is aghast at a struck ring, and delighted by a good slice" {
  tab = open_game()
  open_order(tab, "Honeycomb")
  expect tab.is_visible(role(:img, "Alby, looking nervous"))
  cut_at(tab, Cut { swing: 45, tilt: 55 })
  expect tab.is_visible(role(:img, "Alby, looking aghast"))
    and speech(tab).starts_with("Was that a clink?")
  tab.click("Try again")
  cut_at(tab, Cut { swing: -45, tilt: 55, slide: 3 })
  expect tab.is_visible(role(:img, "Alby, looking delighted"))
    and tab.count(css(".speech .earned")) == 2
}

test "the chef gives a hint, and then the angle, but only for this order" {
  tab = open_game()
  open_order(tab, "Hexagon")
  tab.click("Hint")
  expect speech(tab).starts_with("Six sides need all six faces.")
  tab.click("Set the angle")
  expect readings(tab) == "55°, 45°, 24 mm"
  open_order(tab, "Oval")
  expect speech(tab).starts_with("Robin will be here") and tab.is_visible("Hint")
}

test "a double click on Hint gives the hint, and leaves the player's aim alone" {
  tab = open_game()
  aim(tab, Cut { swing: -30, tilt: 20, slide: 5 })
  tab.double_click("Hint")
  expect speech(tab).starts_with("A level cut") and readings(tab) == "20°, -30°, 5 mm"
}

test "Alby speaks of holes when a slice has too many or too few, and not for its pieces" {
  set_time_limit(120s)
  tab = open_game()
  for (name, cut, words) in [
    ("Heart", Cut { tilt: 70, swing: 72, slide: 7 }, "Oh dear, the holes."),
    ("Locket", Cut { tilt: 90, swing: 45, slide: 30 }, "Oh dear, the holes."),
    ("Locket", Cut { tilt: 90, swing: 45 }, "That's a different thing altogether."),
  ] {
    open_order(tab, name)
    cut_at(tab, cut)
    expect speech(tab).starts_with(words)
  }
}

test "Alby minds a perfect shape that's too small, and a polygon with the wrong sides" {
  tab = open_game()
  open_order(tab, "Triangle")
  cut_at(tab, Cut { tilt: 55, swing: 45, slide: 80 })
  expect captions(tab)[1] == "3 sides · 100% alike" and current_order(tab) == "Triangle, 0 hearts"
  expect speech(tab) == "Robin will think that I'm stingy. A little more?"
  open_order(tab, "Hexagon")
  cut_at(tab, Cut {})
  expect speech(tab) == "Robin will count the sides. Robin always counts."
}
