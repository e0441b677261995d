// How the page fits a phone, and a short laptop screen.
import test_tabs { BrowserTab, css }
import ./helpers {
  Screen, aim, captions, closing, courses, cut_at, open_banquet, open_game, open_order,
  perfect_cuts, press, scores, serve, verdict,
}
import ./rules/course { course }
import ./rules/cut { Cut }
import ./rules/menu { recipes }

with test_tabs

// At 390 by 800 nothing scrolls or overlaps, and the bottom row of buttons is in view. The room for
// that can't come from the pudding, which fills the page's width, or from those buttons' height.
fn expect_fit_on_phone(tab: BrowserTab) {
  page = tab.bounding_box(css(".table"))
  expect page.y == 0.0 and page.height <= 800.0
  expect tab.bounding_box(css("#stage")).width >= 366.0
  expect not tab.overflows_horizontally(css("html, figure, .actions button"))
  for button in tab.bounding_boxes(css(".actions button")) {
    expect button.height >= 44.0 and button.y + button.height <= 800.0
  }

  expect_apart(tab, "hgroup > *, .tools, nav, .suitor, figure, #verdict, #stage, .dial, .actions")
}

fn expect_apart(tab: BrowserTab, selector: Str) {
  boxes = tab.bounding_boxes(css(selector))
  for at, one in boxes {
    for other in boxes[..at] {
      expect min(one.x + one.width, other.x + other.width) <= max(one.x, other.x)
        or min(one.y + one.height, other.y + other.height) <= max(one.y, other.y)
    }
  }
}

test "on a phone nothing spills sideways, and the cards and the sliders share a screen" {
  tab = open_game()
  tab.resize(360, 640)
  for name in ["Oval", "Locket"] {
    open_order(tab, name)
    expect not tab.overflows_horizontally(css("html, figure, .actions button"))
    (cards, dials) = (tab.bounding_box(css(".cards")), tab.bounding_box(css(".dials")))
    expect dials.y + dials.height - cards.y < 640.0
  }
}

test "on a short laptop screen, Cut is in view without scrolling" {
  tab = open_game()
  tab.resize(1280, 620)
  button = tab.bounding_box("Cut")
  expect button.y + button.height < 620.0
}

test "on a touch screen at 390 by 800, Cut is in view, and the buttons are a finger's size" {
  tab = open_game(screen: :phone)
  button = tab.bounding_box("Cut")
  expect button.y + button.height <= 800.0
  for (selector, size) in [(".tools button", 44.0), (".dial button, .stage button", 36.0)] {
    for box in tab.bounding_boxes(css(selector)) { expect min(box.width, box.height) >= size }
  }
}

// The blade is left where it opens, at 8, 90, 24.
fn expect_fit_through_a_cut(tab: BrowserTab) {
  expect_fit_on_phone(tab)
  serve(tab)
  expect_fit_on_phone(tab)
  for button in ["Try again", "Hint"] {
    press(tab, button)
    expect_fit_on_phone(tab)
  }
}

test "at 390 by 800, every order fits without scrolling, with its hint and its last try too" {
  set_time_limit(300s)
  tab = open_game(screen: each(Screen.phone, :narrow_window))
  for recipe in recipes {
    open_order(tab, recipe.name)
    expect_fit_through_a_cut(tab)
  }

  cut_at(tab, Cut { tilt: 90, swing: -180, slide: -100 })
  expect_fit_on_phone(tab)
  tab.click("Try again")
  expect_fit_on_phone(tab)
  press(tab, "Chef's surprise, 0 served")
  expect_fit_through_a_cut(tab)
}

test "on a touch screen at 390 by 800, each course of Banquets 1 and 2 fits" {
  set_time_limit(300s)
  tab = open_game(screen: :phone)
  for start in ["Banquet", "Start Banquet 2"] {
    press(tab, start)
    for position in 0..6 {
      expect_fit_through_a_cut(tab)
      press(tab, if position == 5 { "Finish" } else { "Move on" })
      press(tab, "Leave it")
    }
  }
}

test "at 390 by 800, the news that a save has failed fits too" {
  set_time_limit(120s)
  tab = open_game(screen: each(Screen.phone, :narrow_window))
  tab.set_storage_full(true)
  cut_at(tab, recipes[0].chefs_cut)
  expect tab.is_visible(css(".unsaved"))
  expect_apart(tab, ".unsaved, .tools, nav, main")
  expect_fit_on_phone(tab)
  for button in ["Banquet", "Hint", "Cut"] { press(tab, button) }
  expect verdict(tab).starts_with("The banquet can't go on")
  expect_fit_on_phone(tab)
}

test "a banquet fits without scrolling at 390 by 800, and Cut is in view on a short laptop screen" {
  set_time_limit(240s)
  screen = each(Screen.phone, :narrow_window)
  tab = open_game(screen: screen)
  open_banquet(tab)
  for button in ["Hint", "Set the angle", "Take the help"] {
    press(tab, button)
    expect_fit_on_phone(tab)
  }

  for cut in [perfect_cuts[1], perfect_cuts[0]] {
    cut_at(tab, cut)
    expect_fit_on_phone(tab)
    press(tab, "Try again")
    expect_fit_on_phone(tab)
  }

  // A laptop has a mouse.
  if screen == :phone { return }
  for height in [620, 690, 730] {
    tab.resize(1280, height)
    button = tab.bounding_box("Cut")
    expect button.y + button.height < F64(height)
  }
}

// The browser finds each course for itself, so this also shows that it finds the same ones.
test "in each of Banquets 2 to 21, the chef's cuts score 24 from the sliders, on a phone" {
  set_time_limit(300s)
  number = each(2..=21)
  earlier = `{"all":[` + List.filled(number - 1, `{"puddings":0}`).join(",") + "]}"
  tab = open_game(screen: :phone, is_motion_reduced: true, banquets: earlier)
  for button in ["Banquet", "Start Banquet {number}"] { press(tab, button) }
  var names = List<Text>()
  for position in [0, 1, 2, 3, 4, 5] {
    recipe = course(number, position).recipe
    names.push("{recipe.name} 3")
    expect_fit_on_phone(tab)
    tab.click("Hint")
    expect_fit_on_phone(tab)
    aim(tab, recipe.chefs_cut)
    press(tab, "Cut")
    expect captions(tab)[1].ends_with("100% alike")
    press(tab, if position == 5 { "Finish" } else { "Move on" })
  }

  expect closing(tab) == "Banquet {number} scored 24: 18 hearts, plus 6 puddings left."
  expect courses(tab) == names and scores(tab)[0] == "Banquet {number}: Best 24"
}
