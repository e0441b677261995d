import test_tabs { BrowserTab, wait }
import ./helpers {
  aim, captions, card_color, current_order, open_game, open_order, readings, serve, verdict,
}
import ./rules/cut { Cut }

with test_tabs

const strawberry = (255, 132, 160)
const vanilla = (255, 232, 178)
const caramel = (222, 132, 44)
const cherry = (226, 30, 72)

test "the request is drawn as an oval, about two thirds as wide as it's tall" {
  tab = open_game()
  expect card_color(tab, "#request", 0, 41) == strawberry
  expect card_color(tab, "#request", 29, 0) == strawberry
  expect card_color(tab, "#request", 35, 0) is none
}

test "the preview shows the layers and the cherry that the blade goes through" {
  tab = open_game()
  aim(tab, Cut { tilt: 90 })
  expect card_color(tab, "#slice", 0, -26) == strawberry
  expect card_color(tab, "#slice", 0, 0) == vanilla
  expect card_color(tab, "#slice", 0, 24) == caramel
  expect card_color(tab, "#slice", 0, 37) == cherry
  expect card_color(tab, "#slice", 15, 37) is none
}

// A circle and an oval of the same area, whose axes are as 1 to 1.39, share 81% of what they cover.
test "the preview's words follow the blade" {
  tab = open_game()
  aim(tab, Cut {})
  expect captions(tab) == ["Curved", "Curved · 81% alike"]
  expect verdict(tab) == "It needs to be 88% alike to pass."
  aim(tab, Cut { slide: -90 })
  expect captions(tab) == ["Curved", "Nothing · 0% alike"]
  expect verdict(tab) == "The blade misses the pudding."
  expect card_color(tab, "#slice", 0, 0) is none
}

test "cutting locks the blade, and trying again leaves it where it was" {
  tab = open_game()
  aim(tab, Cut { tilt: 43, swing: -30, slide: 4 })
  serve(tab)
  expect verdict(tab) == "That's worth all three hearts." and tab.is_disabled("Tilt")
  tab.click("Try again")
  expect tab.is_enabled("Tilt") and readings(tab) == "43°, -30°, 4 mm"
}

test "an order with a ring shows nothing until the halves have parted" {
  tab = open_game()
  open_order(tab, "Honeycomb")
  aim(tab, Cut { swing: -45, tilt: 55 })
  tab.click("Cut")
  wait(500ms)
  expect captions(tab) == ["6 sides", "No preview"] and card_color(tab, "#slice", 0, 0) is none
  expect current_order(tab) == "Honeycomb, 0 hearts"
  wait(3s)
  expect captions(tab) == ["6 sides", "6 sides · 100% alike"]
  expect card_color(tab, "#slice", 0, 0) == vanilla
  tab.click("Try again")
  wait(50ms)
  expect captions(tab) == ["6 sides", "No preview"] and card_color(tab, "#slice", 0, 0) is none
}

test "a perfect hexagon through the ring earns nothing" {
  tab = open_game()
  open_order(tab, "Honeycomb")
  aim(tab, Cut { swing: 45, tilt: 55 })
  serve(tab)
  expect captions(tab) == ["6 sides", "6 sides · 100% alike"]
  expect verdict(tab) == "The blade touched the ring, so the shape doesn't matter."
  expect current_order(tab) == "Honeycomb, 0 hearts" and not tab.is_visible("Next order")
}

test "a hole in the pudding is a hole in the request and in the slice" {
  tab = open_game()
  open_order(tab, "Locket")
  aim(tab, Cut { swing: -45, tilt: 46 })
  expect captions(tab) == ["4 sides, 1 hole", "4 sides, 1 hole · 100% alike"]
  for card in ["#request", "#slice"] {
    expect card_color(tab, card, 0, 0) is none and card_color(tab, card, 0, 14) is not none
  }
}

test "the heart has two lobes, a notch and a point" {
  tab = open_game()
  open_order(tab, "Heart")
  expect captions(tab)[0] == "Curved, in cherry"
  lobes_notch_point = [(-15.0, 27.0), (15.0, 27.0), (0.0, 27.0), (0.0, -36.0), (18.0, -36.0)]
  colors = lobes_notch_point.map(((x, y)) => card_color(tab, "#request", x, y))
  expect colors == [some(cherry), cherry, none, cherry, none]
}

// A top corner's triangle points down, and a bottom corner's points up.
test "a served slice is turned the same way up as the request" {
  tab = open_game()
  open_order(tab, "Triangle")
  aim(tab, Cut { swing: 45, tilt: 55, slide: -40 })
  expect points_down(tab, "#request") and not points_down(tab, "#slice")
  serve(tab)
  expect points_down(tab, "#slice")
}

fn points_down(tab: BrowserTab, card: Str) -> Bool {
  card_color(tab, card, 0, -35) is not none and card_color(tab, card, 0, 35) is none
}
