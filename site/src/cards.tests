import test_tabs
import ./helpers { aim, captions, card_color, open_game, readings, serve, verdict }
import ./rules/cut { Cut }

with test_tabs

const strawberry = (255, 132, 160)
const vanilla = (255, 232, 178)
const caramel = (222, 132, 44)
const cherry = (226, 30, 72)

test "the request is drawn as an oval, about two thirds as wide as it's tall" {
  tab = open_game()
  expect card_color(tab, "#request", 0, 41) == strawberry
  expect card_color(tab, "#request", 29, 0) == strawberry
  expect card_color(tab, "#request", 35, 0) is none
}

test "the preview shows the layers and the cherry that the blade goes through" {
  tab = open_game()
  aim(tab, Cut { tilt: 90 })
  expect card_color(tab, "#slice", 0, -26) == strawberry
  expect card_color(tab, "#slice", 0, 0) == vanilla
  expect card_color(tab, "#slice", 0, 17) == caramel
  expect card_color(tab, "#slice", 0, 28) == cherry
  expect card_color(tab, "#slice", 15, 28) is none
}

// A circle and an oval of the same area, whose axes are as 1 to 1.39, share 81% of what they cover.
test "the preview's words follow the blade" {
  tab = open_game()
  aim(tab, Cut {})
  expect captions(tab) == ["Curved", "Curved · 81% alike"]
  expect verdict(tab) == "It needs to be 88% alike to pass."
  aim(tab, Cut { slide: -90 })
  expect captions(tab) == ["Curved", "Nothing · 0% alike"]
  expect verdict(tab) == "The blade misses the pudding."
  expect card_color(tab, "#slice", 0, 0) is none
}

test "cutting locks the blade, and trying again leaves it where it was" {
  tab = open_game()
  aim(tab, Cut { tilt: 43, swing: -30, slide: 4 })
  serve(tab)
  expect verdict(tab) == "That's worth all three hearts." and tab.is_disabled("Tilt")
  tab.click("Try again")
  expect tab.is_enabled("Tilt") and readings(tab) == "43°, -30°, 4 mm"
}
