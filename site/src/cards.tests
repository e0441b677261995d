import test_tabs { BrowserTab, css, wait }
import ./draw/colors { color_of }
import ./rules/menu { recipes }
import ./rules/model { flavor_in }
import ./rules/shape { Shape }
import ./rules/space { polar, spot }
import ./rules/surprise { surprise }
import ./rules/pudding { Flavor }
import ./rules/ticket { Ticket }
import ./helpers {
  aim, captions, card_color, current_order, cut_at, last_try, open_game, open_order, readings,
  reload, serve, verdict,
}
import ./rules/cut { Cut }

with test_tabs

const strawberry = (255, 132, 160)
const vanilla = (255, 232, 178)
const caramel = (222, 132, 44)
const peach = (255, 184, 110)
const gold = (255, 196, 46)
const stencil_blue = (23, 102, 184)
const cherry = (226, 30, 72)
const marker = (80, 255, 255)

test "the request is drawn as an oval, about two thirds as wide as it's tall" {
  tab = open_game()
  expect card_color(tab, "#request", 0, 41) == strawberry
  expect card_color(tab, "#request", 29, 0) == strawberry
  expect card_color(tab, "#request", 35, 0) is none
}

test "the preview shows the layers and the cherry that the blade goes through" {
  tab = open_game()
  aim(tab, Cut { tilt: 90 })
  expect card_color(tab, "#slice", 0, -26) == strawberry
  expect card_color(tab, "#slice", 0, 0) == vanilla
  expect card_color(tab, "#slice", 0, 24) == caramel
  expect card_color(tab, "#slice", 0, 37) == cherry
  expect card_color(tab, "#slice", 15, 37) is none
}

// A circle and an oval of the same area, whose axes are as 1 to 1.39, share 81% of what they cover.
test "the preview's words follow the blade" {
  tab = open_game()
  aim(tab, Cut {})
  expect captions(tab) == ["Curved", "Curved · 81% alike"]
  expect verdict(tab) == "It needs to be 88% alike to pass."
  aim(tab, Cut { slide: -90 })
  expect captions(tab) == ["Curved", "Nothing · 0% alike"]
  expect verdict(tab) == "The blade misses the pudding."
  expect card_color(tab, "#slice", 0, 0) is none
}

test "cutting locks the blade, and trying again leaves it where it was" {
  tab = open_game()
  cut_at(tab, Cut { tilt: 43, swing: -30, slide: 4 })
  expect verdict(tab) == "That's worth all three hearts." and tab.is_disabled("Tilt")
  tab.click("Try again")
  expect tab.is_enabled("Tilt") and readings(tab) == "43°, -30°, 4 mm"
}

test "an order with a ring shows nothing until the halves have parted" {
  tab = open_game()
  open_order(tab, "Honeycomb")
  aim(tab, Cut { swing: -45, tilt: 55 })
  tab.click("Cut")
  wait(500ms)
  expect captions(tab) == ["6 sides", "No preview"] and card_color(tab, "#slice", 0, 0) is none
  expect current_order(tab) == "Honeycomb, 0 hearts"
  wait(3s)
  expect captions(tab) == ["6 sides", "6 sides · 100% alike"]
  expect card_color(tab, "#slice", 0, 0) == vanilla
  tab.click("Try again")
  wait(50ms)
  expect last_try(tab) == "6 sides · 100% alike at Tilt 55°, Swing -45°, Slide 0 mm"
}

test "the last try is the slice as it was served, until another is served or another order opens" {
  set_time_limit(180s)
  tab = open_game()
  open_order(tab, "Honeycomb")
  cut_at(tab, Cut { swing: -45, tilt: 55, slide: 16 })
  served = places_with(tab, "#slice", vanilla)
  expect last_try(tab) is none and served.size > 15
  tab.click("Try again")
  aim(tab, Cut { swing: -45, tilt: 55 })
  first = "6 sides · 78% alike at Tilt 55°, Swing -45°, Slide 16 mm"
  expect last_try(tab) == first and places_with(tab, "#slice", vanilla) == served
  expect shows_stencil(tab)
  tab.click("Cut")
  wait(500ms)
  expect last_try(tab) == first
  wait(3s)
  tab.click("Try again")
  expect last_try(tab) == "6 sides · 100% alike at Tilt 55°, Swing -45°, Slide 0 mm"
  open_order(tab, "Kite")
  expect captions(tab)[1] == "No preview" and card_color(tab, "#slice", 0, 0) is none
  open_order(tab, "Honeycomb")
  expect last_try(tab) is none
}

test "a surprise has a last try until a reload, and an order with a preview has none" {
  set_time_limit(120s)
  tab = open_game()
  serve(tab)
  tab.click("Try again")
  expect last_try(tab) is none and tab.is_visible("Preview")
  tab.click("Chef's surprise, 0 served")
  cut_at(tab, Cut { slide: 90 })
  tab.click("Try again")
  expect last_try(tab) == "Nothing · 0% alike at Tilt 0°, Swing 0°, Slide 90 mm"
  reload(tab)
  tab.click("Chef's surprise, 0 served")
  expect last_try(tab) is none
}

test "a perfect hexagon through the ring earns nothing" {
  tab = open_game()
  open_order(tab, "Honeycomb")
  cut_at(tab, Cut { swing: 45, tilt: 55 })
  expect captions(tab) == ["6 sides", "6 sides · 100% alike"]
  expect verdict(tab) == "The blade touched the ring, so the shape doesn't matter."
  expect current_order(tab) == "Honeycomb, 0 hearts" and not tab.is_visible("Next order")
}

test "a star that's right to within a hair earns all three hearts" {
  tab = open_game()
  open_order(tab, "Star")
  aim(tab, Cut { tilt: 50, swing: 111 })
  expect captions(tab)[1] == "10 sides · 100% alike"
  serve(tab)
  expect captions(tab)[1] == "10 sides · 100% alike" and current_order(tab) == "Star, 3 hearts"
}

test "a heart with a nick in its side earns two hearts, which outlast a reload" {
  tab = open_game()
  open_order(tab, "Heart")
  cut_at(tab, Cut { tilt: 60, swing: 47, slide: -4 })
  expect captions(tab)[1] == "Curved · 96% alike"
  expect verdict(tab) == "That passes. Another heart takes 97%."
  reload(tab)
  expect tab.is_visible("Heart, 2 hearts")

  // The open order and the blade are forgotten.
  expect current_order(tab) == "Oval, 0 hearts" and readings(tab) == "8°, 90°, 24 mm"
}

test "a hole in the pudding is a hole in the request and in the slice" {
  tab = open_game()
  open_order(tab, "Locket")
  aim(tab, Cut { swing: -45, tilt: 46 })
  expect captions(tab) == ["4 sides, 1 hole", "4 sides, 1 hole · 100% alike"]
  for card in ["#request", "#slice"] {
    expect card_color(tab, card, 0, 0) is none and card_color(tab, card, 0, 14) is not none
  }
}

test "the heart has two lobes, a notch and a point" {
  tab = open_game()
  open_order(tab, "Heart")
  expect captions(tab)[0] == "Curved, in cherry"
  lobes_notch_point = [(-15.0, 27.0), (15.0, 27.0), (0.0, 27.0), (0.0, -36.0), (18.0, -36.0)]
  colors = lobes_notch_point.map(((x, y)) => card_color(tab, "#request", x, y))
  expect colors == [some(cherry), cherry, none, cherry, none]
}

// A top corner's triangle points down, and a bottom corner's points up.
test "a served slice is turned the same way up as the request" {
  tab = open_game()
  open_order(tab, "Triangle")
  aim(tab, Cut { swing: 45, tilt: 55, slide: -40 })
  expect points_down(tab, "#request") and not points_down(tab, "#slice")
  serve(tab)
  expect points_down(tab, "#slice")
}

fn points_down(tab: BrowserTab, card: Str) -> Bool {
  card_color(tab, card, 0, -35) is not none and card_color(tab, card, 0, 35) is none
}

// The places on a grid where a card shows this color, or any color. `zoom` scales the grid.
fn places_with(
  tab: BrowserTab,
  card: Str,
  color: (Int, Int, Int)?,
  zoom: F64 = 1.0,
) -> Set<(Int, Int)> {
  var places = Set<(Int, Int)>()
  for x in -40..=40 by 8 {
    for y in -40..=40 by 8 {
      found = card_color(tab, card, F64(x) * zoom, F64(y) * zoom)
      if found is not none and (color is none or found == color) { places.add((x, y)) }
    }
  }

  places
}

fn expect_alike(a: Set<(Int, Int)>, b: Set<(Int, Int)>) {
  expect a.size > 15
  var differences = 0
  for place in a {
    if not b.has(place) { differences += 1 }
  }

  for place in b {
    if not a.has(place) { differences += 1 }
  }

  expect differences <= 2
}

fn shows_stencil(tab: BrowserTab) -> Bool {
  [-21.0, -9.0, 4.0, 16.0].any(y => {
    List.filled_by(90, x => F64(x) - 45).any(x => card_color(tab, "#slice", x, y) == stencil_blue)
  })
}

test "a crescent that's cut from behind is turned to match, and hides the stencil exactly" {
  set_time_limit(120s)
  tab = open_game()
  open_order(tab, "Crescent")
  cut_at(tab, Cut { swing: -170, tilt: 40 })
  expect_alike(
    places_with(tab, "#request", peach),
    places_with(tab, "#slice", peach, zoom: 1 / 1.1),
  )
  expect not shows_stencil(tab)
}

test "the stencil shows where a slice falls short" {
  tab = open_game()
  serve(tab)
  expect shows_stencil(tab)
}

test "a slice that's the request's mirror image is flipped to match" {
  set_time_limit(120s)
  tab = open_game()
  tab.click("Chef's surprise, 0 served")
  best = surprise(1).recipe.chefs_cut
  cut_at(tab, Cut { ..best, swing: -best.swing })
  expect_alike(places_with(tab, "#request", none), places_with(tab, "#slice", none))
}

// The places along a level line on the slice's card where a circle's bright line crosses it.
fn circle_crossings(tab: BrowserTab, y: F64) -> List<Int> {
  List.filled_by(97, i => i - 48).filter(x => card_color(tab, "#slice", F64(x), y) == marker)
}

// Once the slice has been turned to match, its pinhole is 5.7 to the left and 2.4 down.
test "a heart's pinhole has one circle around it, on a phone too" {
  set_time_limit(120s)
  tab = open_game()
  open_order(tab, "Heart")
  cut_at(tab, Cut { tilt: 70, swing: 72, slide: 7 })
  expect captions(tab)[1] == "Curved, 1 hole · 90% alike"
    and current_order(tab) == "Heart, 0 hearts"
  expect verdict(tab) == "It has 1 hole, and should have no holes."
  pinhole = spot(-5.7, -2.4)
  for width in [1280, 390] {
    tab.resize(width, 800)
    expect card_color(tab, "#slice", pinhole.x, pinhole.y) is some((red, _, _)) and red < 100
    for degrees in 0..360 by 45 {
      (inside, line) = (pinhole + polar(4, F64(degrees)), pinhole + polar(7.5, F64(degrees)))
      expect card_color(tab, "#slice", inside.x, inside.y) == cherry
      expect card_color(tab, "#slice", line.x, line.y) == marker
    }

    [left, .., right] = circle_crossings(tab, pinhole.y) else panic("there's no circle")
    pixels = F64(right - left) * tab.bounding_box(css("#slice")).width / 100
    expect pixels >= 12.0 and right - left <= 17
  }

  circled = circle_crossings(tab, pinhole.y)
  tab.click("Try again")
  wait(50ms)
  expect circle_crossings(tab, pinhole.y) == circled
  open_order(tab, "Kite")
  expect circle_crossings(tab, pinhole.y).is_empty()
}

test "the locket's window isn't circled" {
  tab = open_game()
  open_order(tab, "Locket")
  aim(tab, Cut { tilt: 46, swing: -45 })
  expect circle_crossings(tab, 0).is_empty()
  serve(tab)
  expect circle_crossings(tab, 0).is_empty() and current_order(tab) == "Locket, 3 hearts"
}

test "a polygon's corners are dotted" {
  tab = open_game()
  open_order(tab, "Triangle")
  expect card_color(tab, "#request", 0, -44) == (255, 250, 240)
}

// The stone is 17.7 mm from the middle of this square, and the card shows 73.5 mm as 44.
test "a cut through the ring shows it in the face" {
  tab = open_game()
  open_order(tab, "Honeycomb")
  cut_at(tab, Cut { slide: 35 })
  around = List.filled_by(18, i => polar(10.6, 20 * F64(i)))
  expect around.any(at => card_color(tab, "#slice", at.x, at.y) == gold)
}

fn reach_of(shape: Shape) -> F64 {
  shape.edges().map(edge => (edge.from - shape.center()).length()).max() else 0.0
}

// The rules' tests stop at the face that's worked out. This goes on to the pixels that are painted.
test "the preview of a slanting cut has the solid pudding's colors, spot by spot" {
  set_time_limit(180s)
  tab = open_game()
  for (position, cut) in [
    (0, Cut { swing: -20, tilt: 70, slide: 12 }),
    (2, Cut { swing: 70, tilt: 35, slide: 10 }),
    (4, Cut { swing: -10, tilt: 62, slide: 6 }),
  ] {
    open_order(tab, recipes[position].name)
    aim(tab, cut)
    order = Ticket.menu(position).order()
    (pudding, rim, frame) = (order.recipe.pudding, order.slice(cut).rim, cut.wall().frame())
    millimeters = max(reach_of(rim), reach_of(order.request)) / 44
    var seen = Set<Flavor?>()
    for x in -36..=36 by 9 {
      for y in -36..=36 by 9 {
        at = rim.center() + spot(F64(x), F64(y)) * millimeters
        flavor = flavor_in(pudding, frame.place(at))

        // The outline and its dots are painted over whatever is near them.
        around = List.filled_by(12, i => at + polar(2.5 * millimeters, 30 * F64(i)))
        if around.any(near => flavor_in(pudding, frame.place(near)) != flavor) { continue }
        seen.add(flavor)
        painted = card_color(tab, "#slice", F64(x), F64(y))
        expect painted.map(((r, g, b)) => "rgb({r} {g} {b} / {1.0})")
          == flavor.map(each => color_of(each).css())
      }
    }

    expect seen.size >= 3
  }
}
