import test_tabs { BrowserTab, css, wait }
import ./helpers {
  aim, cut_at, drag_on_stage, open_game, open_order, point_at_stage, readings, serve, stage_color,
  verdict,
}
import ./rules/cut { Cut }
import ./rules/space { polar }

with test_tabs

// From the side, the cherry on top is 68 mm up. From above, it's in the middle.
test "dragging turns the pudding, and leaves the blade alone" {
  tab = open_game()
  expect stage_color(tab, 0, 68).g < 100 and stage_color(tab, 0, 0).g > 150
  drag_on_stage(tab, (-130, 100), (-130, 10))
  expect stage_color(tab, 0, 68).g > 150 and stage_color(tab, 0, 0).g < 100
  expect readings(tab) == "8°, 90°, 24 mm"
}

test "the pudding stays still once the pointer is let go" {
  tab = open_game()
  drag_on_stage(tab, (-130, 100), (-130, 99))
  point_at_stage(tab, -130, 10)
  expect stage_color(tab, 0, 68).g < 100
}

test "the blade is drawn where the sliders put it" {
  tab = open_game()
  expect stage_color(tab, -50, 80).a == 0
  aim(tab, Cut { slide: 85 })
  expect stage_color(tab, -50, 80).a > 0
}

// A level cut at -45 is in the strawberry layer. Between the two plates, the stage is empty.
test "the halves part, and each shows the face" {
  tab = open_game()
  cut_at(tab, Cut { slide: -45 })
  for x in [-75.0, 75.0] {
    color = stage_color(tab, x, 0)
    expect (color.r, color.g, color.b) == (255, 132, 160)
  }

  expect stage_color(tab, 0, 50).a == 0
  tab.click("Try again")
  wait(2s)
  expect stage_color(tab, 0, 50).a > 200
}

// The first blade slides under the pudding, and the second passes a corner that the tunnel has
// taken away. Only the plates of two halves reach out to 135 mm.
test "a blade that meets nothing but a hollow leaves the pudding whole" {
  tab = open_game()
  for (name, cut) in [
    ("Two of us", Cut { slide: -40 }),
    ("Locket", Cut { swing: -75, tilt: 4, slide: 69 }),
  ] {
    open_order(tab, name)
    cut_at(tab, cut)
    expect verdict(tab) == "The blade misses the pudding."
    expect stage_color(tab, -135, 0).a == 0 and stage_color(tab, 135, 0).a == 0
  }
}

test "a second click on Cut doesn't skip the verdict" {
  tab = open_game()
  tab.double_click("Cut")
  expect not tab.is_visible("Try again")
  wait(2s)
  expect tab.is_visible("Try again")
}

// Seen edge on, with a swing of 90, the knob is 108 mm out along the normal.
test "the knob tilts the blade, and the grip slides it" {
  tab = open_game()
  aim(tab, Cut { swing: 90 })
  tab.click("Edge on")
  wait(1s)
  drag_on_stage(tab, (98, 0), (110, -30))
  expect readings(tab) == "0°, 90°, -30 mm"
  drag_on_stage(tab, (0, 108), (100, 100))
  expect readings(tab) == "45°, 90°, -30 mm"
}

test "the pointer changes over a handle" {
  tab = open_game()
  aim(tab, Cut { swing: 90 })
  tab.click("Edge on")
  wait(1s)
  point_at_stage(tab, 0, 108)
  expect tab.count(css("#stage.on-handle")) == 1
  point_at_stage(tab, -130, 100)
  expect tab.count(css("#stage.on-handle")) == 0
}

test "looking face on while the knob is held doesn't swing the blade" {
  tab = open_game()
  aim(tab, Cut { swing: 90 })
  tab.click("Edge on")
  wait(1s)
  point_at_stage(tab, 0, 108)
  tab.pointer_down()
  point_at_stage(tab, 60, 90)
  expect readings(tab) == "34°, 90°, 0 mm"
  tab.press("f")
  wait(1s)

  // Face on, the knob is in the middle, and each 1.9 mm down tilts the blade by a degree.
  point_at_stage(tab, 60, 71)
  expect readings(tab) == "44°, 90°, 0 mm"
}

test "whatever else happens while a handle is held, only the pointer's next move is added to it" {
  set_time_limit(120s)
  (from, to) = each(((0.0, 108.0), (60.0, 90.0)), ((98.0, 0.0), (98.0, -30.0)))
  tab = open_game()
  for other in ["a", "d", "w", "f", "Tilt", "Swing", "Slide"] {
    aim(tab, Cut { swing: 90 })
    tab.click("Edge on")
    wait(1s)
    point_at_stage(tab, from.0, from.1)
    tab.pointer_down()
    point_at_stage(tab, to.0, to.1)
    expect readings(tab) != "0°, 90°, 0 mm"
    if other.size == 1 { tab.press(other) } else { tab.type(other, "12") }
    wait(1s)
    before = readings(tab)

    // This is too small a move to count.
    point_at_stage(tab, to.0 + 0.4, to.1)
    expect readings(tab) == before
    tab.pointer_up()
  }
}

test "a level blade is faced from above, where the plate is a full circle" {
  tab = open_game()
  aim(tab, Cut { slide: -45 })
  expect stage_color(tab, -70, 64).a == 0
  tab.click("Face on")
  wait(1s)
  expect stage_color(tab, -70, 64).a == 255
}

test "a second finger can't take over a drag, and an interrupted one lets go" {
  tab = open_game()
  aim(tab, Cut { swing: 90 })
  tab.click("Edge on")
  wait(1s)
  box = tab.bounding_box(css("#stage"))
  (x, y, mm) = (box.width / 2, box.height / 2, box.width / 300)
  tab.finger_down(css("#stage"), x + 98 * mm, y)
  tab.finger_down(css("#stage"), x, y - 108 * mm, finger: 2)
  tab.finger_move(css("#stage"), x + 60 * mm, y, finger: 2)
  tab.finger_move(css("#stage"), x + 98 * mm, y - 10 * mm)
  expect readings(tab) == "0°, 90°, 10 mm"
  tab.cancel_touch()
  drag_on_stage(tab, (98, 10), (98, 40))
  expect readings(tab) == "0°, 90°, 40 mm"
}

test "the two faces are mirror images, with the crescent upright in each" {
  tab = open_game()
  open_order(tab, "Crescent")
  cut_at(tab, Cut { swing: -170, tilt: 40 })
  var fruits = List<Text>()
  for x in -140..=140 by 3 {
    color = stage_color(tab, F64(x), 0)
    fruit = match (color.r, color.g, color.b) {
      (255, 184, 110) => "peach"
      (120, 48, 140) => "plum"
      else => continue
    }

    if fruits.last() != fruit { fruits.push(fruit) }
  }

  // The lower half is on the left, and its crescent opens to the right as the request does.
  expect fruits == ["peach", "plum", "peach"]
}

// From the front, the ring's stone is 13 mm to the left of the middle and 35 mm above it.
test "the ring is drawn where it is, even behind the blade" {
  tab = open_game()
  open_order(tab, "Honeycomb")
  aim(tab, Cut { tilt: 90, slide: 45 })
  tab.click("Face on")
  wait(1s)
  expect stage_color(tab, -13, 35).b > stage_color(tab, 13, 35).b + 60
}

// The stone is the only blue thing here. These are its places in the left half and in the right.
test "a cut through the very middle of the ring leaves it in just one half" {
  tab = open_game()
  open_order(tab, "Honeycomb")
  cut_at(tab, Cut { slide: 16 })
  colors = [stage_color(tab, -66, -8), stage_color(tab, 89, -11.5)]
  expect colors.count(color => color.b > color.r) == 1
}

// The blade runs along the top of the wide blueberry tier, and takes off the narrow vanilla one.
test "a tier that's lifted off has its own face, and not the face of the tier below" {
  tab = open_game()
  open_order(tab, "Crescent")
  cut_at(tab, Cut { slide: 36 })
  colors = [(-60.0, 0.0), (75.0, 0.0), (75.0, 47.0)].map(((x, y)) => {
    color = stage_color(tab, x, y)
    (color.r, color.g, color.b)
  })

  // These are blueberry, vanilla and the bare plate.
  expect colors == [(112, 132, 236), (255, 232, 178), (196, 174, 187)]
}

const blade_color = (80, 255, 255)
const blade_border = (58, 16, 40)

fn honeycomb_edge_on(slide: i16) -> BrowserTab {
  tab = open_game()
  open_order(tab, "Honeycomb")
  aim(tab, Cut { tilt: 55, swing: -45 }.nudged(slide: slide))
  tab.click("Edge on")
  wait(1s)
  tab
}

// In that view, `height` is measured as the slide is, and `along` goes up the blade from the stem.
fn color_by_blade(tab: BrowserTab, along: F64, height: F64) -> (Int, Int, Int) {
  at = polar(along, 55) + polar(height, 145)
  color = stage_color(tab, at.x, at.y)
  (color.r, color.g, color.b)
}

fn difference(a: (Int, Int, Int), b: (Int, Int, Int)) -> Int {
  max((a.0 - b.0).abs(), max((a.1 - b.1).abs(), (a.2 - b.2).abs()))
}

// The ring comes nearest 13 mm down the blade, in the vanilla layer.
test "edge on, jelly shows between the blade and a ring that it clears by 3 mm, on a phone too" {
  set_time_limit(120s)
  tab = honeycomb_edge_on(16)
  for width in [1280, 390] {
    tab.resize(width, 800)
    jelly = color_by_blade(tab, -13, 11)
    expect color_by_blade(tab, -13, 16) == blade_color
    expect difference(color_by_blade(tab, -13, 18.3), jelly) < 8
    expect difference(color_by_blade(tab, -13, 21), jelly) > 50
  }
}

test "edge on, a blade that touches the ring is drawn unbroken across it, and nothing says so" {
  set_time_limit(120s)
  tab = honeycomb_edge_on(24)
  for along in -60..=80 by 2 { expect color_by_blade(tab, F64(along), 24) == blade_color }
  expect verdict(tab) == "Judge this one by eye, and keep clear of the ring."
  serve(tab)
  expect verdict(tab) == "The blade touched the ring, so the shape doesn't matter."
}

// From 45 mm to 75 mm up, the stem has only the orange layer behind it.
test "edge on, the blade is wide and has a dark border, while the stem is thin, faint and broken" {
  set_time_limit(120s)
  tab = honeycomb_edge_on(5)
  across = [-1.1, -0.5, 0.5, 1.1].map(offset => color_by_blade(tab, 40, 5 + offset))
  expect across == [blade_border, blade_color, blade_color, blade_border]
  jelly = color_by_blade(tab, 5, 60)
  stem = List.filled_by(30, i => difference(color_by_blade(tab, 0, 50 + F64(i) / 2), jelly))
  expect stem.any(it => it < 8) and stem.any(it => it > 30) and stem.all(it => it < 110)
  for height in 50..65 {
    expect difference(color_by_blade(tab, 0.8, F64(height)), jelly) < 8
  }
}

// A level blade goes through the starfruit and its preview. It's edge on from anywhere on the
// table.
test "the blade is bold in front of the fruit when it's turned edge on by hand, and not before" {
  tab = open_game()
  open_order(tab, "Star")
  aim(tab, Cut {})
  expect stage_color(tab, 0, 0).r > 150 and stage_color(tab, 0, 50).r > 220
  drag_on_stage(tab, (-130, 60), (-130, 90))
  for x in -90..=80 by 10 {
    color = stage_color(tab, F64(x), 0)
    expect (color.r, color.g, color.b) == blade_color
  }
}

// The colors along a level line, at each half millimeter.
fn colors_across(tab: BrowserTab, from: Int, to: Int, y: F64) -> List<(Int, Int, Int)> {
  List.filled_by(2 * (to - from), i => {
    color = stage_color(tab, F64(from) + F64(i) / 2, y)
    (color.r, color.g, color.b)
  })
}

// Each line starts in the jelly, and goes into the fruit beneath the opening blade and the ring.
test "a requested fruit has nearly its own color through the jelly, and a dark edge" {
  set_time_limit(120s)
  tab = open_game()
  for (name, y, fruit) in [
    ("Star", -22.0, (255, 216, 60)), ("Crescent", -33.0, (255, 184, 110)),
    ("Heart", -22.0, (226, 30, 72)),
  ] {
    open_order(tab, name)
    colors = colors_across(tab, -48, 0, y)
    edge = colors.find_where(color => difference(color, blade_border) < 30) else panic("no edge")
    expect colors[..edge].all(color => difference(color, fruit) > 60)
    expect colors[edge..].count(color => difference(color, fruit) < 36) > 10
  }
}

// Face on, the blade meets the peach in a circle of radius 16, well inside the peach's own edge.
test "no line is drawn where the blade meets the fruit" {
  set_time_limit(120s)
  tab = open_game()
  open_order(tab, "Crescent")
  aim(tab, Cut { tilt: 62, swing: -20, slide: 26 })
  tab.click("Face on")
  wait(1s)
  expect colors_across(tab, -28, -12, -4).all(color => color.0 > 180)
  expect colors_across(tab, -42, -38, -4).any(color => color.0 < 110)
}
