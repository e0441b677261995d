// What the page tests share.
import test_tabs { BrowserTab, TestColor, css, open_blank_tab, wait }
import ./rules/cut { Cut }

// The last two are 390 by 800 pixels. A phone has a touch screen, and so gets larger controls.
pub type Screen = laptop | narrow_window | phone

// Tabs in the same browser share its storage, and `progress` and `banquets` are put there first.
// With reduced motion, a cut's verdict comes at once.
pub fn open_game(
  browser: Str = "first",
  screen: Screen = :laptop,
  is_motion_reduced: Bool = false,
  progress: Str? = none,
  banquets: Str? = none,
) -> BrowserTab {
  tab = open_blank_tab(browser: browser)
  if is_motion_reduced { tab.set_reduced_motion(true) }
  if screen == :phone { tab.add_touch_screen() }
  if screen != :laptop { tab.resize(390, 800) }
  if progress is not none { tab.store(:local, "pudding", progress) }
  if banquets is not none { tab.store(:local, "banquets", banquets) }
  tab.visit("/")
  tab.set_frame_rate(4)
  wait(2s)
  tab
}

pub fn reload(tab: BrowserTab) {
  tab.reload()
  tab.set_frame_rate(4)
}

pub fn aim(tab: BrowserTab, cut: Cut) {
  tab.type("Tilt", "{cut.tilt}")
  tab.type("Swing", "{cut.swing}")
  tab.type("Slide", "{cut.slide}")
  wait(50ms)
}

pub fn readings(tab: BrowserTab) -> Text { tab.texts(css(".reading")).join(", ") }

// A place on a canvas in pixels, given in units from its middle with y pointing up.
fn pixel(tab: BrowserTab, canvas: Str, units_wide: F64, x: F64, y: F64) -> (F64, F64) {
  box = tab.bounding_box(css(canvas))
  scale = box.width / units_wide
  (box.width / 2 + x * scale, box.height / 2 - y * scale)
}

// The stage's places are given in millimeters.
pub fn stage_color(tab: BrowserTab, x: F64, y: F64) -> TestColor {
  (across, down) = pixel(tab, "#stage", 300, x, y)
  tab.color_at(css("#stage"), across, down)
}

pub fn point_at_stage(tab: BrowserTab, x: F64, y: F64) {
  (across, down) = pixel(tab, "#stage", 300, x, y)
  tab.point_at(css("#stage"), across, down)
  wait(50ms)
}

pub fn drag_on_stage(tab: BrowserTab, from: (F64, F64), to: (F64, F64)) {
  point_at_stage(tab, from.0, from.1)
  tab.pointer_down()
  point_at_stage(tab, to.0, to.1)
  tab.pointer_up()
}

// A card's places are given in hundredths of its width, and a shape reaches out to 44.
pub fn card_color(tab: BrowserTab, card: Str, x: F64, y: F64) -> (Int, Int, Int)? {
  (across, down) = pixel(tab, card, 100, x, y)
  color = tab.color_at(css(card), across, down)
  if color.a == 0 { none } else { (color.r, color.g, color.b) }
}

pub fn captions(tab: BrowserTab) -> List<Text> { tab.texts(css("figcaption")) }

pub fn last_try(tab: BrowserTab) -> Text? {
  if not tab.is_visible("Last try") { return none }
  (names, values) = (tab.texts(css(".slice dt")), tab.texts(css(".slice dd")))
  dials = List.filled_by(names.size, i => "{names[i]} {values[i]}")
  "{captions(tab)[1]} at {dials.join(", ")}"
}

pub fn verdict(tab: BrowserTab) -> Text { tab.texts(css("#verdict")).join("") }

pub fn serve(tab: BrowserTab) {
  tab.click("Cut")
  wait(4s)
}

pub fn cut_at(tab: BrowserTab, cut: Cut) {
  aim(tab, cut)
  serve(tab)
}

pub fn open_order(tab: BrowserTab, name: Str) {
  tab.click(css(".order[data-tip='{name}']"))
  wait(2s)
}

pub fn current_order(tab: BrowserTab) -> Text { tab.name_of(css(".order[aria-current]")) }

pub fn open_banquet(tab: BrowserTab) {
  tab.click("Banquet")
  wait(2s)
}

pub fn press(tab: BrowserTab, button: Str) {
  tab.click(button)
  wait(1s)
}

// The course's name, and how the banquet stands.
pub fn standing(tab: BrowserTab) -> Text {
  "{tab.texts(css(".speech h2")).join("")}: {tab.texts(css(".banquet-bar p")).join("")}"
}

// For the courses of Banquet 1.
pub const perfect_cuts: List<Cut> = [
  Cut { tilt: 62, swing: -20, slide: -4 },
  Cut { tilt: 32, swing: -135, slide: 12 },
  Cut { tilt: 55, swing: -45 },
  Cut { tilt: 55, swing: 60 },
  Cut { tilt: 55, swing: 135 },
  Cut { tilt: 64, swing: 70, slide: -8 },
]

// Makes the perfect cut on each of these courses of Banquet 1, and leaves it.
pub fn play_perfectly(tab: BrowserTab, from: Size, to: Size) {
  for position in from..to {
    cut_at(tab, perfect_cuts[position])
    press(tab, if position == 5 { "Finish" } else { "Move on" })
  }
}

// Leaves each of these courses with no hearts.
pub fn leave_uncut(tab: BrowserTab, from: Size, to: Size) {
  for position in from..to {
    press(tab, if position == 5 { "Finish" } else { "Move on" })
    press(tab, "Leave it")
  }
}

pub fn closing(tab: BrowserTab) -> Text {
  tab.texts(css(".closing h2, .closing .tally")).join(": ")
}

// Each course on the closing card, with its hearts.
pub fn courses(tab: BrowserTab) -> List<Text> {
  names = tab.texts(css(".courses .name"))
  List.filled_by(names.size, i => {
    "{names[i]} {tab.count(css(".courses li:nth-child({i + 1}) .earned"))}"
  })
}

pub fn scores(tab: BrowserTab) -> List<Text> {
  tab.texts(css(".scores tbody td")).chunks(2).map(cells => cells.join(": "))
}

// With the trophy's dialog open, this loads a code and gives what the page says.
pub fn submit(tab: BrowserTab, pasted: Str) -> Text {
  tab.type("Load a code", "")
  if not pasted.is_empty() { tab.paste("Load a code", pasted) }
  tab.click("Load")
  tab.texts(css("#loaded")).join("")
}

pub fn load_into(tab: BrowserTab, pasted: Str) -> Text {
  press(tab, "Banquet scores")
  notice = submit(tab, pasted)
  press(tab, "Back to the pudding")
  notice
}
