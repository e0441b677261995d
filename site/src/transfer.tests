import test_tabs { BrowserTab, css, role, wait }
import ./helpers {
  closing, courses, cut_at, leave_uncut, load_into, open_banquet, open_game, open_order,
  perfect_cuts, play_perfectly, press, reload, scores, standing, submit,
}
import ./rules/banquet { Banquet, Banquets }
import ./rules/code { Carried, read_code }
import ./rules/cut { Cut }
import ./rules/menu { recipes }
import ./rules/progress { Progress }

with test_tabs

fn copy_notice(tab: BrowserTab) -> Text { tab.texts(css("#copied")).join("") }

fn saves(tab: BrowserTab) -> List<Text?> {
  ["pudding", "banquets", "muted"].map(key => tab.stored(:local, key))
}

test "Copy puts the code that's shown on the clipboard, and saves nothing" {
  tab = open_game(progress: `{"best":{"Heart":2},"surprises":1}`)
  before = saves(tab)
  press(tab, "Banquet scores")
  expect copy_notice(tab) == ""
  press(tab, "Copy")
  expect copy_notice(tab) == "Copied." and tab.copied() == tab.value("Your code")
  expect tab.value("Your code").starts_with("pudding1-8388608-1-1-288-") and saves(tab) == before
}

test "the code follows another tab's cut, and is then no longer said to be copied" {
  set_time_limit(120s)
  (watching, playing) = (open_game(), open_game())
  for button in ["Banquet scores", "Copy"] { press(watching, button) }
  open_banquet(playing)
  cut_at(playing, perfect_cuts[0])
  expect read_code(watching.value("Your code")).banquets.present().hearts[0] == 3
  expect copy_notice(watching) == ""
}

test "a code that's looked at while the halves part has paid for the cut" {
  tab = open_game()
  open_banquet(tab)
  for button in ["Cut", "Banquet scores"] { tab.click(button) }
  expect tab.has_text(css(".banquet-bar"), "12 puddings left")
  expect read_code(tab.value("Your code")).banquets.present().puddings == 11
}

fn code_in(tab: BrowserTab) -> Text {
  press(tab, "Banquet scores")
  shown = tab.value("Your code")
  press(tab, "Back to the pudding")
  shown
}

test "a code carries the menu's hearts and the surprises, but not the sound" {
  set_time_limit(180s)
  laptop = open_game()
  cut_at(laptop, Cut { tilt: 43, swing: 90, slide: 4 })
  open_order(laptop, "Heart")
  cut_at(laptop, Cut { tilt: 60, swing: 47, slide: -4 })
  press(laptop, "Chef's surprise, 0 served")
  cut_at(laptop, Cut { tilt: 41, swing: -56, slide: -20 })
  for button in ["Sound", "Banquet scores", "Copy"] { press(laptop, button) }
  copied = laptop.copied() else ""
  expect copied == laptop.value("Your code")
  phone = open_game(browser: "phone")
  expect load_into(phone, copied) == "Loaded 5 new hearts on the menu and 1 new surprise."
  for _ in 0..2 {
    expect phone.is_visible("Oval, 3 hearts") and phone.is_visible("Heart, 2 hearts")
    expect phone.count(css("nav .earned")) == 5
      and phone.attribute("Sound", "aria-pressed") == "true"
    press(phone, "Chef's surprise, 1 served")
    expect phone.texts(css(".speech h2")) == ["Three corners"]
    reload(phone)
  }
}

test "a code includes hearts that couldn't be saved" {
  set_time_limit(120s)
  tab = open_game()
  tab.set_storage_full(true)
  cut_at(tab, Cut { tilt: 8, swing: 90, slide: 24 })
  expect tab.count(role(:alert)) == 0
  press(tab, "Try again")
  cut_at(tab, Cut { tilt: 43, swing: 90, slide: 4 })
  expect tab.count(role(:alert)) == 1
  code = code_in(tab)
  expect code == "pudding1-3-0-1-288-1925008546"
  phone = open_game(browser: "phone")
  expect load_into(phone, code) == "Loaded 3 new hearts on the menu."
  expect phone.is_visible("Oval, 3 hearts")
}

// The next test shows that this is the code for Banquet 2's Sweetheart.
const on_sweetheart = "pudding1-0-0-2-1277805-1156-2125773034"

test "a banquet goes to another device and back, and every tab follows" {
  set_time_limit(240s)
  laptop = open_game()
  open_banquet(laptop)
  play_perfectly(laptop, 0, 6)
  press(laptop, "Start Banquet 2")
  cut_at(laptop, Cut { tilt: 80, swing: 49, slide: 9 })
  press(laptop, "Move on")
  cut_at(laptop, Cut { tilt: 8, swing: 90, slide: 24 })
  expect code_in(laptop) == on_sweetheart

  phone = open_game(browser: "phone")
  press(phone, "Banquet scores")
  expect submit(phone, on_sweetheart) == "Loaded 1 finished banquet and Banquet 2 at course 2."
  expect scores(phone) == ["Banquet 1: Best 24"] and phone.value("Your code") == on_sweetheart
  press(phone, "Back to the pudding")
  open_banquet(phone)
  expect phone.texts(css("h1")) == ["Banquet 2 · Course 2 of 6"]
  expect standing(phone) == "Sweetheart: 9 puddings left · 3 hearts"
  expect phone.count(css("nav .earned")) == 0

  cut_at(phone, Cut { tilt: 54, swing: -174, slide: 13 })
  press(phone, "Move on")
  second = open_game()
  open_banquet(second)
  expect load_into(laptop, code_in(phone)) == "Loaded Banquet 2 at course 3."
  for tab in [laptop, second] {
    expect tab.texts(css("h1")) == ["Banquet 2 · Course 3 of 6"]
    expect standing(tab) == "Three corners: 8 puddings left · 6 hearts"
  }

  expect load_into(laptop, code_in(phone)) == "There was nothing new in that code."
}

test "a banquet that has just ended leads to its closing card on the other device" {
  set_time_limit(180s)
  laptop = open_game()
  open_banquet(laptop)
  leave_uncut(laptop, 0, 1)
  play_perfectly(laptop, 1, 6)
  press(laptop, "Close")
  phone = open_game(browser: "phone")
  expect load_into(phone, code_in(laptop)) == "Loaded 1 finished banquet."
  open_banquet(phone)
  expect closing(phone).starts_with("Banquet 1 scored 15:") and courses(phone)[0] == "Crescent 0"
  expect phone.is_visible("Start Banquet 2")
}

// The rules' tests try every change of one character.
test "a code that's refused stays in the box and changes nothing, and a wrapped one loads" {
  set_time_limit(120s)
  tab = open_game()
  press(tab, "Banquet scores")
  fresh = tab.value("Your code")
  expect submit(tab, "") == "There's no code in the box, so paste one first."
  for pasted in [
    "pudding", "c".repeat(100_000), on_sweetheart[..on_sweetheart.size - 1],
    on_sweetheart.replace("-2-", "-3-"), on_sweetheart.replace("p", "b"), "<b>🍮</b>",
  ] {
    expect submit(tab, pasted)
      == "That code can't be loaded, since it's cut short or has a wrong character."
    expect tab.value("Load a code") == pasted and tab.value("Your code") == fresh
    expect saves(tab) == [none, none, none]
  }

  wrapped = on_sweetheart.bytes.chunks(10).map(line => line.utf8_lossy()).join("\n")
  expect submit(tab, " {wrapped} ").starts_with("Loaded")
    and tab.value("Your code") == on_sweetheart
}

test "a code that there's no room for changes nothing, and can be loaded once there is" {
  tab = open_game()
  press(tab, "Banquet scores")
  fresh = tab.value("Your code")
  tab.set_storage_full(true)
  expect submit(tab, on_sweetheart)
    == "Nothing was loaded, since this browser has no room to save it."
  expect tab.value("Your code") == fresh and saves(tab) == [none, none, none]
  tab.set_storage_full(false)
  expect submit(tab, on_sweetheart).starts_with("Loaded") and tab.stored(:local, "room") is none
}

test "the room that's tried for the menu's progress is enough for the most there can be" {
  expect json.encode(Progress.of(List.filled(12, 3), u32.max_value())).size < room_for_progress
}

test "an old code gives back no pudding, lifts no limit and takes no heart away" {
  set_time_limit(180s)
  tab = open_game()
  open_banquet(tab)
  var codes: List<Text> = [code_in(tab)]
  cut_at(tab, Cut { tilt: 8, swing: 90, slide: 24 })
  press(tab, "Try again")
  codes.push(code_in(tab))
  for button in ["Hint", "Set the angle", "Take the help"] { press(tab, button) }
  open_order(tab, "Oval")
  cut_at(tab, Cut { tilt: 43, swing: 90, slide: 4 })
  before = saves(tab)
  for earlier in codes {
    expect load_into(tab, earlier) == "There was nothing new in that code."
  }

  expect saves(tab) == before

  // The limit travels too.
  phone = open_game(browser: "phone")
  _ = load_into(phone, code_in(tab))
  open_banquet(phone)
  cut_at(phone, perfect_cuts[0])
  expect standing(phone) == "Crescent: 10 puddings left · 1 heart"
}

test "a banquet that's been played differently is kept, and later ones come once it's finished" {
  set_time_limit(120s)
  tab = open_game(banquets: `{"all":[{"course":5,"puddings":2,"hearts":[1,1,1,1,1,1]}]}`)
  expect load_into(tab, on_sweetheart).starts_with("Nothing was loaded. Banquet 1 was played")
  open_banquet(tab)
  expect standing(tab) == "Heart: 2 puddings left · 6 hearts"
  for button in ["Finish", "Close", "Banquet scores"] { press(tab, button) }
  expect submit(tab, on_sweetheart).starts_with("Loaded Banquet 2 at course 2.")
  expect scores(tab) == ["Banquet 1: Best 8"]
}

test "a tab that's behind doesn't undo what another has just saved" {
  tab = open_game()
  press(tab, "Banquet scores")
  tab.store(:local, "pudding", `{"best":{"Oval":2},"surprises":7}`, is_heard: false)
  tab.store(:local, "banquets", `{"all":[{"puddings":0}]}`, is_heard: false)
  expect submit(tab, on_sweetheart).starts_with("Loaded Banquet 2 at course 2.")
  expect scores(tab) == ["Banquet 1: Best 0"]
  reload(tab)
  expect tab.is_visible("Oval, 2 hearts") and tab.is_visible("Chef's surprise, 7 served")
}

test "a code that's loaded while another tab's halves part leaves that cut paid for" {
  set_time_limit(120s)
  (loading, cutting) = (open_game(), open_game())
  fresh = code_in(loading)
  press(loading, "Banquet scores")
  open_banquet(cutting)
  cutting.click("Cut")
  expect submit(loading, fresh) == "There was nothing new in that code."
  wait(4s)
  expect standing(cutting) == "Crescent: 11 puddings left · 0 hearts"
}

test "a tab whose banquet has stopped loads nothing" {
  tab = open_game()
  open_banquet(tab)
  tab.set_storage_full(true)
  press(tab, "Cut")
  tab.set_storage_full(false)
  expect load_into(tab, on_sweetheart).starts_with("Nothing was loaded, since this tab can't save.")
  expect saves(tab) == [none, none, none]
}

fn open_veteran() -> BrowserTab {
  played = List.filled_by(50, i => {
    hearts = List.filled_by(6, at => "{(i + at * (i / 4)) % 4}").join(",")
    `{"course":5,"has_left":true,"puddings":` + "{i % 7}," + `"hearts":[` + hearts + "]}"
  })

  best = recipes.map(recipe => `"` + recipe.name + `":3`).join(",")
  open_game(
    progress: `{"surprises":300,"best":{` + best + "}}",
    banquets: `{"all":[` + played.join(",") + "]}",
  )
}

test "fifty banquets fit in a code, and its dialog fits on a phone" {
  set_time_limit(120s)
  (laptop, phone) = (open_veteran(), open_game(browser: "phone", screen: :narrow_window))
  long = code_in(laptop)
  expect long.size < 1000
  press(phone, "Banquet scores")
  expect submit(phone, long)
    == "Loaded 36 new hearts on the menu, 300 new surprises and 50 finished banquets."
  press(phone, "Copy")
  kept = [phone, laptop].map(tab => json.decode<Banquets>(tab.stored(:local, "banquets") else ""))
  expect phone.copied() == long and kept[0] == kept[1]
  expect not phone.overflows_horizontally(css("html, dialog, textarea"))
  for button in ["Copy", "Load", "Back to the pudding"] {
    box = phone.bounding_box(button)
    expect box.x >= 0.0 and box.x + box.width <= 390.0 and box.y + box.height <= 800.0
  }

  press(laptop, "Banquet scores")
  expect scores(phone) == scores(laptop) and scores(phone)[0] == "Banquet 50: 6"
  expect phone.count(css("nav .earned")) == 36
    and phone.count(css("[aria-label*='300 served']")) == 1
}

fn made_up(banquets: Size, surprises: u32) -> Text {
  all = Banquets.of(List.filled(banquets, Banquet { puddings: 0 })) else panic("they're all over")
  Carried { progress: Progress.of(List.filled(12, 3), surprises), banquets: all }.code()
}

test "a huge code that's been made up is loaded or refused, and the game goes on" {
  set_time_limit(120s)
  tab = open_game()
  expect load_into(tab, made_up(200_000, 1)).ends_with("this browser has no room to save it.")
  expect saves(tab) == [none, none, none]
  expect load_into(tab, made_up(40_000, u32.max_value())).ends_with("40,000 finished banquets.")
  reload(tab)
  expect tab.is_visible("Chef's surprise, 4294967295 served") and tab.is_enabled("Tilt")
  for button in ["Banquet", "Start Banquet 40001"] { press(tab, button) }
  cut_at(tab, Cut { slide: 100 })
  expect standing(tab).ends_with("11 puddings left · 0 hearts")
}

test "keys that are typed in the box don't play the game" {
  tab = open_game()
  press(tab, "Banquet scores")
  tab.type("Load a code", "c?")
  tab.press("escape")
  expect tab.count(css("dialog")) == 0 and tab.is_enabled("Tilt")
}
