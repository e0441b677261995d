import json { Json }
import random
import test_tabs { BrowserTab, css, role, wait }
import ./helpers {
  aim, cut_at, load_into, open_banquet, open_game, open_order, perfect_cuts, press, reload, serve,
}
import ./rules/banquet { Banquets }
import ./rules/code { Carried }
import ./rules/cut { Cut }
import ./rules/menu { recipes }
import ./rules/progress { Progress }
import ./rules/surprise { surprise }

with test_tabs

// What's in the browser's storage, read without the game's help.
data Save { best: Map<Text, Int> = Map(), surprises: Int = 0 }
Save is Json

fn save_in(tab: BrowserTab) -> Save {
  json.decode<Save>(tab.stored(:local, "pudding") else return Save {})
}

// A player may only aim, or may cut and then leave or reload before the verdict is shown.
type Ending = leave_uncut | watch | leave_early | reload_early

// Which tab, the order, the cut, the hearts that it's worth, and what the player does next. The cut
// that's perfect on the hexagon strikes the ring in the honeycomb, which is the same shape.
const turns: List<(Int, Text, Cut, Int, Ending)> = [
  (0, "Oval", Cut { tilt: 43, slide: 4 }, 3, :leave_uncut),
  (0, "Hexagon", Cut { tilt: 43, slide: 4 }, 0, :watch),
  (1, "Honeycomb", Cut { swing: 45, tilt: 55 }, 0, :leave_early),
  (0, "Hexagon", Cut { swing: 45, tilt: 55, slide: 3 }, 2, :leave_early),
  (1, "Oval", Cut { tilt: 35, slide: 4 }, 2, :reload_early),
  (1, "Hexagon", Cut { swing: 45, tilt: 55 }, 3, :watch),
  (0, "Hexagon", Cut { swing: 45, tilt: 55, slide: 3 }, 2, :reload_early),
  (0, "Honeycomb", Cut { swing: -45, tilt: 55, slide: 3 }, 2, :watch),
  (1, "Honeycomb", Cut { swing: -45, tilt: 55 }, 3, :leave_uncut),
  (0, "Oval", Cut {}, 0, :leave_early),
]

test "after each turn in either of two tabs, what's saved is each order's best cut" {
  set_time_limit(180s)
  tabs = [open_game(), open_game()]
  var best = Map<Text, Int>()
  for (player, name, cut, hearts, ending) in turns {
    tab = tabs[player]
    open_order(tab, name)
    aim(tab, cut)
    if ending != :leave_uncut {
      tab.click("Cut")
      if hearts > (best.get(name) else 0) { best[name] = hearts }
    }

    match ending {
      :watch => wait(2s)
      :reload_early => reload(tab)
      :leave_uncut | :leave_early => open_order(tab, "Triangle")
    }

    expect save_in(tab) == Save { best }
  }

  for tab in tabs {
    for name in ["Oval", "Triangle", "Hexagon", "Honeycomb"] {
      expect tab.is_visible("{name}, {best.get(name) else 0} hearts")
    }
  }
}

test "a surprise is saved only once it's passed, and a tab that's behind doesn't undo later ones" {
  set_time_limit(120s)
  (behind, ahead) = (open_game(), open_game())
  for tab in [behind, ahead] { tab.click("Chef's surprise, 0 served") }
  serve(ahead)
  expect save_in(ahead) == Save {}
  ahead.click("Try again")
  for number in [1, 2] {
    cut_at(ahead, surprise(number).recipe.chefs_cut)
    ahead.click("Next order")
  }

  cut_at(behind, surprise(1).recipe.chefs_cut)
  expect behind.is_visible("Next order") and save_in(behind) == Save { surprises: 2 }
}

test "when storage is full, the verdict still comes, and earlier hearts are kept" {
  tab = open_game(progress: `{"best":{"Hexagon":2}}`)
  tab.set_storage_full(true)
  cut_at(tab, Cut { tilt: 43, slide: 4 })
  expect tab.is_visible("Next order") and tab.is_visible("Hexagon, 2 hearts")
  expect save_in(tab).best.keys() == ["Hexagon"]
}

fn menu_of(tab: BrowserTab) -> Save {
  var best = Map<Text, Int>()
  for recipe in recipes {
    hearts = tab.count(css(".order[data-tip='{recipe.name}'] .earned"))
    if hearts > 0 { best[recipe.name] = hearts }
  }

  Save { best, surprises: tab.texts(css(".order small"))[0].to_int() else panic("it's a count") }
}

fn has_notice(tab: BrowserTab) -> Bool { tab.count(role(:alert), showing: "couldn't be saved") > 0 }

fn win(tab: BrowserTab, name: Str) {
  open_order(tab, name)
  cut_at(tab, match name {
    "Oval" => Cut { tilt: 43, swing: 90, slide: 4 }
    "Triangle" => Cut { tilt: 55, swing: 45, slide: 40 }
    "Hexagon" => Cut { tilt: 55, swing: 45 }
    "Star" => Cut { tilt: 50, swing: 110 }
    else => panic("no cut is listed for it")
  })
}

test "once there's room, a win saves the hearts that couldn't be, and keeps another tab's" {
  set_time_limit(120s)
  first = open_game()
  first.set_storage_full(true)
  win(first, "Oval")
  first.click("Dismiss")
  first.set_storage_full(false)
  second = open_game()
  win(second, "Triangle")
  for name in ["Hexagon", "Star"] { win(first, name) }
  expected = Save { best: Map.of(["Oval", "Triangle", "Hexagon", "Star"], name => ("{name}", 3)) }
  for tab in [first, second] {
    expect menu_of(tab) == expected and not has_notice(tab)
    reload(tab)
    expect menu_of(tab) == expected
  }
}

test "each win that can't be saved says so, and a Load saves them once there's room" {
  set_time_limit(120s)
  first = open_game()
  first.set_storage_full(true)
  press(first, "Chef's surprise, 0 served")
  cut_at(first, Cut { tilt: 41, swing: -56, slide: -20 })
  first.click("Dismiss")
  expect not has_notice(first)
  win(first, "Hexagon")
  expect has_notice(first)
  first.set_storage_full(false)
  win(open_game(), "Triangle")
  expect load_into(first, "pudding1-8388608-0-1-288-2041915695")
    == "Loaded 2 new hearts on the menu."
  expect not has_notice(first)
  reload(first)
  expect menu_of(first)
    == json.decode<Save>(`{"best":{"Triangle":3,"Hexagon":3,"Heart":2},"surprises":1}`)
}

test "a tab with unsaved hearts keeps another's that it hasn't heard of" {
  set_time_limit(120s)
  tab = open_game()
  tab.set_storage_full(true)
  win(tab, "Oval")
  tab.set_storage_full(false)
  tab.store(:local, "pudding", `{"best":{"Oval":1,"Kite":2},"surprises":7}`, is_heard: false)
  win(tab, "Oval")
  expect save_in(tab) == json.decode<Save>(`{"best":{"Oval":3,"Kite":2},"surprises":7}`)
}

test "a win in a banquet saves the menu's unsaved hearts, and adds none" {
  set_time_limit(120s)
  tab = open_game()
  tab.set_storage_full(true)
  win(tab, "Oval")
  tab.set_storage_full(false)
  open_banquet(tab)
  cut_at(tab, perfect_cuts[0])
  expect save_in(tab) == hearts_on(0, 3) and not has_notice(tab)
}

test "hearts that are won again need no room, unless storage has been cleared since" {
  set_time_limit(120s)
  tab = open_game(progress: `{"best":{"Oval":3},"surprises":0}`)
  tab.set_storage_full(true)
  win(tab, "Oval")
  expect not has_notice(tab)
  tab.set_storage_full(false)
  tab.store(:local, "pudding", none, is_heard: false)
  win(tab, "Oval")
  expect save_in(tab) == hearts_on(0, 3)
}

fn better_of(one: Save, other: Save) -> Save {
  var best = one.best
  for name, hearts in other.best { best[name] = max(hearts, best.get(name) else 0) }

  Save { best, surprises: max(one.surprises, other.surprises) }
}

fn hearts_on(position: Int, hearts: Int) -> Save {
  Save { best: Map.of([position], at => (recipes[at].name, hearts)) }
}

table Step     | weight: F64 {
  win_order    | 4.0
  win_surprise | 1.0
  load         | 2.0
  fill_or_free | 3.0
  dismiss      | 3.0
  reload       | 0.5
}

test "whatever two tabs do as storage fills and empties, shown hearts are saved or said not to be" {
  set_time_limit(300s)
  var rng = random.new(each(1..=4))
  tabs = [open_game(is_motion_reduced: true), open_game(is_motion_reduced: true)]
  var saved = Save {}, is_full = false

  // What each tab has earned since it was loaded, and whether a notice has been left undismissed.
  var earned = [Save {}, Save {}], is_told = [false, false]
  for _ in 0..30 {
    (player, position) = (rng.below(2), rng.below(recipes.size))
    tab = tabs[player]
    var gain: Save? = none
    match Step.all[rng.weighted(Step.all.map(step => step.weight)) else panic("none is 0")] {
      :win_order => {
        open_order(tab, recipes[position].name)
        aim(tab, recipes[position].chefs_cut)
        press(tab, "Cut")
        gain = hearts_on(position, 3)
      }
      :win_surprise => {
        number = better_of(saved, earned[player]).surprises + 1
        press(tab, "Chef's surprise, {number - 1} served")
        aim(tab, surprise(number).recipe.chefs_cut)
        press(tab, "Cut")
        gain = Save { surprises: number }
      }
      :load => {
        progress = Progress.of(List.filled_by(12, at => if at == position { 2 } else { 0 }), 0)
        theirs = Carried { progress, banquets: Banquets() }
        expect load_into(tab, theirs.code()).contains("no room") == is_full
        if not is_full { gain = hearts_on(position, 2) }
      }
      :fill_or_free => {
        is_full = not is_full
        for either in tabs { either.set_storage_full(is_full) }
      }
      :dismiss => {
        if has_notice(tab) { press(tab, "Dismiss") }
        is_told[player] = false
      }
      :reload => {
        reload(tab)
        earned[player] = Save {}
      }
    }

    if gain is some(gained) {
      earned[player] = better_of(earned[player], gained)
      is_told[player] = is_full
      if not is_full { saved = better_of(saved, earned[player]) }
    }

    expect save_in(tab) == saved
    for at, either in tabs {
      shown = better_of(saved, earned[at])
      expect menu_of(either) == shown
      expect has_notice(either) == (is_told[at] and shown != saved)
    }
  }
}
