import json { Json }
import test_tabs { BrowserTab, open_blank_tab, wait }
import ./helpers { aim, open_game, open_order, serve }
import ./rules/cut { Cut }
import ./rules/surprise { surprise }

with test_tabs

// What's in the browser's storage, read without the game's help.
data Save { best: Map<Text, Int> = Map(), surprises: Int = 0 }
Save is Json

fn save_in(tab: BrowserTab) -> Save {
  json.decode<Save>(tab.stored(:local, "pudding") else return Save {})
}

// A player may only aim, or may cut and then leave or reload before the verdict is shown.
type Ending = leave_uncut | watch | leave_early | reload_early

// Which tab, the order, the cut, the hearts that it's worth, and what the player does next. The cut
// that's perfect on the hexagon strikes the ring in the honeycomb, which is the same shape.
const turns: List<(Int, Text, Cut, Int, Ending)> = [
  (0, "Oval", Cut { tilt: 43, slide: 4 }, 3, :leave_uncut),
  (0, "Hexagon", Cut { tilt: 43, slide: 4 }, 0, :watch),
  (1, "Honeycomb", Cut { swing: 45, tilt: 55 }, 0, :leave_early),
  (0, "Hexagon", Cut { swing: 45, tilt: 55, slide: 3 }, 2, :leave_early),
  (1, "Oval", Cut { tilt: 35, slide: 4 }, 2, :reload_early),
  (1, "Hexagon", Cut { swing: 45, tilt: 55 }, 3, :watch),
  (0, "Hexagon", Cut { swing: 45, tilt: 55, slide: 3 }, 2, :reload_early),
  (0, "Honeycomb", Cut { swing: -45, tilt: 55, slide: 3 }, 2, :watch),
  (1, "Honeycomb", Cut { swing: -45, tilt: 55 }, 3, :leave_uncut),
  (0, "Oval", Cut {}, 0, :leave_early),
]

test "after each turn in either of two tabs, what's saved is each order's best cut" {
  set_time_limit(180s)
  tabs = [open_game(), open_game()]
  var best = Map<Text, Int>()
  for (player, name, cut, hearts, ending) in turns {
    tab = tabs[player]
    open_order(tab, name)
    aim(tab, cut)
    if ending != :leave_uncut {
      tab.click("Cut")
      if hearts > (best.get(name) else 0) { best[name] = hearts }
    }

    match ending {
      :watch => wait(2s)
      :reload_early => {
        tab.reload()
        tab.set_frame_rate(4)
      }
      :leave_uncut | :leave_early => open_order(tab, "Triangle")
    }

    expect save_in(tab) == Save { best }
  }

  for tab in tabs {
    for name in ["Oval", "Triangle", "Hexagon", "Honeycomb"] {
      expect tab.is_visible("{name}, {best.get(name) else 0} hearts")
    }
  }
}

test "a surprise is saved only once it's passed, and a tab that's behind doesn't undo later ones" {
  set_time_limit(120s)
  (behind, ahead) = (open_game(), open_game())
  for tab in [behind, ahead] { tab.click("Chef's surprise, 0 served") }
  serve(ahead)
  expect save_in(ahead) == Save {}
  ahead.click("Try again")
  for number in [1, 2] {
    aim(ahead, surprise(number).recipe.chefs_cut)
    serve(ahead)
    ahead.click("Next order")
  }

  aim(behind, surprise(1).recipe.chefs_cut)
  serve(behind)
  expect behind.is_visible("Next order") and save_in(behind) == Save { surprises: 2 }
}

test "when storage is full, the verdict still comes, and earlier hearts are kept" {
  tab = open_blank_tab()
  tab.store(:local, "pudding", `{"best":{"Hexagon":2}}`)
  tab.visit("/")
  tab.set_frame_rate(4)
  tab.set_storage_full(true)
  aim(tab, Cut { tilt: 43, slide: 4 })
  serve(tab)
  expect tab.is_visible("Next order") and tab.is_visible("Hexagon, 2 hearts")
  expect save_in(tab).best.keys() == ["Hexagon"]
}
