import json
import ./cut { Cut }
import ./helpers { served }
import ./menu { recipes }
import ./progress { Progress }

fn make_cut(edit banquets: Banquets, cut: Cut) {
  is_allowed = banquets.charge(served(banquets.ticket(), cut))
  expect is_allowed
}

fn make_perfect_cut(edit banquets: Banquets) {
  make_cut(edit banquets, banquets.ticket().order().recipe.chefs_cut)
}

test "in each of the first 21 banquets, the six chef's cuts score 24" {
  set_time_limit(120s)
  var banquets = Banquets()
  for number in 1..=21 {
    banquets.start(number)
    for _ in 0..6 {
      expect banquets.scores().size == number - 1
      make_perfect_cut(edit banquets)
      banquets.move_on(banquets.ticket())
    }
  }

  expect banquets.scores() == List.filled(21, 24)
}

test "a touch uses two puddings, or the last one, and then nothing more can be done" {
  var banquets = Banquets()
  for _ in 0..2 { banquets.move_on(banquets.ticket()) }
  touch = Cut { tilt: 55, swing: -45, slide: 24 }
  make_perfect_cut(edit banquets)
  for left in [9, 7, 5, 3, 1, 0] {
    make_cut(edit banquets, touch)
    expect banquets.present().puddings == left
  }

  (ended, ticket) = (copy banquets, banquets.ticket())
  answers = [banquets.charge(served(ticket, touch)), banquets.set_angle(ticket)]
  banquets.move_on(ticket)
  expect answers == [false, false] and banquets == ended and banquets.scores() == [3]
}

test "the chef's angle limits later cuts on its own course, and takes no hearts away" {
  var banquets = Banquets()
  make_perfect_cut(edit banquets)
  _ = banquets.set_angle(banquets.ticket())
  make_perfect_cut(edit banquets)
  banquets.move_on(banquets.ticket())
  _ = banquets.set_angle(banquets.ticket())
  make_perfect_cut(edit banquets)
  banquets.move_on(banquets.ticket())
  make_perfect_cut(edit banquets)
  expect banquets.present().hearts == [3, 1, 3, 0, 0, 0] and banquets.present().puddings == 8
}

test "a banquet is only changed by its own course, and changes nothing on the menu" {
  var banquets = Banquets(), progress = Progress()
  perfect = recipes[6].chefs_cut
  for ticket in [Ticket.menu(6), :surprise(1), :course(1, 1), :course(2, 0)] {
    answers = [banquets.charge(served(ticket, perfect)), banquets.set_angle(ticket)]
    banquets.move_on(ticket)
    expect answers == [false, false]
  }

  banquets.start(2)
  progress.credit(served(:course(1, 0), perfect))
  expect banquets == Banquets() and progress == Progress()
}

test "what's saved reads back the same, and a save that breaks the rules isn't read" {
  var banquets = Banquets()
  _ = banquets.set_angle(banquets.ticket())
  make_perfect_cut(edit banquets)
  expect json.decode<Banquets>(json.encode(banquets)) == banquets
  for text in [
    `{"all":[]}`,
    `{"all":[{},{}]}`,
    `{"all":[{"puddings":13}]}`,
    `{"all":[{"hearts":[3]}]}`,
  ] {
    expect json.try_decode<Banquets>(text) is none
  }
}

fn taking_in(here: List<Banquet>, theirs: List<Banquet>) -> List<Banquet> {
  var banquets = Banquets { all: here }
  banquets.take_in(Banquets { all: theirs })
  banquets.all
}

const on_kite = Banquet { course: 1, puddings: 9, hearts: [2, 1, 0, 0, 0, 0], is_angle_set: true }
const finished = Banquet { course: 5, puddings: 4, hearts: [2, 1, 3, 3, 3, 3], has_left: true }

test "another device's banquet is taken if it has gone on from this one" {
  theirs = each(
    Banquet { ..on_kite, puddings: 8 },
    Banquet { ..on_kite, course: 2, is_angle_set: false },
    Banquet { ..on_kite, puddings: 0 },
    finished,
  )

  expect taking_in([on_kite], [theirs]) == [theirs]
  expect taking_in([theirs], [on_kite]) == [theirs]
}

test "another device's banquet isn't taken if it would undo anything here" {
  theirs = each(
    Banquet { ..on_kite, puddings: 10 },
    Banquet { ..on_kite, puddings: 8, course: 0 },
    Banquet { ..on_kite, puddings: 8, is_angle_set: false },
    Banquet { ..finished, hearts: [2, 0, 3, 3, 3, 3] },
    Banquet { ..finished, hearts: [2, 3, 3, 3, 3, 3] },
    Banquet { ..finished, hearts: [3, 1, 3, 3, 3, 3] },
    Banquet { ..finished, puddings: 9 },
  )

  expect taking_in([on_kite], [theirs]) == [on_kite]
}

test "later banquets wait for one that's been played differently here, which keeps its own score" {
  theirs: List<Banquet> = [Banquet { ..finished, hearts: [3, 3, 3, 3, 3, 3] }, finished, on_kite]
  expect taking_in([on_kite], theirs) == [on_kite]
  expect taking_in([finished], theirs) == [finished, finished, on_kite]
  expect taking_in([finished, Banquet {}], theirs) == [finished, finished, on_kite]
}

type Move = miss | touch | win | set_angle | move_on | start
type Turn = List<Move> where it.size <= 4
type Turns = List<Turn> where it.size <= 5

fn play(edit banquets: Banquets, move: Move) {
  ticket = banquets.ticket()
  match move {
    :miss => _ = banquets.charge(served(ticket, Cut { slide: 100 }))
    :touch => _ = banquets.charge(served(ticket, Cut { tilt: 55, swing: -45, slide: 24 }))
    :win => _ = banquets.charge(served(ticket, ticket.order().recipe.chefs_cut))
    :set_angle => _ = banquets.set_angle(ticket)
    :move_on => banquets.move_on(ticket)
    :start => banquets.start(banquets.number() + 1)
  }
}

test "a player who takes turns on two devices loses nothing, and an old copy undoes nothing" (
  turns: Turns,
) {
  set_time_limit(120s)
  var here = Banquets(), there = Banquets()
  for moves in turns {
    for move in moves { play(edit here, move) }
    played = copy here
    here.take_in(there)
    there.take_in(played)
    expect here == played and there == played
  }
}
