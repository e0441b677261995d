import ./menu { recipes }

fn round_of(number: Size) -> Round { Round(:menu(number)) }

test "no order is won by leaving the blade where it starts" {
  for number in 0..recipes.size {
    verdict = round_of(number).order.slice(opening_cut).verdict
    expect verdict.hearts() == 0
  }
}

test "a second try starts from the first one's cut" {
  var round = round_of(6)
  round.aim(Cut { tilt: 30 })
  round.serve()
  round.aim(Cut { tilt: 60 })
  round.try_again()
  expect round.cut == Cut { tilt: 30 } and round.shown() is none
}
