fn curved(notches: Int, area: Size = 1000) -> Measures {
  Measures { pieces: 1, holes: 0, notches, sides: none, area }
}

test "a request with several notches takes that many or more" {
  verdicts = [0, 4, 5, 6].map(notches => decide(false, curved(notches), curved(5), 100))
  expect verdicts == [:wrong_notches, :wrong_notches, :accepted(3), :accepted(3)]
}

test "notches are blamed after holes and sides, and before size and likeness" {
  expect decide(false, Measures { ..curved(0), holes: 1 }, curved(1), 50) == :wrong_holes
  expect decide(false, Measures { ..curved(0), sides: 4 }, curved(1), 50) == :wrong_sides
  expect decide(false, curved(0, area: 100), curved(1), 50) == :wrong_notches
  expect decide(false, curved(1, area: 100), curved(0), 50) == :wrong_notches
  expect decide(false, curved(2, area: 100), curved(1), 50) == :too_small
}
