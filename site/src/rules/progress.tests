import json
import ./cut { Cut }
import ./helpers { served }
import ./surprise { surprise }

test "a save from before rounds had tickets is read, and written back the same" {
  text = `{"best":{"Oval":2,"Hexagon":3},"surprises":4}`
  progress = json.decode<Progress>(text)
  expect progress.total() == 5 and progress.next_ticket() == :menu(1)
  expect progress.next_surprise() == :surprise(5) and json.encode(progress) == text
}

test "a perfect preview earns nothing until it's cut" {
  var round = Round(:menu(0)), progress = Progress()
  round.aim(recipes[0].chefs_cut)
  progress.credit(round)
  expect progress == Progress()
  round.serve()
  progress.credit(round)
  expect progress.hearts_for("Oval") == 3 and progress.total() == 3
}

test "once every order is passed, a visit starts at the next surprise" {
  var progress = Progress()
  for position, recipe in recipes {
    expect progress.next_ticket() == :menu(position)
    progress.credit(served(:menu(position), recipe.chefs_cut))
  }

  expect progress.total() == 36 and progress.next_ticket() == :surprise(1)
  progress.credit(served(:surprise(1), Cut { slide: 100 }))
  expect progress.next_ticket() == :surprise(1)
  progress.credit(served(:surprise(1), surprise(1).recipe.chefs_cut))
  expect progress.total() == 36 and progress.next_ticket() == :surprise(2)
}

test "another device's hearts and surprises are taken only where they're better" {
  var progress = json.decode<Progress>(`{"best":{"Oval":2,"Hexagon":3,"Retired":1},"surprises":4}`)
  progress.take_in(Progress.of([3, 0, 0, 1, 0, 0, 0, 0, 0, 0, 0, 2], 2))
  expect json.encode(progress)
    == `{"best":{"Oval":3,"Hexagon":3,"Retired":1,"Heart":2},"surprises":4}`
  progress.take_in(Progress { surprises: 5 })
  expect progress.menu_hearts() == [3, 0, 0, 3, 0, 0, 0, 0, 0, 0, 0, 2] and progress.surprises == 5
}
