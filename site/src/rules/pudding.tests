import ./cut { Cut }
import ./helpers { flavor_at }
import ./model { flavor_in, is_steady }
import ./solid { ball, box, cone }
import ./space { spot }

const trifle = Pudding {
  mold: [box(100, 100, 100)],
  layers: [Layer { flavor: :chocolate, top: -20 }, Layer { flavor: :vanilla }],
  fillings: [Filling { solid: ball(point(25, 20, 0), 15), flavor: :cherry }],
  hollows: [cone(point(-20, -60, 0), 5, point(-20, 60, 0), 20)],
}

test "an upright cut shows the layers, the fruit and the hole" {
  face = trifle.face(Cut { tilt: 90 }.wall())
  expect flavor_at(face, spot(25, -21)) == Flavor.chocolate
  expect flavor_at(face, spot(25, -19)) == Flavor.vanilla
  expect flavor_at(face, spot(25, 20)) == Flavor.cherry
  expect flavor_at(face, spot(-20, 0)) is none
  expect flavor_at(face, spot(51, 0)) is none
}

test "a cut between two layers shows the lower one" {
  expect flavor_at(trifle.face(Cut { slide: -20 }.wall()), spot(30, 30)) == Flavor.chocolate
}

test "a blade that skims the top exposes nothing" {
  expect trifle.face(Cut { slide: 50 }.wall()).patches.is_empty()
  expect not trifle.face(Cut { slide: 49 }.wall()).patches.is_empty()
}

test "every spot of a face has the flavor that the pudding has there" (cut: Cut) {
  face = trifle.face(cut.wall())
  frame = cut.wall().frame()
  for x in -90..=90 by 9 {
    for y in -90..=90 by 9 {
      at = spot(F64(x), F64(y))
      if is_steady(trifle, frame.place(at), 0.05) {
        expect flavor_at(face, at) == flavor_in(trifle, frame.place(at))
      }
    }
  }
}
