// The counts that a slice is judged by, against the model's.
import ./counts_model { Counts, true_counts }
import ./cut { Cut }
import ./menu { recipes }
import ./order { Recipe }
import ./pudding { Layer, Pudding }
import ./shape { outline }
import ./solid { area_of, ball, box }
import ./space { point }
import ./surprise { surprise }
import ./verdict { measure }

test "the model counts a cross, and a slab with two holes, as they're counted by hand" {
  (layers, upright) = ([Layer { flavor: :mint }].list(), Cut { tilt: 90 }.wall())
  cross = Pudding { mold: [box(100, 40, 40), box(40, 100, 40)], layers }
  (counts, area) = true_counts(cross, :whole_face, upright)
  expect counts == Counts { pieces: 1, notches: 4, sides: 12 } and area.is_near(6400, 1e-6)

  hollows = [ball(point(-25, 0, 0), 9), ball(point(25, 0, 0), 9)]
  slab = Pudding { mold: [box(100, 40, 40)], layers, hollows }
  expect true_counts(slab, :whole_face, upright).0 == Counts { pieces: 1, holes: 2, sides: 4 }
}

fn expect_true_counts(recipe: Recipe, cut: Cut) {
  shape = outline(recipe.pudding.face(cut.wall()), recipe.subject)
  found = measure(shape)
  (modeled, area) = true_counts(recipe.pudding, recipe.subject, cut.wall())
  counts = Counts {
    pieces: found.pieces,
    holes: found.holes,
    notches: found.notches,
    sides: found.sides,
  }

  if counts != modeled {
    Log.line("{recipe.name} at {cut.swing}, {cut.tilt}, {cut.slide}")
  }

  expect counts == modeled
  expect shape.area().is_near(area, 0.01) and F64(found.area).is_near(area, 0.51)

  // The dots are at the corners, since joining them up gives the rim again.
  dots = shape.corners() else return
  joined = List.filled_by(dots.size, i => dots[i].cross(dots[(i + 1) % dots.size]) / 2).sum()
  expect joined.is_near(shape.loops.map(edges => area_of(edges)).max() else 0.0, 0.01)
}

test "on every order, any cut has the model's counts and area" (cut: Cut) {
  set_time_limit(120s)
  for recipe in recipes {
    expect_true_counts(recipe, Cut { ..cut, slide: cut.slide * 2 / 3 })
  }
}

type Step = i16 where -12 <= it <= 12

// These are the cuts for which a miscount would win or lose hearts.
test "so does a near miss" (swing: Step, tilt: Step, slide: Step) {
  set_time_limit(120s)
  for recipe in recipes {
    expect_true_counts(recipe, recipe.chefs_cut.nudged(swing: swing, tilt: tilt, slide: slide))
  }
}

test "so do each request, and the cuts that run along faces and edges" {
  set_time_limit(120s)
  for recipe in recipes {
    expect_true_counts(recipe, recipe.chefs_cut)
    for swing in [0, 45, 90] {
      for tilt in [0, 45, 90] {
        for slide in [-56, -52, -50, -40, -32, 0, 36, 38, 52, 56, 58] {
          expect_true_counts(recipe, Cut { swing, tilt, slide })
        }
      }
    }
  }
}

test "so does a surprise's request, and any cut through it" (number: u16, cut: Cut) {
  set_time_limit(180s)
  recipe = surprise(number).recipe
  expect_true_counts(recipe, recipe.chefs_cut)
  for slide in -90..=90 by 15 { expect_true_counts(recipe, Cut { ..cut, slide }) }
}
