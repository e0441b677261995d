// The counts that a slice is judged by, against the model's.
import ./counts_model { Counts, true_counts }
import ./cut { Cut }
import ./helpers { order_named, order_of }
import ./menu { recipes }
import ./order { Recipe }
import ./pudding { Layer, Pudding }
import ./shape { outline }
import ./solid { area_of, ball, box }
import ./space { Point, Wall, point }
import ./surprise { surprise }
import ./verdict { measure }

test "the model counts a cross, and a slab with two holes, as they're counted by hand" {
  (layers, upright) = ([Layer { flavor: :mint }].list(), Cut { tilt: 90 }.wall())
  cross = Pudding { mold: [box(100, 40, 40), box(40, 100, 40)], layers }
  (counts, area) = true_counts(cross, :whole_face, upright)
  expect counts == Counts { pieces: 1, notches: 4, sides: 12 } and area.is_near(6400, 1e-6)

  hollows = [ball(point(-25, 0, 0), 9), ball(point(25, 0, 0), 9)]
  slab = Pudding { mold: [box(100, 40, 40)], layers, hollows }
  expect true_counts(slab, :whole_face, upright).0 == Counts { pieces: 1, holes: 2, sides: 4 }
}

fn expect_true_counts(recipe: Recipe, cut: Cut) {
  shape = outline(recipe.pudding.face(cut.wall()), recipe.subject)
  found = measure(shape)
  (modeled, area) = true_counts(recipe.pudding, recipe.subject, cut.wall())
  counts = Counts {
    pieces: found.pieces,
    holes: found.holes,
    notches: found.notches,
    sides: found.sides,
  }

  if counts != modeled {
    Log.line("{recipe.name} at {cut.swing}, {cut.tilt}, {cut.slide}")
  }

  expect counts == modeled
  expect shape.area().is_near(area, 0.01) and F64(found.area).is_near(area, 0.51)

  // The dots are at the corners, since joining them up gives the rim again.
  dots = shape.corners() else return
  joined = List.filled_by(dots.size, i => dots[i].cross(dots[(i + 1) % dots.size]) / 2).sum()
  expect joined.is_near(shape.loops.map(edges => area_of(edges)).max() else 0.0, 0.01)
}

test "on every order, any cut has the model's counts and area" (cut: Cut) {
  set_time_limit(120s)
  for recipe in recipes {
    expect_true_counts(recipe, Cut { ..cut, slide: cut.slide * 2 / 3 })
  }
}

type Step = i16 where -12 <= it <= 12

// These are the cuts for which a miscount would win or lose hearts.
test "so does a near miss" (swing: Step, tilt: Step, slide: Step) {
  set_time_limit(120s)
  for recipe in recipes {
    expect_true_counts(recipe, recipe.chefs_cut.nudged(swing: swing, tilt: tilt, slide: slide))
  }
}

test "so do each request, and the cuts that run along faces and edges" {
  set_time_limit(120s)
  for recipe in recipes {
    expect_true_counts(recipe, recipe.chefs_cut)
    for swing in [0, 45, 90] {
      for tilt in [0, 45, 90] {
        for slide in [-56, -52, -50, -40, -32, 0, 36, 38, 52, 56, 58] {
          expect_true_counts(recipe, Cut { swing, tilt, slide })
        }
      }
    }
  }
}

test "so does a surprise's request, and any cut through it" (number: u16, cut: Cut) {
  set_time_limit(180s)
  recipe = surprise(number).recipe
  expect_true_counts(recipe, recipe.chefs_cut)
  for slide in -90..=90 by 15 { expect_true_counts(recipe, Cut { ..cut, slide }) }
}

// The blade slides in from each end, so the last miss and the first hit are both tried.
test "a cut is a miss just when the model finds no pudding on the blade" (aim: Cut) {
  set_time_limit(120s)
  for recipe in recipes {
    order = order_of(recipe)
    for step in [i16(-1), 1] {
      var cut = Cut { ..aim, slide: -100 * step }
      while order.slice(cut).is_miss() { cut = cut.nudged(slide: step) }
      expect meets_pudding(recipe, cut)
      expect cut.slide.abs() == 100 or not meets_pudding(recipe, cut.nudged(slide: -step))
    }
  }
}

fn meets_pudding(recipe: Recipe, cut: Cut) -> Bool {
  true_counts(recipe.pudding, :whole_face, cut.wall()).0.pieces > 0
}

// Each point where three walls meet, whether they're one block's, or two blocks', or a layer's.
fn corners_of(pudding: Pudding) -> List<Point> {
  solids = pudding.mold + pudding.fillings.map(filling => filling.solid)
  blocks = solids.filter_map(solid => if solid is :block(walls) { walls } else { none })
  seams = pudding.layers.map(layer => Wall { normal: point(0, 1, 0), offset: layer.top })
  var corners = List<Point>()
  for i, block in blocks {
    for other in blocks[..i + 1] {
      for corner in meetings(block + other + seams) {
        is_on_both = (block + other).all(wall => wall.height_of(corner) < 1e-7)
        if is_on_both and corners.all(known => (known - corner).length() > 1e-6) {
          corners.push(corner)
        }
      }
    }
  }

  corners
}

fn meetings(walls: [Wall]) -> List<Point> {
  var found = List<Point>()
  for i, a in walls {
    for j, b in walls[..i] {
      for c in walls[..j] {
        (bc, ca, ab) =
          (b.normal.cross(c.normal), c.normal.cross(a.normal), a.normal.cross(b.normal))
        volume = a.normal.dot(bc)
        if volume.abs() > 1e-6 {
          found.push((bc * a.offset + ca * b.offset + ab * c.offset) / volume)
        }
      }
    }
  }

  found
}

// Rounding can only upset a count when the blade all but hits a corner, which a random cut never
// does. So this finds all the cuts that the player can make within 0.0003 mm of one.
fn grazing_cuts(pudding: Pudding) -> Set<Cut> {
  corners = corners_of(pudding)
  var cuts = Set<Cut>()
  for swing in -180..180 {
    for tilt in 0..=90 {
      // Every swing gives the same level blade.
      if tilt == 0 and swing != 0 { continue }
      wall = Cut { swing, tilt, slide: 1 }.wall()
      for corner in corners {
        slide = wall.normal.dot(corner) / wall.offset
        if slide.is_near(slide.round(), 3e-4) and slide.abs() < 100.5 {
          cuts.add(Cut { swing, tilt, slide: slide.round().to_int_clamped(-100, 100) })
        }
      }
    }
  }

  cuts
}

test "every cut that grazes a corner of a block has the model's counts and area" {
  set_time_limit(180s)
  recipe = recipes[each(0..recipes.size)]
  cuts = grazing_cuts(recipe.pudding)
  expect cuts.size > 100 or recipe.name is "Oval" | "Two of us" | "Crescent" | "Heart"
  for cut in cuts { expect_true_counts(recipe, cut) }
}

fn counted(name: Str, cut: Cut) -> (Int, Int) {
  recipe = order_named(name).recipe
  shape = outline(recipe.pudding.face(cut.wall()), recipe.subject)
  (shape.pieces(), shape.holes())
}

// This takes off a speck of starfruit, one of whose three edges is too short to keep.
test "a speck that has lost an edge is neither a piece nor a hole" {
  expect counted("Star", Cut { swing: -140, tilt: 14, slide: 41 }) == (0, 0)
}

// The blade goes exactly through the point where an edge of each tetrahedron crosses the other's.
test "two pieces that only touch at a point are two pieces" {
  expect counted("Snowflake", Cut { swing: 60, tilt: 60, slide: 42 }) == (2, 0)
}
