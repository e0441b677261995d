import ./helpers { expect_ring_in_jelly, flavor_at, order_of }
import ./model { flavor_in, is_steady }
import ./shape { Shape, Subject, outline }
import ./solid { Edge }
import ./space { Spot }
import ./verdict { Verdict }

type Number = Int where 0 <= it < 12

test "each request is the shape that the suitor says it is" {
  counts = recipes.map(recipe => {
    request = order_of(recipe).request
    "{recipe.name}: {request.pieces()} {request.holes()} {request.sides() else 0}"
  })

  // These are its pieces, its holes, and its sides if it's a polygon.
  expect counts == [
    "Oval: 1 0 0",
    "Triangle: 1 0 3",
    "Two of us: 2 0 0",
    "Hexagon: 1 0 6",
    "Locket: 1 1 4",
    "Star: 1 0 10",
    "Crescent: 1 0 0",
    "Kite: 1 0 4",
    "Honeycomb: 1 0 6",
    "Square: 1 0 4",
    "Snowflake: 1 0 12",
    "Heart: 1 0 0",
  ]
}

test "the regular polygons have equal sides, to within 2%" {
  for recipe in recipes {
    if recipe.name is not "Triangle" | "Hexagon" | "Honeycomb" | "Square" | "Snowflake" { continue }
    corners = order_of(recipe).request.corners() else []
    lengths =
      List.filled_by(corners.size, i => (corners[i] - corners[(i + 1) % corners.size]).length())
    expect lengths.all(length => length.is_near(lengths[0], lengths[0] * 0.02))
  }
}

expect recipes.map(recipe => order_of(recipe).has_preview()) == [true; 6].list() + [false; 6].list()

test "the chef's cut earns three hearts, and one that's two steps off still passes" {
  for recipe in recipes {
    order = order_of(recipe)
    best = recipe.chefs_cut
    expect order.slice(best).verdict == :accepted(3)
    for step in [i16(-2), 2] {
      for cut in [best.nudged(swing: step), best.nudged(tilt: step), best.nudged(slide: step)] {
        expect order.slice(cut).verdict.hearts() > 0
      }
    }
  }
}

test "each ring is suspended in jelly, clear of the fruit" {
  for recipe in recipes {
    if recipe.ring is not none { expect_ring_in_jelly(recipe) }
  }
}

test "of a cube's four hexagons, the ring spares just one" {
  for recipe in [hexagon_by_eye(), snowflake()] {
    cuts = [0, 1, 2, 3].map(turns => recipe.chefs_cut.nudged(swing: i16(90 * turns)))
    expect cuts.map(cut => recipe.is_safe(cut)) == [true, false, false, false]
  }
}

test "of the pyramid's three squares, the ring spares just one" {
  cuts = [0, 1, 2].map(turns => square().chefs_cut.nudged(swing: i16(120 * turns)))
  expect cuts.map(cut => square().is_safe(cut)) == [true, false, false]
}

// How many times an outline goes around a spot, which is once inside its shape and never outside.
fn windings(edges: [Edge], at: Spot) -> Int {
  edges.sum(edge => {
    side = (edge.to - edge.from).cross(at - edge.from)
    if edge.from.y <= at.y < edge.to.y and side > 0.0 { return 1 }
    if edge.to.y <= at.y < edge.from.y and side < 0.0 { -1 } else { 0 }
  })
}

fn expect_true_section(recipe: Recipe, cut: Cut) {
  slice = order_of(recipe).slice(cut)
  (frame, edges) = (cut.wall().frame(), slice.shape.edges())
  for x in -100..=100 by 8 {
    for y in -100..=100 by 8 {
      at = spot(F64(x) + 0.31, F64(y) + 0.17)
      if not is_steady(recipe.pudding, frame.place(at), 0.06) { continue }
      flavor = flavor_in(recipe.pudding, frame.place(at))
      expect flavor_at(slice.face, at) == flavor
      is_wanted = flavor is some(it) and [Subject.whole_face, :only(it)].has(recipe.subject)
      expect windings(edges, at) == if is_wanted { 1 } else { 0 }
    }
  }
}

test "any face, and its outline, agree with the pudding spot by spot" (number: Number, cut: Cut) {
  expect_true_section(recipes[number], Cut { ..cut, slide: cut.slide * 3 / 4 })
}

test "so do the cuts that run along edges and through corners" {
  for recipe in recipes {
    expect_true_section(recipe, recipe.chefs_cut)
    for swing in [0, 45, 90] {
      for tilt in [0, 45, 90] { expect_true_section(recipe, Cut { swing, tilt }) }
    }
  }
}

// The widest gap between the end of an edge and the start of the next.
fn widest_gap(shape: Shape) -> F64 {
  var widest = 0.0
  for edges in shape.loops {
    for i, edge in edges {
      widest = max(widest, (edge.to - edges[(i + 1) % edges.size].from).length())
    }
  }

  widest
}

test "outlines close up and have no false holes, even at round-numbered cuts" {
  set_time_limit(120s)
  for recipe in recipes {
    can_have_holes = recipe.name is "Two of us" | "Locket" | "Crescent" | "Heart"
    for swing in -180..180 by 15 {
      for tilt in 0..=90 by 15 {
        for slide in [-20, 0, 26] {
          shape = outline(recipe.pudding.face(Cut { swing, tilt, slide }.wall()), recipe.subject)
          expect widest_gap(shape) < 1e-3 and (can_have_holes or shape.holes() == 0)
        }
      }
    }
  }
}

test "a crescent that's nearly the right way up isn't flipped over" {
  fit = order_of(moon()).slice(Cut { swing: -20, tilt: 50, slide: -2 }).fit
  expect not fit.is_flipped and fit.degrees.abs() < 10
}

fn marks_for(recipe: Recipe, cut: Cut) -> (Int, Verdict) {
  slice = order_of(recipe).slice(cut)
  (slice.fit.likeness, slice.verdict)
}

// These are exactly the shapes that were requested.
expect marks_for(star(), Cut { tilt: 50, swing: 110, slide: 5 }) == (100, :accepted(3))
expect marks_for(triangle(), Cut { tilt: 55, swing: 45, slide: -40 }) == (100, :accepted(3))

// These stars are 99.98%, 99.5%, 88.75% and 84.3% alike.
expect marks_for(star(), Cut { tilt: 50, swing: 111 }) is (99 | 100, :accepted(3))
expect marks_for(star(), Cut { tilt: 55, swing: 109, slide: -5 }) is (99 | 100, :accepted(3))
expect marks_for(star(), Cut { tilt: 75, swing: 110 }) is (88 | 89, :accepted(1))
expect marks_for(star(), Cut { tilt: 80, swing: 110 }) is (84 | 85, :unlike)

// The snowflake is 98.2% alike, and the triangle 93.1%.
expect marks_for(snowflake(), Cut { tilt: 55, swing: 137 }) is (98 | 99, :accepted(3))
expect marks_for(triangle(), Cut { tilt: 51, swing: 46, slide: 42 }) is (93 | 94, :accepted(2))
