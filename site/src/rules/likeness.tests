import ./cut { Cut }
import ./helpers { order_named, order_of }
import ./likeness_model { true_likeness }
import ./menu { recipes }
import ./order { Order }
import ./solid { Edge }
import ./space { polar, spot }
import ./surprise { surprise }

fn edges_of(corners: [Spot]) -> List<Edge> {
  List.filled_by(corners.size, i => Edge { from: corners[i], to: corners[(i + 1) % corners.size] })
}

fn polygon(corners: [Spot]) -> Shape { Shape { loops: [edges_of(corners)] } }

fn regular(sides: Size, radius: F64) -> List<Spot> {
  List.filled_by(sides, i => polar(radius, 360.0 * F64(i) / F64(sides)))
}

const letter_l = [spot(0, 0), spot(20, 0), spot(20, 10), spot(10, 10), spot(10, 40), spot(0, 40)]

test "a shape fits itself wherever it is, however large, and however it's turned" (
  turn: i8,
  size: u8,
) {
  moved = letter_l.map(at => at.rotate(polar(F64(size) + 1, F64(turn))) + spot(30, -7))
  expect best_fit(polygon(moved), polygon(letter_l)) == Fit { likeness: 100, degrees: -Int(turn) }
}

test "a mirror image fits, since it's the face of the other half" {
  mirrored = letter_l.map(at => spot(-at.x, at.y)).reversed()
  expect best_fit(polygon(mirrored), polygon(letter_l)) == Fit { likeness: 100, is_flipped: true }
}

test "a shape that fits in several ways is turned the least" {
  hexagon = regular(6, 10)
  turned = hexagon.map(at => at.rotate(polar(1, 70)))
  expect best_fit(polygon(turned), polygon(hexagon)) == Fit { likeness: 100, degrees: -10 }
}

// A 4 by 1 bar on the diagonal of a 2 by 2 square shares 2.33 of the 5.67 that they cover.
test "a bar is unlike a square" {
  bar = polygon([spot(0, 0), spot(4, 0), spot(4, 1), spot(0, 1)])
  expect best_fit(bar, polygon(regular(4, 1))).likeness == 41
}

// At equal areas the washer runs from 1/3 to 4/3 of the disc's, so they share 2/3 out of 4/3.
test "a hole counts against a fit" {
  washer = Shape { loops: [edges_of(regular(90, 2)), edges_of(regular(90, 1).reversed())] }
  expect best_fit(washer, polygon(regular(90, 5))).likeness == 50
}

type HoleSize = Int where 1 <= it <= 300

// Its hole has this many hundredths of the washer's own area.
fn washer_with(hole: HoleSize) -> Shape {
  (inner, outer) = (F64(hole).sqrt(), F64(hole + 100).sqrt())
  Shape { loops: [edges_of(regular(120, outer)), edges_of(regular(120, inner).reversed())] }
}

// A rim that's round about the center is the hardest to measure along circles.
test "two washers share all but the difference between their holes" (a: HoleSize, b: HoleSize) {
  shared = F64(max(100 - (a - b).abs(), 0))
  shown = best_fit(washer_with(a), washer_with(b)).likeness
  expect F64(shown).is_near(100 * shared / (200 - shared), 0.75)
}

expect best_fit(Shape {}, polygon(letter_l)).likeness == 0

// A speck can lose all its edges but one to rounding.
test "an outline with no area is like nothing" {
  stub = Shape { loops: [[Edge { from: spot(50, 0), to: spot(50, 2e-5) }]] }
  expect best_fit(stub, polygon(letter_l)).likeness == 0
}

test "the model agrees with likenesses that were worked out elsewhere" {
  for (name, cut, known) in [
    ("Star", Cut { tilt: 50, swing: 111 }, 99.98),
    ("Star", Cut { tilt: 55, swing: 109, slide: -5 }, 99.5),
    ("Star", Cut { tilt: 75, swing: 110 }, 88.75),
    ("Star", Cut { tilt: 80, swing: 110 }, 84.3),
    ("Snowflake", Cut { tilt: 55, swing: 137 }, 98.2),
    ("Triangle", Cut { tilt: 51, swing: 46, slide: 42 }, 93.1),
  ] {
    order = order_named(name)
    expect true_likeness(order.slice(cut).shape, order.request, 0.01).is_near(known, 0.05)
  }
}

// The number has to be less than a point out, even if the model has used all of its slack.
fn expect_true_likeness(order: Order, cut: Cut) {
  slice = order.slice(cut)
  slack = 0.2
  modeled = true_likeness(slice.shape, order.request, slack)
  expect (F64(slice.fit.likeness) - modeled).abs() < 1 - slack
}

type Step = i16 where -20 <= it <= 20

// Few cuts at random are much like a request, so these start from the chef's.
data Miss { swing: Step, tilt: Step, slide: Step }

fn Miss.cut_for(self, order: Order) -> Cut {
  order.recipe.chefs_cut.nudged(swing: @swing, tilt: @tilt, slide: @slide)
}

test "on every order, a near miss is within a point of its true likeness" (miss: Miss) {
  set_time_limit(120s)
  for recipe in recipes {
    order = order_of(recipe)
    expect_true_likeness(order, miss.cut_for(order))
  }
}

test "on every order, any cut is within a point of its true likeness" (cut: Cut) {
  set_time_limit(120s)
  for recipe in recipes {
    expect_true_likeness(order_of(recipe), Cut { ..cut, slide: cut.slide / 2 })
  }
}

test "a locket whose window is nearly round is within a point of its true likeness" {
  set_time_limit(120s)
  order = order_named("Locket")
  for swing in -45..=-39 {
    for tilt in 40..=46 { expect_true_likeness(order, Cut { swing, tilt }) }
  }
}

// One way for a shape to lie. It's anything from a ten-thousandth of its size to ten times that
// size, and its turn is in thousandths of a degree.
data Pose { turn: Turn, is_mirrored: Bool, size: Magnitude, x: i8, y: i8 }
type Turn = Int where 0 <= it < 360_000
type Magnitude = Int where -40 <= it <= 10

fn Pose.place(self, shape: Shape) -> Shape {
  turn = polar(F64(10).pow(F64(@size) / 10), F64(@turn) / 1000)
  loops = shape.loops.map(edges => {
    corners = edges.map(edge => edge.from.rotate(turn) + spot(F64(@x), F64(@y)))
    edges_of(if @is_mirrored { corners.map(at => spot(-at.x, at.y)).reversed() } else { corners })
  })

  Shape { loops }
}

test "each request is 100% like itself, whatever its size and whichever way it lies" (pose: Pose) {
  for recipe in recipes {
    request = order_of(recipe).request
    expect best_fit(pose.place(request), request).likeness == 100
  }
}

test "a surprise's likeness is as true as the menu's" (number: u16, miss: Miss, pose: Pose) {
  set_time_limit(180s)
  order = surprise(number)
  expect_true_likeness(order, miss.cut_for(order))
  expect best_fit(pose.place(order.request), order.request).likeness == 100
}
