import ./solid { Edge }
import ./space { spot }

fn edges_of(corners: [Spot]) -> List<Edge> {
  List.filled_by(corners.size, i => Edge { from: corners[i], to: corners[(i + 1) % corners.size] })
}

fn polygon(corners: [Spot]) -> Shape { Shape { loops: [edges_of(corners)] } }

fn regular(sides: Size, radius: F64) -> List<Spot> {
  List.filled_by(sides, i => polar(radius, 360.0 * F64(i) / F64(sides)))
}

const letter_l = [spot(0, 0), spot(20, 0), spot(20, 10), spot(10, 10), spot(10, 40), spot(0, 40)]

test "a shape fits itself wherever it is, however large, and however it's turned" (
  turn: i8,
  size: u8,
) {
  moved = letter_l.map(at => at.rotate(polar(F64(size) + 1, F64(turn))) + spot(30, -7))
  expect best_fit(polygon(moved), polygon(letter_l)) == Fit { likeness: 100, degrees: -Int(turn) }
}

test "a mirror image fits, since it's the face of the other half" {
  mirrored = letter_l.map(at => spot(-at.x, at.y)).reversed()
  expect best_fit(polygon(mirrored), polygon(letter_l)) == Fit { likeness: 100, is_flipped: true }
}

test "a shape that fits in several ways is turned the least" {
  hexagon = regular(6, 10)
  turned = hexagon.map(at => at.rotate(polar(1, 70)))
  expect best_fit(polygon(turned), polygon(hexagon)) == Fit { likeness: 100, degrees: -10 }
}

// A 4 by 1 bar on the diagonal of a 2 by 2 square shares 2.33 of the 5.67 that they cover.
test "a bar is unlike a square" {
  bar = polygon([spot(0, 0), spot(4, 0), spot(4, 1), spot(0, 1)])
  expect best_fit(bar, polygon(regular(4, 1))).likeness == 41
}

// At equal areas the washer runs from 1/3 to 4/3 of the disc's, so they share 2/3 out of 4/3.
test "a hole counts against a fit" {
  washer = Shape { loops: [edges_of(regular(90, 2)), edges_of(regular(90, 1).reversed())] }
  expect best_fit(washer, polygon(regular(90, 5))).likeness == 50
}

expect best_fit(Shape {}, polygon(letter_l)).likeness == 0
