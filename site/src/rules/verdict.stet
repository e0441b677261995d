// What the suitor makes of a slice, given its counts and measures.
import ./likeness { Percent }
import ./shape { Shape }

// The likeness that's needed for one, two and three hearts.
pub const pass_marks = [88, 93, 97]

pub type Hearts = Int where 0 <= it <= 3

// `sides` is none for anything but a polygon. The area is in square millimeters.
pub data Measures { pieces: Int, holes: Int, notches: Int, sides: Int?, area: Size }

pub fn measure(shape: Shape) -> Measures {
  claim result.sides == shape.sides() and result.notches == shape.notches()
  claim result.pieces == shape.pieces() and result.holes == shape.holes()

  area = shape.area().round().to_int_clamped(0, 1_000_000)
  Measures {
    pieces: shape.pieces(),
    holes: shape.holes(),
    notches: shape.notches(),
    sides: shape.sides(),
    area,
  }
}

pub type Verdict =
  | struck_ring
  | nothing_there
  | wrong_pieces
  | wrong_holes
  | wrong_sides
  | wrong_notches
  | too_small
  | unlike
  | accepted(Hearts)

pub fn Verdict.hearts(self) -> Hearts {
  if self is :accepted(hearts) { hearts } else { 0 }
}

pub fn decide(touches_ring: Bool, found: Measures, wanted: Measures, likeness: Percent) -> Verdict {
  spec is_right = found.pieces == wanted.pieces
    and found.pieces != 0
    and found.holes == wanted.holes
    and found.sides == wanted.sides
    and (if wanted.notches == 0 { found.notches == 0 } else { found.notches >= wanted.notches })
    and 2 * found.area >= wanted.area
    and likeness >= 88
  claim (result == :struck_ring) == touches_ring
  claim (result is :accepted(_)) == (is_right and not touches_ring)
  spec worth = if likeness >= 97 { 3 } else if likeness >= 93 { 2 } else { 1 }
  claim if result is :accepted(hearts) { hearts == worth }

  // These are the hearts that a round shows and saves.
  claim result.hearts() == if is_right and not touches_ring { worth } else { 0 }

  if touches_ring { return :struck_ring }
  if found.pieces == 0 { return :nothing_there }
  if found.pieces != wanted.pieces { return :wrong_pieces }
  if found.holes != wanted.holes { return :wrong_holes }
  if found.sides != wanted.sides { return :wrong_sides }
  if found.notches < wanted.notches { return :wrong_notches }
  if wanted.notches == 0 and found.notches > 0 { return :wrong_notches }
  if 2 * found.area < wanted.area { return :too_small }
  hearts = pass_marks.count(mark => likeness >= mark)
  if hearts == 0 { :unlike } else { :accepted(hearts) }
}
