// A request for the whole face as a polygon, which every surprise and some courses make.
import random { Rng }
import ./cut { Cut }
import ./shape { Shape }
import ./solid { Solid }

// The chef's cut is at most this many millimeters from the middle.
pub const farthest_slide = 45

// In square millimeters. A face that's no larger than this is too mean a slice to ask for.
const meager_area = 2500.0

// Polygons with few sides are much the likeliest, so a search settles the count first.
pub fn choose_sides(edit rng: Rng, most: Int) -> Int { rng.between(3, most) }

// Most proposals have the wrong number of sides, and this is far quicker than tracing an outline.
pub fn crosses_faces(cut: Cut, mold: Solid, count: Int) -> Bool {
  mold.section(cut.wall()).size == count
}

pub fn is_worth_asking(request: Shape, sides: Int) -> Bool {
  request.sides() == sides and request.area() > meager_area
}

pub table name(sides: Int) -> Str {
  3    => "Three corners"
  4    => "Four corners"
  5    => "Five corners"
  6    => "Six corners"
  7    => "Seven corners"
  else => "Eight corners"
}

pub fn hint(sides: Int) -> Text {
  "The blade has to cross exactly {sides} faces of the mold. A long side comes from a long run across one."
}
