import ./cut { Cut }
import ./menu { recipes }

// This ring stands on its edge, facing the front. Its band spans -18 to 18 in x and y, and its
// stone's top is at 26.
const standing = Ring(Place { x: 0, y: 0, z: 0 }, Axis { x: 0, y: 0, z: 1 })

fn touches(cut: Cut) -> Bool { standing.is_touched_by(cut.blade()) }

test "a blade that just grazes the band touches it, and one a millimeter further doesn't" {
  expect touches(Cut { slide: -18 }) and not touches(Cut { slide: -19 })
  expect touches(Cut { tilt: 90, slide: 3, swing: 0 })
}

test "the stone is part of the ring" {
  expect touches(Cut { slide: 26 }) and not touches(Cut { slide: 27 })
  expect touches(Cut { tilt: 90, slide: 6 }) and not touches(Cut { tilt: 90, slide: 7 })
}

// The lowest and highest that a hoop gets above a wall, found by walking around it.
fn span(hoop: Hoop, wall: Wall) -> (F64, F64) {
  heights = hoop.frame().circle(F64(hoop.radius), 360).map(place => wall.height_of(place))
  thickness = F64(hoop.thickness)
  ((heights.min() else 0.0) - thickness, (heights.max() else 0.0) + thickness)
}

test "a touch agrees with a walk around the ring" (center: Place, axis: Axis, cut: Cut) {
  hoop = Ring(center, axis).band
  for slide in -100..=100 by 5 {
    slid = Cut { ..cut, slide }
    (low, high) = span(hoop, slid.wall())
    if low <= 0.0 <= high { expect hoop.is_touched_by(slid.blade()) }
    if low > 0.01 or high < -0.01 { expect not hoop.is_touched_by(slid.blade()) }
  }
}

test "an order's ring is struck just when the wall goes through its band or its stone" (cut: Cut) {
  for recipe in recipes {
    ring = recipe.ring else continue
    for slide in -70..=70 by 2 {
      slid = Cut { ..cut, slide }
      spans = [ring.band, ring.stone].map(hoop => span(hoop, slid.wall()))
      if spans.any(((low, high)) => low <= 0.0 <= high) { expect not recipe.is_safe(slid) }
      if spans.all(((low, high)) => low > 0.01 or high < -0.01) { expect recipe.is_safe(slid) }

      // The player is never shown gold in a slice that was let off.
      if recipe.is_safe(slid) { expect ring.marks_on(slid.wall()).is_empty() }
    }
  }
}

test "the stone is within the ring's reach" (axis: Axis) {
  stone = Ring(Place { x: 0, y: 0, z: 0 }, axis).stone
  expect stone.center.point().length() + F64(stone.thickness) <= ring_reach
}

// With no slide, every blade goes exactly through the middle of the standing ring.
test "a ring stays with just one half, which is the one that it's in if it's missed" (aim: Cut) {
  for ring in [standing] + recipes.filter_map(recipe => recipe.ring) {
    for slide in -100..=100 {
      cut = Cut { ..aim, slide }
      is_in_lower = ring.stays_with(cut.wall())
      expect is_in_lower != ring.stays_with(cut.wall().flipped())
      if not ring.is_touched_by(cut.blade()) {
        expect is_in_lower == (span(ring.stone, cut.wall()).1 < 0.0)
      }
    }
  }
}
