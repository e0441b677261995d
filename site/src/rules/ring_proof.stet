// The proof that a blade which is said to miss the ring really does.
import ./cut { Blade }
import ./ring { Hoop, Ring }

spec data Vector { x: Int, y: Int, z: Int }

spec fn dot(a: Vector, b: Vector) -> Int { a.x * b.x + a.y * b.y + a.z * b.z }

// The point `(along + within) / scale` away from a hoop's center. The scale can be any number, so
// this is any point whose coordinates are fractions.
spec data Speck { along: Vector, within: Vector, scale: Int }

spec fn axis_of(hoop: Hoop) -> Vector { Vector { x: hoop.axis.x, y: hoop.axis.y, z: hoop.axis.z } }
spec fn normal_of(blade: Blade) -> Vector { Vector { x: blade.x, y: blade.y, z: blade.z } }

spec fn is_no_longer(vector: Vector, length: Int) -> Bool { dot(vector, vector) <= length * length }

// A speck of a hoop is reached by going out to its circle at most, and then by its thickness at
// most.
spec fn is_part_of(speck: Speck, hoop: Hoop) -> Bool {
  speck.scale > 0
    and dot(speck.along, axis_of(hoop)) == 0
    and is_no_longer(speck.along, hoop.radius * speck.scale)
    and is_no_longer(speck.within, hoop.thickness * speck.scale)
}

spec fn is_on_blade(speck: Speck, hoop: Hoop, blade: Blade) -> Bool {
  scaled = Vector {
    x: hoop.center.x * speck.scale + speck.along.x + speck.within.x,
    y: hoop.center.y * speck.scale + speck.along.y + speck.within.y,
    z: hoop.center.z * speck.scale + speck.along.z + speck.within.z,
  }

  dot(normal_of(blade), scaled) == blade.offset * speck.scale
}

// If any speck of the band or of the stone lies on the blade, the ring counts as touched.
pub proof fn no_touch_is_overlooked(ring: Ring, blade: Blade, hoop: Hoop, speck: Speck) {
  require hoop == ring.band or hoop == ring.stone
  require is_part_of(speck, hoop) and is_on_blade(speck, hoop, blade)
  claim ring.is_touched_by(blade)

  circle_is_in_reach(hoop, blade, speck.along, speck.scale)
  thickness_is_in_reach(hoop, blade, speck.within, speck.scale)
  normal = normal_of(blade)

  // The speck is on the blade, so its two steps make up the gap between the blade and the center.
  prove hoop.gap(blade) * speck.scale + dot(normal, speck.along) + dot(normal, speck.within) == 0
  add_reaches(hoop.gap(blade), hoop.circle_reach(blade), hoop.thickness_reach(blade), speck.scale)
}

proof fn thickness_is_in_reach(hoop: Hoop, blade: Blade, within: Vector, scale: Int) {
  require scale > 0 and is_no_longer(within, hoop.thickness * scale)
  claim dot(normal_of(blade), within).abs() <= hoop.thickness_reach(blade) * scale

  normal = normal_of(blade)
  cauchy_schwarz(normal, within)
  take_roots(
    dot(normal, within),
    1,
    dot(normal, normal),
    dot(within, within),
    hoop.thickness,
    hoop.thickness_reach(blade),
    scale,
  )
}

proof fn circle_is_in_reach(hoop: Hoop, blade: Blade, along: Vector, scale: Int) {
  require scale > 0 and is_no_longer(along, hoop.radius * scale)
  require dot(along, axis_of(hoop)) == 0
  claim dot(normal_of(blade), along).abs() <= hoop.circle_reach(blade) * scale

  normal = normal_of(blade)
  axis = axis_of(hoop)
  across = cross(normal, axis)
  flat_cauchy_schwarz(normal, axis, along)
  reach = hoop.circle_reach(blade)
  undo_division(hoop.radius * hoop.radius * dot(across, across), dot(axis, axis), reach * reach)
  take_roots(
    dot(normal, along),
    dot(axis, axis),
    dot(across, across),
    dot(along, along),
    hoop.radius,
    reach,
    scale,
  )
}

spec fn cross(a: Vector, b: Vector) -> Vector {
  Vector { x: a.y * b.z - a.z * b.y, y: a.z * b.x - a.x * b.z, z: a.x * b.y - a.y * b.x }
}

proof fn cauchy_schwarz(a: Vector, b: Vector) {
  claim dot(a, b) * dot(a, b) <= dot(a, a) * dot(b, b)

  prove dot(a, a) * dot(b, b) - dot(a, b) * dot(a, b) == dot(cross(a, b), cross(a, b))
}

// For a vector that's at right angles to the axis, only the normal's part across the axis counts.
proof fn flat_cauchy_schwarz(normal: Vector, axis: Vector, along: Vector) {
  require dot(along, axis) == 0

  spec across = cross(normal, axis)
  spec rise = dot(normal, along)
  claim rise * rise * dot(axis, axis) <= dot(across, across) * dot(along, along)

  volume = dot(across, along)
  lean = dot(along, axis)
  prove dot(across, across) * dot(along, along) - rise * rise * dot(axis, axis)
    == volume * volume + lean * (lean * dot(normal, normal) - 2 * rise * dot(normal, axis))
}

// This turns a bound on the square of a rise into a bound on the rise.
proof fn take_roots(rise: Int, weight: Int, a: Int, b: Int, length: Int, reach: Int, scale: Int) {
  require weight > 0, a >= 0, reach >= 0, scale > 0
  require rise * rise * weight <= a * b
  require b <= (length * scale) * (length * scale)
  require length * length * a <= reach * reach * weight
  claim rise.abs() <= reach * scale

  prove a * b <= length * length * a * (scale * scale)
  prove length * length * a * (scale * scale) <= reach * reach * weight * (scale * scale)
  prove rise * rise <= (reach * scale) * (reach * scale)
}

proof fn undo_division(top: Int, bottom: Int, bound: Int) {
  require top >= 0, bottom > 0, top / bottom < bound
  claim top <= bound * bottom
}

proof fn add_reaches(gap: Int, first: Int, second: Int, scale: Int) {
  require scale > 0, (gap * scale).abs() <= first * scale + second * scale
  claim gap.abs() <= first + second
}
