expect Cut { slide: 7 }.blade() == Blade { x: 0, y: 10_000, z: 0, offset: 70_000 }
expect Cut { swing: 90, tilt: 30 }.blade() == Blade { x: 5000, y: 8660, z: 0, offset: 0 }
expect Cut { swing: 180, tilt: 90 }.blade() == Blade { x: 0, y: 0, z: -10_000, offset: 0 }

expect Cut { swing: 180 }.nudged(swing: 1) == Cut { swing: -179 }
expect Cut { tilt: 89, slide: -99 }.nudged(tilt: 5, slide: -5) == Cut { tilt: 90, slide: -100 }

test "the wall that's cut along is the blade that's tested against the ring" (cut: Cut) {
  blade = cut.blade()
  for corner in cut.wall().frame().circle(100.0, 3) {
    level = F64(blade.x) * corner.x + F64(blade.y) * corner.y + F64(blade.z) * corner.z
    expect level.is_near(F64(blade.offset), 1e-6)
  }
}

// The proof takes a blade's length from its type, which is only checked as the blade is made.
test "every swing and tilt makes a blade, which slides by the millimeter" {
  for swing in -180..=180 {
    for tilt in 0..=90 {
      wall = Cut { swing, tilt, slide: 100 }.wall()
      expect wall.offset.is_near(100, 0.01)
      expect wall.normal.y.acos().to_degrees().is_near(F64(tilt), 0.01)
    }
  }
}
