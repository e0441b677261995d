// The proof that the wall which is cut along is the blade which is tested against the ring.
import ./cut { Blade }
import ./space { Point }

// Every pudding is well inside this box.
spec fn is_on_table(place: Point) -> Bool {
  place.x.abs() <= 400.0 and place.y.abs() <= 400.0 and place.z.abs() <= 400.0
}

spec fn length_of(blade: Blade) -> F64 {
  F64(blade.x * blade.x + blade.y * blade.y + blade.z * blade.z).sqrt()
}

// In millimeters, from the plane (x, y, z) · p = offset that ring_proof.stet is about.
spec fn height_above(blade: Blade, place: Point) -> F64 {
  level = F64(blade.x) * place.x + F64(blade.y) * place.y + F64(blade.z) * place.z
  (level - F64(blade.offset)) / length_of(blade)
}

// Any place is as far above the one as above the other, so they're one plane, the same way up.
pub proof fn wall_is_blade(blade: Blade, place: Point) {
  require is_on_table(place)
  claim (blade.wall().height_of(place) - height_above(blade, place)).abs() <= 1e-9

  root_is_bounded(blade.x * blade.x + blade.y * blade.y + blade.z * blade.z)
}

proof fn root_is_bounded(square: Int) {
  require 9999 * 9999 <= square <= 10_001 * 10_001
  claim 9000.0 <= F64(square).sqrt() <= 11_000.0
}
