// The player's one flat cut.
import ./space { Point, Wall, point }

// Degrees around the plate that the blade leans toward, where 0 is the front and 90 is the right.
pub type Swing = Int where -180 <= it <= 180

// Degrees from level.
pub type Tilt = Int where 0 <= it <= 90

// Millimeters from the middle of the pudding.
pub type Slide = Int where -100 <= it <= 100

pub data Cut { swing: Swing = 0, tilt: Tilt = 0, slide: Slide = 0 }

// The length of a blade's normal, give or take 1 for rounding.
const normal_length = 10_000

pub type Component = Int where -normal_length <= it <= normal_length
pub type Offset = Int where -100 * normal_length <= it <= 100 * normal_length

// The plane of the points p for which (x, y, z) · p = offset. It's in whole numbers so that the
// test against the ring has no rounding errors, and can be proved.
pub data Blade { x: Component, y: Component, z: Component, offset: Offset }
  where 9999 * 9999 <= x * x + y * y + z * z <= 10_001 * 10_001

pub fn Cut.blade(self) -> Blade {
  (swing, tilt) = (F64(@swing).to_radians(), F64(@tilt).to_radians())
  Blade {
    x: component(tilt.sin() * swing.sin()),
    y: component(tilt.cos()),
    z: component(tilt.sin() * swing.cos()),
    offset: @slide * normal_length,
  }
}

fn component(share: F64) -> Component {
  (share * F64(normal_length)).round().to_int_clamped(-normal_length, normal_length)
}

// The wall that's cut along, with the lower half of the pudding inside it.
pub fn Cut.wall(self) -> Wall {
  claim identical(result, @blade().wall())

  @blade().wall()
}

// cut_proof.stet proves that this is the same plane.
pub fn Blade.wall(self) -> Wall {
  length = F64(@x * @x + @y * @y + @z * @z).sqrt()
  Wall { normal: point(F64(@x), F64(@y), F64(@z)) / length, offset: F64(@offset) / length }
}

// The cut that's this far from this one. Swing goes round, and the others stop at their ends.
pub fn Cut.nudged(self, swing: i16 = 0, tilt: i16 = 0, slide: i16 = 0) -> Cut {
  swung = @swing + swing
  Cut {
    swing: if -180 <= swung <= 180 { swung } else { (swung + 180).floor_mod(360) - 180 },
    tilt: (@tilt + tilt).clamp(0, 90),
    slide: (@slide + slide).clamp(-100, 100),
  }
}
