// How the pudding is seen. There's no perspective, so a blade that's seen edge on is a straight
// line.
import ../rules/cut { Cut }
import ../rules/space { Frame, Point, Spot, point, spot }

// The stage shows this many millimeters, with the origin in the middle and y pointing up.
pub const stage_width = 300.0
pub const stage_height = 240.0

// Where the viewer stands, in degrees around the plate and above it.
pub data Angle { yaw: F64 = 24.0, pitch: F64 = 20.0 }

// From here the lower half's face is seen squarely, and the same way up as in the cut's own frame.
pub fn Angle.facing(cut: Cut) -> Angle {
  Angle { yaw: if cut.tilt == 0 { 0.0 } else { F64(cut.swing) }, pitch: F64(90 - cut.tilt) }
}

// The nearer of the two places on the table from which the blade is a straight line.
pub fn Angle.along(self, cut: Cut) -> Angle {
  is_to_the_right = (@yaw - F64(cut.swing)).floor_mod(360) < 180.0
  Angle { yaw: F64(cut.swing) + if is_to_the_right { 90.0 } else { -90.0 }, pitch: 0 }
}

// This turns the short way round.
pub fn Angle.mix(self, to: Angle, share: F64) -> Angle {
  turn = (to.yaw - @yaw + 180).floor_mod(360) - 180
  Angle { yaw: @yaw + turn * share, pitch: @pitch + (to.pitch - @pitch) * share }
}

// The frame's `out` points at the viewer.
pub fn Angle.frame(self) -> Frame {
  (yaw, pitch) = (@yaw.to_radians(), @pitch.to_radians())
  out = point(yaw.sin() * pitch.cos(), pitch.sin(), yaw.cos() * pitch.cos())
  right = point(yaw.cos(), 0, -yaw.sin())
  Frame { origin: point(0, 0, 0), right, up: out.cross(right), out }
}

// The frame's origin is drawn at `shift`.
pub data Camera { frame: Frame, shift: Spot = spot(0, 0), zoom: F64 = 1.0 }

pub fn Camera.project(self, place: Point) -> Spot { @frame.flatten(place) * @zoom + @shift }

pub fn Camera.nearness(self, place: Point) -> F64 { @frame.out.dot(place) }

pub fn Camera.sees(self, normal: Point) -> Bool { @frame.out.dot(normal) > 0.0 }
