// The blade's two handles: where they are on the stage, and what dragging them does.
import ../rules/cut { Cut }
import ../rules/space { Spot, spot }
import ./camera { Angle, stage_height, stage_width }

pub const blade_radius = 98.0

// The knob is this far from the middle of the pudding, along the blade's normal.
const stalk_length = 108.0

// A press this near to a handle takes hold of it. It's wide enough for a finger on a phone.
const grab_radius = 17.0

pub type Handle = knob | grip

pub fn Handle.place(self, cut: Cut, angle: Angle) -> Spot {
  (wall, view) = (cut.wall(), angle.frame())
  if self == :knob { return view.flatten(wall.normal * stalk_length) }

  // The grip is at the upper end of the blade as it's seen, where the plate can't hide it.
  along = slide_heading(cut, angle).perpendicular()
  end = along * blade_radius.copysign(along.dot(spot(0.35, 1)))
  limit = spot(stage_width, stage_height) / 2 - 10
  (view.flatten(wall.normal * wall.offset) + end).max(-limit).min(limit)
}

// The way that the blade seems to move when it slides outward. Face on, that's taken to be up.
pub fn slide_heading(cut: Cut, angle: Angle) -> Spot {
  seen = angle.frame().flatten(cut.wall().normal)
  if seen.length() < 0.05 { spot(0, 1) } else { seen.normalize_or_zero() }
}

pub fn handle_at(at: Spot, cut: Cut, angle: Angle) -> Handle? {
  nearest = try Handle.all.min_by(handle => (handle.place(cut, angle) - at).length())
  if (nearest.place(cut, angle) - at).length() <= grab_radius { nearest } else { none }
}

// The cut once a handle has been dragged this far from where it was for `start`.
pub fn Handle.dragged(self, start: Cut, angle: Angle, moved: Spot) -> Cut {
  if moved.length() < 0.5 { return start }
  match self {
    :knob => with_knob_at(start, angle, @place(start, angle) + moved)
    :grip => {
      foreshortening = max(angle.frame().flatten(start.wall().normal).length(), 0.4)
      distance = moved.dot(slide_heading(start, angle)) / foreshortening
      start.nudged(slide: i16(distance.round().to_int_clamped(-200, 200)))
    }
  }
}

// The knob moves on a dome, and stays on the side of it that it was on, near or far.
fn with_knob_at(start: Cut, angle: Angle, at: Spot) -> Cut {
  view = angle.frame()
  across = at / max(at.length(), stalk_length)
  side = if start.wall().normal.dot(view.out) > -0.05 { 1.0 } else { -1.0 }
  normal = view.place(across, height: side * max(1 - across.length_squared(), 0.0).sqrt())
  Cut {
    swing: normal.x.atan2(normal.z).to_degrees().round().to_int_clamped(-180, 180),
    tilt: normal.y.clamp(0.0, 1.0).acos().to_degrees().round().to_int_clamped(0, 90),
    slide: start.slide,
  }
}
