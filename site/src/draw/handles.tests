const front = Angle { yaw: 0, pitch: 0 }

test "the knob leans the blade the way that it's dragged" {
  moved = spot(54, 93.5 - 108)
  expect Handle.knob.dragged(Cut { slide: 9 }, front, moved).tilt == 30
  expect Handle.knob.dragged(Cut {}, front, spot(-300, -108)) == Cut { swing: -90, tilt: 90 }
}

test "the knob follows the pointer to any cut on its side of the pudding" (from: Cut, to: Cut) {
  angle = Angle {}
  (start, end) = (from.wall().normal, to.wall().normal)
  if start.dot(angle.frame().out) < 0.0 or end.dot(angle.frame().out) < 0.2 { return }
  moved = Handle.knob.place(to, angle) - Handle.knob.place(from, angle)
  expect (Handle.knob.dragged(from, angle, moved).wall().normal - end).length() < 0.03
}

test "the grip slides the blade along its normal, and no farther than it can go" {
  upright = Cut { swing: -90, tilt: 90, slide: 5 }
  expect Handle.grip.dragged(upright, front, spot(-20, 33)) == Cut { ..upright, slide: 25 }
  expect Handle.grip.dragged(upright, front, spot(900, 0)).slide == -100
}

test "both handles can be reached from any angle" (cut: Cut, yaw: i16, pitch: u8) {
  angle = Angle { yaw: F64(yaw), pitch: F64(pitch % 91) }
  for handle in Handle.all {
    at = handle.place(cut, angle)
    expect at.x.abs() < stage_width / 2 and at.y.abs() < stage_height / 2
    expect handle_at(at, cut, angle) == handle
  }
}
