test "from the right of the plate, its front is on the left" {
  camera = Camera { frame: Angle { yaw: 90, pitch: 0 }.frame() }
  expect (camera.project(point(5, 20, 30)) - spot(-30, 20)).length() < 1e-9
  expect camera.sees(point(1, 0, 0)) and not camera.sees(point(-1, 0, 0))
}

expect Angle { yaw: 170, pitch: 0 }.mix(Angle { yaw: -170, pitch: 40 }, 0.5)
  == Angle { yaw: 180, pitch: 20 }

test "the view that faces a cut has the cut's own frame" (cut: Cut) {
  (view, own) = (Angle.facing(cut).frame(), cut.wall().frame())
  expect (view.right - own.right).length() < 0.01 and (view.up - own.up).length() < 0.01
}

test "the view along a cut sees it edge on" (cut: Cut, yaw: i16) {
  view = Angle { yaw: F64(yaw) }.along(cut).frame()
  expect view.out.dot(cut.wall().normal).abs() < 0.001
}
