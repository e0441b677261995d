// Where the player looks at the pudding from.
import ./clock
import ./draw/camera { Angle }
import ./draw/motion { eased }

pub var angle = Angle {}

pub fn reset() {
  glide.stop()
  @angle = Angle {}
}

pub fn hold_still() { glide.stop() }

// The viewer can't get under the plate, or lean back past the top.
pub fn turn(right: F64, down: F64) {
  glide.stop()
  @angle = Angle { yaw: @angle.yaw - right, pitch: (@angle.pitch + down).clamp(0.0, 90.0) }
}

pub action glide(to: Angle) {
  restart if running

  from = @angle
  start = await Window.next_frame()
  var share = if clock.prefers_stillness() { 1.0 } else { 0.0 }
  while share < 1.0 {
    @angle = from.mix(to, share)
    now = await Window.next_frame()
    share = eased(now - start, 0.0, 500.0)
  }

  @angle = to
}
