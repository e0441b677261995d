// The time that the pudding's motions follow.

// The verdict waits for the halves to part, and everything has come to rest a while after that.
pub const reveal_time = 1.3
const rest_time = 3.4

// The seconds since the pudding was set down or cut, which stop at `rest_time`.
pub var seconds = 0.0

task set_first_pudding_down { start_over() }

pub action start_over() {
  restart if running

  @seconds = if prefers_stillness() { rest_time } else { 0.0 }
  var last_frame = await Window.next_frame()
  while @seconds < rest_time {
    now = await Window.next_frame()

    // A hidden tab gets no frames, so a long gap counts as a short one.
    @seconds = min(@seconds + min(now - last_frame, 250.0) / 1000, rest_time)
    last_frame = now
  }
}

pub fn prefers_stillness() -> Bool { Window.matches_media("(prefers-reduced-motion: reduce)") }
