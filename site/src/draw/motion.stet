// How things move with time.

// Goes smoothly from 0 to 1 between two moments.
pub fn eased(now: F64, start: F64, end: F64) -> F64 {
  share = ((now - start) / (end - start)).clamp(0.0, 1.0)
  share * share * (3 - 2 * share)
}

// How far jelly leans this long after it was set down. It's quite still after a second and a half.
pub fn jiggle(seconds: F64) -> F64 {
  if seconds < 0.0 { return 0.0 }
  0.07 * (seconds * 19).sin() * (1 - seconds / 1.5).clamp(0.0, 1.0).powi(3)
}

expect eased(0, 1, 3) == 0.0 and eased(2, 1, 3) == 0.5 and eased(9, 1, 3) == 1.0
expect jiggle(0.1) > 0.0 and jiggle(1.5) == 0.0
