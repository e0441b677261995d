// The hearts that float up when a slice is accepted.
import browser
import ./motion { eased }
import ./pen { Pen, fill_with }

const colors: List<Text> = ["#ff7c9c", "#f2c66d", "#ff4d7a", "#fff4e2"]

// They've all gone after two seconds.
pub fn paint_confetti(pen: Pen, count: Int, seconds: F64) {
  for i in 0..count {
    // Multiples of these two fractions are scattered evenly, with no pattern that shows.
    (across, luck) = ((F64(i) * 0.618).floor_mod(1), (F64(i) * 0.755).floor_mod(1))
    age = seconds - luck * 0.5
    if not (0.0 < age < 1.5) { continue }
    pen.save()
    pen.global_alpha = eased(age, 0.0, 0.15) - eased(age, 1.0, 1.5)
    pen.translate(
      across * 270 - 135 + 6 * (age * 4 + F64(i)).sin(),
      age * 70 - 110 + 110 * (F64(i) * 0.414).floor_mod(1),
    )
    pen.rotate(0.4 * (age * 3 + F64(i)).sin())
    pen.scale(0.7 + luck, 0.7 + luck)
    pen.begin_path()
    pen.move_to(0, -4)
    pen.bezier_curve_to(8, 2, 3, 7, 0, 3)
    pen.bezier_curve_to(-3, 7, -8, 2, 0, -4)
    fill_with(pen, colors[i % colors.size])
    pen.restore()
  }
}
