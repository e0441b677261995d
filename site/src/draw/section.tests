import ../rules/cut { Cut }
import ../rules/helpers { flavor_at }
import ../rules/menu { recipes }
import ../rules/model { flavor_in }
import ../rules/space { point, spot }
import ../rules/ticket { Ticket }

fn expect_own_faces(position: Int, cut: Cut) {
  order = Ticket.menu(position).order()
  (pudding, slice) = (order.recipe.pudding, order.slice(cut))
  if slice.is_miss() { return }
  (lower, upper) = (Section.lower(slice), Section.upper(order.recipe, cut))
  expect lower.wall == cut.wall() and upper.wall == cut.wall().flipped()

  // A curve is only followed in steps, so places that are right beside a surface are left out. That
  // doesn't go for a surface that a level blade runs along.
  steps = [
    point(0.06, 0, 0),
    point(0, 0, 0.06),
    point(0, if cut.tilt == 0 { 0.0 } else { 0.06 }, 0),
  ]
  nearby = steps.flat_map(step => [step, -step])
  for section in [lower, upper] {
    frame = section.wall.frame()
    for x in -90..=90 by 12 {
      for y in -90..=90 by 12 {
        at = spot(F64(x) + 0.31, F64(y) + 0.17)
        behind = frame.place(at) - section.wall.normal * 1e-6
        flavor = flavor_in(pudding, behind)
        if nearby.all(step => flavor_in(pudding, behind + step) == flavor) {
          expect flavor_at(section.face, at) == flavor
        }
      }
    }
  }
}

test "each half's face has the flavors that are just inside that half" (cut: Cut) {
  set_time_limit(120s)
  for position in 0..recipes.size {
    expect_own_faces(position, Cut { ..cut, slide: cut.slide / 2 })
  }
}

// Only a level blade can run along a layer or a tier.
test "so it does for every level cut" {
  set_time_limit(120s)
  position = each(0..recipes.size)
  for slide in -100..=100 { expect_own_faces(position, Cut { slide }) }
}
