import ../rules/cut { Cut }
import ../rules/menu { recipes }
import ../rules/model { flavor_in, is_steady }
import ../rules/space { point, spot }
import ../rules/ticket { Ticket }

fn expect_own_faces(position: Int, cut: Cut) {
  order = Ticket.menu(position).order()
  (pudding, slice) = (order.recipe.pudding, order.slice(cut))
  if slice.is_miss() { return }
  for (section, half) in [
    (Section.lower(slice), cut.wall()),
    (Section.upper(order.recipe, cut), cut.wall().flipped()),
  ] {
    frame = section.wall.frame()
    for x in -90..=90 by 12 {
      for y in -90..=90 by 12 {
        at = spot(F64(x) + 0.31, F64(y) + 0.17)
        behind = frame.place(at) - half.normal * 1e-6
        flavor = flavor_in(pudding, behind)

        // A curve is only followed in steps, so places that are right beside one are left out.
        if [frame.right, frame.up, -frame.right, -frame.up].all(
          way => flavor_in(pudding, behind + way * 0.5) == flavor
        ) {
          expect section.face.flavor_at(at) == flavor
        }
      }
    }
  }
}

test "each half's face has the flavors that are just inside that half" (cut: Cut) {
  set_time_limit(120s)
  for position in 0..recipes.size {
    expect_own_faces(position, Cut { ..cut, slide: cut.slide / 2 })
  }
}

// Only a level blade can run along a layer or a tier.
test "so it does for every level cut" {
  set_time_limit(120s)
  position = each(0..recipes.size)
  for slide in -100..=100 { expect_own_faces(position, Cut { slide }) }
}
