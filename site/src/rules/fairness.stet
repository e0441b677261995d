// What a surprise or a course owes the player before it's offered.
import ./cut { Cut }
import ./order { Order }
import ./round { opening_cut }

// An order is fair if a cut that's this many steps off, on any one slider, still passes.
const leeway = 3

pub fn near_cuts(best: Cut) -> List<Cut> {
  [i16(-leeway), i16(leeway)].flat_map(step => {
    [best.nudged(swing: step), best.nudged(tilt: step), best.nudged(slide: step)]
  })
}

pub fn is_fair(order: Order) -> Bool {
  near_cuts(order.recipe.chefs_cut).all(cut => order.is_passed_by(cut))
    and not order.is_passed_by(opening_cut)
}
