// One order, from the moment that it's placed. The player aims, cuts, and may then try again.
import ./cut { Cut }
import ./order { Order, Slice }

// The blade starts a little off level, so that each control visibly does something.
pub const opening_cut = Cut { swing: 90, tilt: 8, slide: 24 }

pub type Round { pub readonly order: Order, pub readonly cut: Cut, pub readonly served: Slice? }
  // What's served is always what this order's rules make of the blade where it stands.
  claim if @served is some(slice) { identical(slice, @order.slice(@cut)) }

pub fn Round.new(order: Order) -> Round { Round { order, cut: opening_cut, served: none } }

// Once the pudding is cut, the blade stays where it is.
pub fn Round.aim(edit self, cut: Cut) {
  claim if old @served is none { @cut == cut } else { identical(self, old self) }

  if @served is none { @cut = cut }
}

pub fn Round.serve(edit self) {
  claim @served is not none and @cut == old @cut

  @served = @order.slice(@cut)
}

// The blade is left in place, since the next try is usually a small correction.
pub fn Round.try_again(edit self) { @served = none }

// The slice that the player may see.
pub fn Round.shown(self) -> Slice? {
  // With a ring inside, nothing is shown until the cut has been made.
  claim (result is none) == (@served is none and @order.recipe.ring is not none)
  claim if result is some(slice) { identical(slice, @order.slice(@cut)) }

  if @served is none and @order.has_preview() { @order.slice(@cut) } else { @served }
}
