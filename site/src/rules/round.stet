// One order, from the moment that it's placed. The player aims, cuts, and may then try again.
import ./cut { Cut }
import ./order { Order, Slice }
import ./ticket { Ticket }
import ./verdict { Hearts }

// The blade starts a little off level, so that each control visibly does something.
pub const opening_cut = Cut { swing: 90, tilt: 8, slide: 24 }

pub type Round {
  pub readonly ticket: Ticket,
  pub readonly order: Order,
  pub readonly cut: Cut,
  pub readonly served: Slice?,
  pub readonly last_try: Slice?,
}
  // The ticket says where hearts are saved, so it's always the one for the order that's played.
  claim identical(@order, @ticket.order())
  // What's served is always what this order's rules make of the blade where it stands.
  claim if @served is some(slice) { identical(slice, @order.slice(@cut)) }
  claim every method { @ticket == old @ticket }
  // The last try never follows the blade. It only ever changes to a slice that has been served.
  claim every method {
    identical(@last_try, old @last_try) or identical(@last_try, old @served)
  }

pub fn Round.new(ticket: Ticket) -> Round {
  claim result.ticket == ticket and result.served is none and result.last_try is none

  Round { ticket, order: ticket.order(), cut: opening_cut, served: none, last_try: none }
}

// Once the pudding is cut, the blade stays where it is.
pub fn Round.aim(edit self, cut: Cut) {
  claim if old @served is none { @cut == cut } else { identical(self, old self) }

  if @served is none { @cut = cut }
}

pub fn Round.serve(edit self) {
  claim @served is not none and @cut == old @cut

  @served = @order.slice(@cut)
}

// The blade is left in place, since the next try is usually a small correction.
pub fn Round.try_again(edit self) {
  claim @served is none and @cut == old @cut
  claim if old @served is not none and not @order.has_preview() {
    identical(@last_try, old @served)
  }

  if @served is not none and not @order.has_preview() { @last_try = @served }
  @served = none
}

// A preview earns nothing, however good it is.
pub fn Round.hearts(self) -> Hearts {
  claim result == if @served is none { 0 } else { @ticket.order().slice(@cut).verdict.hearts() }

  @served?.verdict.hearts() else 0
}

// The slice that the player may see.
pub fn Round.shown(self) -> Slice? {
  // With a ring inside, nothing is shown until the cut has been made.
  claim (result is none) == (@served is none and @order.recipe.ring is not none)
  claim if result is some(slice) { identical(slice, @order.slice(@cut)) }

  if @served is none and @order.has_preview() { @order.slice(@cut) } else { @served }
}
