// The state of the game.
import ./draw/camera { Angle }
import ./rules/cut { Cut }
import ./rules/menu { recipes }
import ./rules/order { Order }
import ./rules/round { Round }

pub var round = round_of(0)
pub var angle = Angle {}

pub live order = @round.order
pub live recipe = @order.recipe
pub live is_served = @round.served is not none
pub live shown = @round.shown()

fn round_of(number: Size) -> Round {
  Round(Order.of(recipes[number]) else panic("the menu's tests check that each order is safe"))
}

pub fn aim(cut: Cut) { @round.aim(cut) }

pub fn serve() { @round.serve() }

pub fn try_again() { @round.try_again() }

// The viewer can't get under the plate, or lean back past the top.
pub fn turn_plate(right: F64, down: F64) {
  @angle = Angle { yaw: @angle.yaw - right, pitch: (@angle.pitch + down).clamp(0.0, 90.0) }
}
