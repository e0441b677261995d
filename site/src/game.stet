// The state of the game.
import ./draw/camera { Angle }
import ./rules/cut { Cut }
import ./rules/menu { recipes }
import ./rules/order { Order }
import ./rules/round { Round }

pub var round = round_of(0)
pub var angle = Angle {}

pub live recipe = @round.order.recipe
pub live shown = @round.shown()

fn round_of(number: Size) -> Round {
  Round(Order.of(recipes[number]) else panic("the menu's tests check that each order is safe"))
}

pub fn aim(cut: Cut) { @round.aim(cut) }

// The viewer can't get under the plate, or lean back past the top.
pub fn turn_plate(right: F64, down: F64) {
  @angle = Angle { yaw: @angle.yaw - right, pitch: (@angle.pitch + down).clamp(0.0, 90.0) }
}
