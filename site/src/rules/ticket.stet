// Which order is meant.
import ./course { Position, course }
import ./menu { recipes }
import ./order { Order }
import ./surprise { surprise }

// An order's position on the menu, a surprise's number, or a banquet's number and a position in it.
// Numbers start at 1.
pub type Ticket = menu(Int) | surprise(Int) | course(Int, Position)

pub fn Ticket.order(self) -> Order {
  claim if self is :menu(position) { identical(result.recipe, recipes[position]) }
  claim if self is :surprise(number) { identical(result, surprise(number)) }
  claim if self is :course(banquet, position) { identical(result, course(banquet, position)) }

  match self {
    :menu(position) =>
      Order.of(recipes[position]) else panic("the menu's tests check that each order is safe")
    :surprise(number) => surprise(number)
    :course(banquet, position) => course(banquet, position)
  }
}
