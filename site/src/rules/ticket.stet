// Which order is meant.
import ./menu { recipes }
import ./order { Order }
import ./surprise { surprise }

// An order's position on the menu, or a surprise's number, which starts at 1.
pub type Ticket = menu(Int) | surprise(Int)

pub fn Ticket.order(self) -> Order {
  claim if self is :menu(position) { identical(result.recipe, recipes[position]) }
  claim if self is :surprise(number) { identical(result, surprise(number)) }

  match self {
    :menu(position) =>
      Order.of(recipes[position]) else panic("the menu's tests check that each order is safe")
    :surprise(number) => surprise(number)
  }
}
