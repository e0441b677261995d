// What the player has earned, as it's kept between visits.
import json { Json }
import ./menu { recipes }
import ./verdict { Hearts }

// `best` has the most hearts that each order on the menu has earned, by its name. The chef's
// surprises are taken in turn, so a count of those that were passed is enough.
pub data Progress { best: Map<Text, Hearts> = Map(), surprises: u32 = 0 }
pub Progress is Json

pub fn Progress.hearts_for(self, name: Str) -> Hearts { @best.get(name) else 0 }

fn Progress.record(edit self, name: Str, hearts: Hearts) {
  // A worse try never takes hearts away, from this order or from another.
  claim @hearts_for(name) == max(hearts, (old self).hearts_for(name))
  claim every other, earned in old @best { other == name or @hearts_for(other) == earned }

  @best[name] = max(hearts, @hearts_for(name))
}

pub fn Progress.total(self) -> Int { recipes.sum(recipe => @hearts_for(recipe.name)) }

// An order's position on the menu, or a surprise's number, which starts at 1.
pub type Ticket = menu(Int) | surprise(Int)

pub fn Progress.next_surprise(self) -> Ticket { :surprise(Int(@surprises) + 1) }

// The first order that hasn't been passed.
pub fn Progress.next_ticket(self) -> Ticket {
  :menu(recipes.find_where(recipe => @hearts_for(recipe.name) == 0) else return @next_surprise())
}

pub fn Progress.pass(edit self, ticket: Ticket, hearts: Hearts) {
  match ticket {
    :menu(position) => @record(recipes[position].name, hearts)
    :surprise(number) => @surprises = max(@surprises, u32.of(number) else @surprises)
  }
}
