// What the player has earned, as it's kept between visits.
import json { Json }
import ./menu { recipes }
import ./round { Round }
import ./ticket { Ticket }
import ./verdict { Hearts }

// The hearts of each order, in the menu's order.
pub type MenuHearts = List<Hearts> where it.size == recipes.size

// `best` has the most hearts that each order on the menu has earned, by its name. The chef's
// surprises are taken in turn, so a count of those that were passed is enough.
pub type Progress { best: Map<Text, Hearts> = Map(), pub readonly surprises: u32 = 0 }
  // Nothing that's been earned is ever taken away, even under a name that has left the menu.
  claim every method { @surprises >= old @surprises }
  claim every method {
    every name, hearts in old @best { @hearts_for(name) >= hearts }
  }

pub Progress is Json

pub fn Progress.new() -> Progress {
  claim result.surprises == 0 and every name: Text { result.hearts_for(name) == 0 }

  Progress {}
}

// The progress that a code lists.
pub fn Progress.of(hearts: MenuHearts, surprises: u32) -> Progress {
  claim result.menu_hearts() == hearts and result.surprises == surprises

  var progress = Progress { surprises }
  for position, recipe in recipes {
    invariant every at, listed in recipes {
      progress.hearts_for(listed.name) == if at < position { hearts[at] } else { 0 }
    }

    if hearts[position] > 0 { progress.record(recipe.name, hearts[position]) }
  }

  progress
}

pub fn Progress.hearts_for(self, name: Str) -> Hearts { @best.get(name) else 0 }

fn Progress.record(edit self, name: Str, hearts: Hearts) {
  // A worse try never takes hearts away, from this order or from another.
  claim @hearts_for(name) == max(hearts, (old self).hearts_for(name))
  claim every other, earned in old @best { other == name or @hearts_for(other) == earned }

  @best[name] = max(hearts, @hearts_for(name))
}

pub fn Progress.menu_hearts(self) -> MenuHearts { recipes.map(recipe => @hearts_for(recipe.name)) }

pub fn Progress.total(self) -> Int { recipes.sum(recipe => @hearts_for(recipe.name)) }

pub fn Progress.next_surprise(self) -> Ticket { :surprise(Int(@surprises) + 1) }

// The first order that hasn't been passed.
pub fn Progress.next_ticket(self) -> Ticket {
  :menu(recipes.find_where(recipe => @hearts_for(recipe.name) == 0) else return @next_surprise())
}

// Adds what a round has earned. The fields are private, so hearts come only from this or from
// a code.
pub fn Progress.credit(edit self, round: Round) {
  // The round's own order keeps its best try, and no other order gains or loses anything.
  claim every position, recipe in recipes {
    had = (old self).hearts_for(recipe.name)
    earned = if round.ticket == :menu(position) { round.hearts() } else { 0 }
    @hearts_for(recipe.name) == max(had, earned)
  }

  claim @surprises
    == if round.ticket is :surprise(number) and round.hearts() > 0 {
      max(old @surprises, u32.of(number) else 0)
    } else {
      old @surprises
    }

  hearts = round.hearts()
  if hearts == 0 { return }
  match round.ticket {
    :menu(position) => @record(recipes[position].name, hearts)
    :surprise(number) => @surprises = max(@surprises, u32.of(number) else @surprises)
    :course(_, _) => {}
  }
}

// Takes in what was earned in another tab or on another device, wherever that's better.
pub fn Progress.take_in(edit self, other: Progress) {
  claim every recipe in recipes {
    @hearts_for(recipe.name)
      == max((old self).hearts_for(recipe.name), other.hearts_for(recipe.name))
  }

  claim @surprises == max(old @surprises, other.surprises)

  for position, recipe in recipes {
    invariant every at, listed in recipes {
      earned = if at < position { other.hearts_for(listed.name) } else { 0 }
      @hearts_for(listed.name) == max((old self).hearts_for(listed.name), earned)
    }

    hearts = other.hearts_for(recipe.name)
    if hearts > 0 { @record(recipe.name, hearts) }
  }

  @surprises = max(@surprises, other.surprises)
}

// The better of two tabs' progress.
pub fn Progress.joined(self, other: Progress) -> Progress {
  claim every recipe in recipes {
    result.hearts_for(recipe.name) == max(@hearts_for(recipe.name), other.hearts_for(recipe.name))
  }

  claim result.surprises == max(@surprises, other.surprises)

  var both = self
  both.take_in(other)
  both
}
