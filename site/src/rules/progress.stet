// What the player has earned, as it's kept between visits.
import json { Json }
import ./menu { recipes }
import ./verdict { Hearts }

// The most hearts that each order on the menu has earned, by its name.
pub data Progress { best: Map<Text, Hearts> = Map() }
pub Progress is Json

pub fn Progress.hearts_for(self, name: Str) -> Hearts { @best.get(name) else 0 }

pub fn Progress.record(edit self, name: Str, hearts: Hearts) {
  // A worse try never takes hearts away, from this order or from another.
  claim @hearts_for(name) == max(hearts, (old self).hearts_for(name))
  claim every other, earned in old @best { other == name or @hearts_for(other) == earned }

  @best[name] = max(hearts, @hearts_for(name))
}

pub fn Progress.total(self) -> Int { recipes.sum(recipe => @hearts_for(recipe.name)) }

// The position on the menu of the first order that hasn't been passed.
pub fn Progress.first_unserved(self) -> Int? {
  recipes.find_where(recipe => @hearts_for(recipe.name) == 0)
}
