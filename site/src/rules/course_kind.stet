// The kinds of request that a new course can make.
import ./proposal { plain_jellies }
import ./pudding { Flavor }
import ./shape { Subject }

// A fruit is never set in a jelly of nearly its own color.
pub table Kind | subject: Subject  | jellies: List<Flavor> {
  polygon      | :whole_face       | plain_jellies
  window       | :whole_face       | plain_jellies
  pair         | :whole_face       | plain_jellies
  star         | :only(:starfruit) | [:strawberry, :mint, :blueberry, :chocolate]
  heart        | :only(:cherry)    | [:vanilla, :mint, :blueberry]
  crescent     | :only(:peach)     | [:mint, :blueberry, :chocolate]
}
