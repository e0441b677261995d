// What a new course is called, what Alby says of it, and what the chef whispers.
import ./course_kind { Kind }
import ./polygon

pub fn name_of(kind: Kind, sides: Int) -> Text {
  match kind {
    :polygon => polygon.name(sides)
    :window => "Round window"
    :pair => "Two to share"
    :star => "Wishing star"
    :heart => "Sweetheart"
    :crescent => "New moon"
  }
}

pub fn plea_for(kind: Kind, sides: Int) -> Text {
  match kind {
    :polygon => "Robin's aunt teaches geometry, and she has brought a ruler. The whole slice, with {sides} sides, please."
    :window => "The cousins want to peep at each other. Could it have {sides} sides, and a round hole right through?"
    :pair => "The twins won't share, and they're watching. One cut, but two pieces, please."
    :star => "Robin's niece wants something to wish on. Never mind the jelly: find the star in the starfruit."
    :heart => "I have to give a toast, and I've forgotten it. A cherry heart would say it for me."
    :crescent =>
      "Robin's father has started on about the tides. A crescent of peach might distract him."
  }
}

pub fn hint_for(kind: Kind, sides: Int) -> Text {
  match kind {
    :polygon => polygon.hint(sides)
    :window => "Line the knob up with the tunnel, so that the hole is round. Then slide until you cross {sides} faces."
    :pair => "Lay the blade along the tunnel, from end to end. Then roll it around the tunnel to shape the pieces."
    :star => "Cut straight across the starfruit's waist, with the knob pointing along its length."
    :heart => "Three points fix a plane: the middle of each big scoop, and the tip of the cone."
    :crescent => "Pass through the middles of both the peach and the plum. Then look along the blade, to check the ring."
  }
}
