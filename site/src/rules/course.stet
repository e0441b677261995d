// The banquets' courses. After the rehearsal dinner, each is made at random from its banquet's
// number and its position, so it's the same for everyone.
import random { Rng }
import ./cut { Cut }
import ./fairness { is_fair, near_cuts }
import ./menu { recipes }
import ./molds { cherry_sundae, faceted_mold, peach_and_plum, round_mold, starfruit, stripes }
import ./order { Order, Recipe }
import ./polygon
import ./proposal { choose_chefs_cut, choose_ring_axis, plain_jellies }
import ./pudding { Filling, Flavor, Pudding }
import ./ring { Place, Ring }
import ./shape { Subject }
import ./solid { Solid, area_of, cone }
import ./space { Frame, Point, Wall, polar, spot }

pub const course_count = 6

pub type Position = Int where 0 <= it < course_count

// A fruit is never set in a jelly of nearly its own color.
table Kind | subject: Subject  | jellies: List<Flavor> {
  polygon  | :whole_face       | plain_jellies
  window   | :whole_face       | plain_jellies
  pair     | :whole_face       | plain_jellies
  star     | :only(:starfruit) | [:strawberry, :mint, :blueberry, :chocolate]
  heart    | :only(:cherry)    | [:vanilla, :mint, :blueberry]
  crescent | :only(:peach)     | [:mint, :blueberry, :chocolate]
}

// Millimeters of jelly that are left around the fruit and the ring.
const margin = 2.0

// A mold is slow to make, so it's given this many proposals.
const proposals_per_mold = 40

pub fn course(banquet: Int, position: Position) -> Order {
  claim result.recipe.ring is not none
  claim if banquet == 1 { identical(result.recipe, recipes[6 + position]) }
  claim if banquet != 1 {
    is_fair(result) and every recipe in recipes { not result.is_passed_by(recipe.chefs_cut) }
  }

  if banquet == 1 {
    return Order.of(recipes[6 + position]) else panic("the menu's orders are safe")
  }

  kind = kinds_of(banquet)[position]
  var rng = random.stream(banquet, position)
  sides = if kind == :polygon { polygon.choose_sides(edit rng, most: 7) } else { rng.between(4, 6) }
  loop {
    mold = choose_mold(edit rng, kind)
    for _ in 0..proposals_per_mold {
      order = Order.of(propose(edit rng, kind, mold, sides) else continue) else continue
      if not is_as_promised(order, kind, sides) { continue }
      is_new = recipes.all(recipe => not order.is_passed_by(recipe.chefs_cut))
      if is_new and is_fair(order) { return order }
    }
  }
}

// Four kinds are owed, and the other two come from what's left over.
fn kinds_of(banquet: Int) -> List<Kind> {
  var rng = random.stream(banquet, course_count)
  fruits = rng.sample([Kind.star, :heart, :crescent], 3)
  pierced = rng.sample([Kind.window, :pair], 2)
  var kinds: List<Kind> = [:polygon, fruits[0], fruits[1], pierced[0]]
  kinds.extend(rng.sample([Kind.polygon, fruits[2], pierced[1]], 2))
  rng.shuffle(edit kinds)
  kinds
}

const half_height = 58.0

fn choose_mold(edit rng: Rng, kind: Kind) -> Solid {
  base = F64(rng.between(74, 86))
  match kind {
    :pair => round_mold(-half_height, base - 6, half_height, F64(rng.between(46, 68)))
    :polygon | :window =>
      faceted_mold(rng.between(3, 6), -half_height, base, half_height, F64(rng.between(24, 74)))
    :star | :heart | :crescent =>
      faceted_mold(rng.between(5, 8), -half_height, base, half_height, F64(rng.between(62, 74)))
  }
}

fn propose(edit rng: Rng, kind: Kind, mold: Solid, sides: Int) -> Recipe? {
  chefs_cut = choose_chefs_cut(edit rng, if kind == :polygon { polygon.farthest_slide } else { 20 })
  if kind is :polygon | :window and not polygon.crosses_faces(chefs_cut, mold, sides) {
    return none
  }

  // The fruit is only turned a little, so that a heart's card is nearly upright.
  frame = moved(edit rng, chefs_cut.wall().frame(), if kind == :pair { 90 } else { 20 })
  fillings = fruit_for(kind, frame, F64(rng.between(85, 105)) / 100)
  if not fillings.all(filling => encloses(mold, filling.solid)) { return none }
  flavors = rng.sample(kind.jellies, 2)
  middle = if kind.subject == :whole_face { Flavor.vanilla } else { flavors[1] }
  pudding = Pudding {
    mold: [mold],
    layers: stripes(-half_height, half_height, [flavors[0], middle, flavors[1]]),
    fillings,
    hollows: tunnels_for(kind, frame, F64(rng.between(12, 19))),
  }

  ring = try hide_ring(edit rng, pudding, chefs_cut)
  if kind == :crescent and invites_menu_cut(fillings, ring) { return none }
  Recipe {
    name: name_of(kind, sides),
    plea: plea_for(kind, sides),
    hint: hint_for(kind, sides),
    pudding,
    subject: kind.subject,
    ring,
    chefs_cut,
  }
}

// The frame, shifted and turned in its own plane.
fn moved(edit rng: Rng, frame: Frame, most_degrees: Size) -> Frame {
  origin = frame.place(spot(F64(rng.between(-14, 14)), F64(rng.between(-14, 14))))
  right = frame.place(polar(1, F64(rng.between(-most_degrees, most_degrees)))) - frame.origin
  Frame { origin, right, up: frame.out.cross(right), out: frame.out }
}

fn fruit_for(kind: Kind, frame: Frame, size: F64) -> List<Filling> {
  match kind {
    :star => starfruit(frame, size: size)
    :heart => cherry_sundae(frame, size: size)
    :crescent => peach_and_plum(frame, size: size)
    :polygon | :window | :pair => []
  }
}

// A tunnel across the cut makes a window, and one along it parts the face in two.
fn tunnels_for(kind: Kind, frame: Frame, radius: F64) -> List<Solid> {
  if kind is not :window | :pair { return [] }
  along = (if kind == :window { frame.out } else { frame.up }) * 140
  [cone(frame.origin - along, radius, frame.origin + along, radius)]
}

// The fruit starts near the middle, so it's inside if no wall of the mold goes through it.
fn encloses(mold: Solid, fruit: Solid) -> Bool {
  mold is :block(walls)
    and walls.all(wall => fruit.section(Wall { ..wall, offset: wall.offset - margin }).is_empty())
}

// The ring is near enough to the cut to be a worry, but leaves the leeway that's owed.
fn hide_ring(edit rng: Rng, pudding: Pudding, chefs_cut: Cut) -> Ring? {
  (frame, blades) = (chefs_cut.wall().frame(), near_cuts(chefs_cut).map(cut => cut.blade()))
  for _ in 0..60 {
    at = spot(F64(rng.between(-60, 60)), F64(rng.between(-60, 60)))
    center = frame.place(at, height: F64(rng.between(-36, 36)))
    axis = choose_ring_axis(edit rng)
    ring = Ring(Place.nearest(center), axis)
    if blades.any(blade => ring.is_touched_by(blade)) { continue }
    if ring.beads().all(bead => is_jelly(pudding, bead.center, bead.radius + margin)) {
      return ring
    }
  }

  none
}

fn is_jelly(pudding: Pudding, center: Point, radius: F64) -> Bool {
  pudding.mold.any(solid => solid.height_of(center) < -radius)
    and pudding.fillings.all(filling => filling.solid.height_of(center) > radius)
    and pudding.hollows.all(solid => solid.height_of(center) > radius)
}

// Any blade that runs near both middles shows a crescent, so one from the menu passes most
// proposals. This spots nearly all of those without tracing an outline.
fn invites_menu_cut(fruit: [Filling], ring: Ring) -> Bool {
  [:ball(peach), :ball(plum)] = fruit.map(filling => filling.solid) else return false
  recipes.any(recipe => {
    wall = recipe.chefs_cut.wall()
    wall.height_of(peach.center).abs() < 20.0
      and wall.normal.dot(plum.center - peach.center).abs() < 9.0
      and not ring.is_touched_by(recipe.chefs_cut.blade())
  })
}

// Whether the request is what the words say. A fruit's is, since it's made in the cut's own frame.
fn is_as_promised(order: Order, kind: Kind, sides: Int) -> Bool {
  request = order.request
  match kind {
    :polygon => polygon.is_worth_asking(request, sides)
    :window => request.sides() == sides and request.holes() == 1
    :pair =>
      request.pieces() == 2 and request.loops.all(edges => area_of(edges) > request.area() / 4)
    :star | :heart | :crescent => true
  }
}

fn name_of(kind: Kind, sides: Int) -> Text {
  match kind {
    :polygon => polygon.name(sides)
    :window => "Round window"
    :pair => "Two to share"
    :star => "Wishing star"
    :heart => "Sweetheart"
    :crescent => "New moon"
  }
}

fn plea_for(kind: Kind, sides: Int) -> Text {
  match kind {
    :polygon => "Robin's aunt teaches geometry, and she has brought a ruler. The whole slice, with {sides} sides, please."
    :window => "The cousins want to peep at each other. Could it have {sides} sides, and a round hole right through?"
    :pair => "The twins won't share, and they're watching. One cut, but two pieces, please."
    :star => "Robin's niece wants something to wish on. Never mind the jelly: find the star in the starfruit."
    :heart => "I have to give a toast, and I've forgotten it. A cherry heart would say it for me."
    :crescent =>
      "Robin's father has started on about the tides. A crescent of peach might distract him."
  }
}

fn hint_for(kind: Kind, sides: Int) -> Text {
  match kind {
    :polygon => polygon.hint(sides)
    :window => "Line the knob up with the tunnel, so that the hole is round. Then slide until you cross {sides} faces."
    :pair => "Lay the blade along the tunnel, from end to end. Then roll it around the tunnel to shape the pieces."
    :star => "Cut straight across the starfruit's waist, with the knob pointing along its length."
    :heart => "Three points fix a plane: the middle of each big scoop, and the tip of the cone."
    :crescent => "Pass through the middles of both the peach and the plum. Then look along the blade, to check the ring."
  }
}
