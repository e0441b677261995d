// The banquets' courses. After the rehearsal dinner, each is made at random from its banquet's
// number and its position, so it's the same for everyone.
import random { Rng }
import ./course_kind { Kind }
import ./course_pudding { choose_mold, fill_mold, hide_ring }
import ./course_words { hint_for, name_of, plea_for }
import ./fairness { is_fair }
import ./menu { recipes }
import ./order { Order, Recipe }
import ./polygon
import ./proposal { choose_chefs_cut }
import ./pudding { Filling }
import ./ring { Ring }
import ./solid { Solid, area_of }

pub const course_count = 6

pub type Position = Int where 0 <= it < course_count

// A mold is slow to make, so it's given this many proposals.
const proposals_per_mold = 40

pub fn course(banquet: Int, position: Position) -> Order {
  claim result.recipe.ring is not none
  claim if banquet == 1 { identical(result.recipe, recipes[6 + position]) }
  claim if banquet != 1 {
    is_fair(result) and every recipe in recipes { not result.is_passed_by(recipe.chefs_cut) }
  }

  if banquet == 1 {
    return Order.of(recipes[6 + position]) else panic("the menu's orders are safe")
  }

  kind = kinds_of(banquet)[position]
  var rng = random.stream(banquet, position)
  sides = if kind == :polygon { polygon.choose_sides(edit rng, most: 7) } else { rng.between(4, 6) }
  loop {
    mold = choose_mold(edit rng, kind)
    for _ in 0..proposals_per_mold {
      order = Order.of(propose(edit rng, kind, mold, sides) else continue) else continue
      if not is_as_promised(order, kind, sides) { continue }
      is_new = recipes.all(recipe => not order.is_passed_by(recipe.chefs_cut))
      if is_new and is_fair(order) { return order }
    }
  }
}

// Four kinds are owed, and the other two come from what's left over.
fn kinds_of(banquet: Int) -> List<Kind> {
  var rng = random.stream(banquet, course_count)
  fruits = rng.sample([Kind.star, :heart, :crescent], 3)
  pierced = rng.sample([Kind.window, :pair], 2)
  var kinds: List<Kind> = [:polygon, fruits[0], fruits[1], pierced[0]]
  kinds.extend(rng.sample([Kind.polygon, fruits[2], pierced[1]], 2))
  rng.shuffle(edit kinds)
  kinds
}

fn propose(edit rng: Rng, kind: Kind, mold: Solid, sides: Int) -> Recipe? {
  chefs_cut = choose_chefs_cut(edit rng, if kind == :polygon { polygon.farthest_slide } else { 20 })
  if kind is :polygon | :window and not polygon.crosses_faces(chefs_cut, mold, sides) {
    return none
  }

  pudding = try fill_mold(edit rng, kind, mold, chefs_cut)
  ring = try hide_ring(edit rng, pudding, chefs_cut)
  if kind == :crescent and invites_menu_cut(pudding.fillings, ring) { return none }
  Recipe {
    name: name_of(kind, sides),
    plea: plea_for(kind, sides),
    hint: hint_for(kind, sides),
    pudding,
    subject: kind.subject,
    ring,
    chefs_cut,
  }
}

// A blade shows much the same crescent as the chef's cut if it runs this near the peach's middle,
// and the two fruits' middles are this nearly the same height above it. Both are rough limits, in
// millimeters, but they decide which proposals are dropped, so changing one changes the courses.
const near_peach = 20.0
const nearly_same_height = 9.0

// Any blade that runs near both middles shows a crescent, so one from the menu passes most
// proposals. This spots nearly all of those without tracing an outline.
fn invites_menu_cut(fruit: [Filling], ring: Ring) -> Bool {
  [:ball(peach), :ball(plum)] = fruit.map(filling => filling.solid) else return false
  recipes.any(recipe => {
    wall = recipe.chefs_cut.wall()
    wall.height_of(peach.center).abs() < near_peach
      and wall.normal.dot(plum.center - peach.center).abs() < nearly_same_height
      and not ring.is_touched_by(recipe.chefs_cut.blade())
  })
}

// Whether the request is what the words say. A fruit's is, since it's made in the cut's own frame.
fn is_as_promised(order: Order, kind: Kind, sides: Int) -> Bool {
  request = order.request
  match kind {
    :polygon => polygon.is_worth_asking(request, sides)
    :window => request.sides() == sides and request.holes() == 1
    :pair =>
      request.pieces() == 2 and request.loops.all(edges => area_of(edges) > request.area() / 4)
    :star | :heart | :crescent => true
  }
}
