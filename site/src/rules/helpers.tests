// What the tests of the rules and the drawing share.
import crc
import ./cut { Cut }
import ./menu { recipes }
import ./model { flavor_in, holds }
import ./order { Order, Recipe }
import ./pudding { Face, Flavor }
import ./ring { Hoop }
import ./round { Round }
import ./space { Point, Spot, point }
import ./ticket { Ticket }

pub fn order_of(recipe: Recipe) -> Order { Order.of(recipe) else panic("{recipe.name} isn't safe") }

pub fn order_named(name: Str) -> Order {
  order_of(recipes.first_where(recipe => recipe.name == name) else panic("it's on the menu"))
}

pub fn served(ticket: Ticket, cut: Cut) -> Round {
  var round = Round(ticket)
  round.aim(cut)
  round.serve()
  round
}

// The flavor that a face shows at this spot, or none where it has a hole or has ended.
pub fn flavor_at(face: Face, at: Spot) -> Flavor? { face.patches[try face.patch_at(at)].flavor }

fn surface_of(hoop: Hoop) -> List<Point> {
  thickness = F64(hoop.thickness)
  hoop.frame().circle(F64(hoop.radius), 24).flat_map(middle => {
    steps = [point(thickness, 0, 0), point(0, thickness, 0), point(0, 0, thickness)]
    steps.flat_map(step => [middle + step, middle - step])
  })
}

pub fn expect_ring_in_jelly(recipe: Recipe) {
  ring = recipe.ring else panic("{recipe.name} has no ring")
  for place in surface_of(ring.band) + surface_of(ring.stone) {
    expect flavor_in(recipe.pudding, place) is not none
    expect not recipe.pudding.fillings.any(filling => holds(filling.solid, place))
  }
}

// A checksum of each order's words, flavors, chef's cut and ring, and of its request's area.
pub fn fingerprint(orders: [Order]) -> u32 {
  var text = ""
  for order in orders {
    (recipe, cut) = (order.recipe, order.recipe.chefs_cut)
    Hoop { center, axis, .. } = recipe.ring?.band else panic("{recipe.name} has no ring")
    text.add("{recipe.name} {recipe.plea} {recipe.hint} {cut.tilt} {cut.swing} {cut.slide} ")
    text.add("{center.x} {center.y} {center.z} {axis.x} {axis.y} {axis.z} ")
    for layer in recipe.pudding.layers { text.add("{layer.flavor.name} ") }
    for filling in recipe.pudding.fillings { text.add("{filling.flavor.name} ") }
    text.add("{order.request.area().to_fixed(1)}\n")
  }

  crc.crc32(0, text)
}
