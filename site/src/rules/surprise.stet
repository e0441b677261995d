// The chef's surprises, which go on for ever once the menu is done. Each is made at random from its
// number, so it's the same for everyone.
import random { Rng }
import ./fairness { is_fair }
import ./molds { berry, faceted_mold, stripes }
import ./order { Order, Recipe }
import ./polygon
import ./proposal { choose_chefs_cut, choose_ring_axis, plain_jellies }
import ./pudding { Layer, Pudding }
import ./ring { Place, Ring, ring_reach }
import ./solid { Solid }
import ./space { Point, point }

// The molds that have been made, by their facets and the radius of their top. One surprise can take
// thousands of proposals, and the page is frozen until it's found.
type Molds = Map<(Int, Int), Solid>

pub fn surprise(number: Int) -> Order {
  var rng = random.new(number)
  sides = polygon.choose_sides(edit rng, most: 8)
  var molds = Molds()
  loop {
    order = Order.of(propose(edit rng, edit molds, sides) else continue) else continue
    if polygon.is_worth_asking(order.request, sides) and is_fair(order) { return order }
  }
}

fn propose(edit rng: Rng, edit molds: Molds, sides: Int) -> Recipe? {
  (facets, top) = (rng.between(4, 7), rng.between(30, 70))
  if not molds.has((facets, top)) {
    molds[(facets, top)] = faceted_mold(facets, -56, 78, 56, F64(top))
  }

  mold = molds[(facets, top)]
  chefs_cut = choose_chefs_cut(edit rng, polygon.farthest_slide)

  // The ring is near enough to the cut to be a worry.
  center = somewhere(edit rng)
  if not holds(mold, center, ring_reach) or chefs_cut.wall().height_of(center).abs() > 36.0 {
    return none
  }

  axis = choose_ring_axis(edit rng)
  berries = List
    .filled_by(8, _ => somewhere(edit rng))
    .filter(place => holds(mold, place, 11) and (place - center).length() > ring_reach + 11)
    .map(place => berry(:cherry, place.x, place.y, place.z, radius: 8.0))

  layers = pour(edit rng)
  if not polygon.crosses_faces(chefs_cut, mold, sides) { return none }

  Recipe {
    name: polygon.name(sides),
    plea: "Robin and I have made it a tradition. Tonight, could it have {sides} sides? The ring's in there again.",
    hint: polygon.hint(sides),
    pudding: Pudding { mold: [mold], layers, fillings: berries },
    ring: Ring(Place.nearest(center), axis),
    chefs_cut,
  }
}

fn somewhere(edit rng: Rng) -> Point {
  point(F64(rng.between(-45, 45)), F64(rng.between(-45, 45)), F64(rng.between(-45, 45)))
}

fn holds(mold: Solid, center: Point, radius: F64) -> Bool {
  mold is :block(walls) and walls.all(wall => wall.height_of(center) < -radius)
}

fn pour(edit rng: Rng) -> List<Layer> {
  flavors = rng.sample(plain_jellies, 2)
  stripes(-56, 56, [flavors[0], :vanilla, flavors[1]])
}
