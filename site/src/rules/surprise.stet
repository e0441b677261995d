// The chef's surprises, which go on for ever once the menu is done. Each is made at random from its
// number, so it's the same for everyone.
import random { Rng }
import ./cut { Cut }
import ./molds { berry, faceted_mold, stripes }
import ./order { Order, Recipe }
import ./pudding { Flavor, Layer, Pudding }
import ./ring { Axis, Place, Ring, ring_reach }
import ./round { opening_cut }
import ./solid { Solid }
import ./space { Point, point }

// An order is fair if a cut that's this many steps off, on any one slider, still passes.
const leeway = 3

const jellies: List<Flavor> = [:caramel, :strawberry, :mint, :blueberry, :orange]

// The molds that have been made, by their facets and the radius of their top. One surprise can take
// thousands of proposals, and the page is frozen until it's found.
type Molds = Map<(Int, Int), Solid>

pub fn surprise(number: Int) -> Order {
  var rng = random.new(number)

  // Polygons with few sides are much the likeliest, so the count is settled first.
  sides = rng.between(3, 8)
  var molds = Molds()
  loop {
    order = Order.of(propose(edit rng, edit molds, sides) else continue) else continue
    is_wanted = order.request.sides() == sides and order.request.area() > 2500.0
    if is_wanted and is_fair(order) { return order }
  }
}

fn propose(edit rng: Rng, edit molds: Molds, sides: Int) -> Recipe? {
  (facets, top) = (rng.between(4, 7), rng.between(30, 70))
  if not molds.has((facets, top)) {
    molds[(facets, top)] = faceted_mold(facets, -56, 78, 56, F64(top))
  }

  mold = molds[(facets, top)]
  chefs_cut = Cut {}.nudged(
    swing: i16(rng.between(-180, 180)),
    tilt: i16(rng.between(25, 85)),
    slide: i16(rng.between(-45, 45)),
  )

  // The ring is near enough to the cut to be a worry.
  center = somewhere(edit rng)
  if not holds(mold, center, ring_reach) or chefs_cut.wall().height_of(center).abs() > 36.0 {
    return none
  }

  axis = Axis { x: i8(rng.between(-3, 3)), y: i8(rng.between(-3, 3)), z: 2 }
  berries = List
    .filled_by(8, _ => somewhere(edit rng))
    .filter(place => holds(mold, place, 11) and (place - center).length() > ring_reach + 11)
    .map(place => berry(:cherry, place.x, place.y, place.z, radius: 8.0))

  layers = pour(edit rng)

  // Most proposals have the wrong number of sides, and this is far quicker than tracing an outline.
  if mold.section(chefs_cut.wall()).size != sides { return none }

  Recipe {
    name: polygon_name(sides),
    plea: "Robin and I have made it a tradition. Tonight, could it have {sides} sides? The ring's in there again.",
    hint: "The blade has to cross exactly {sides} faces of the mold. A long side comes from a long run across one.",
    pudding: Pudding { mold: [mold], layers, fillings: berries },
    ring: Ring(Place.nearest(center), axis),
    chefs_cut,
  }
}

fn somewhere(edit rng: Rng) -> Point {
  point(F64(rng.between(-45, 45)), F64(rng.between(-45, 45)), F64(rng.between(-45, 45)))
}

fn holds(mold: Solid, center: Point, radius: F64) -> Bool {
  mold is :block(walls) and walls.all(wall => wall.height_of(center) < -radius)
}

fn pour(edit rng: Rng) -> List<Layer> {
  flavors = rng.sample(jellies, 2)
  stripes(-56, 56, [flavors[0], :vanilla, flavors[1]])
}

pub table polygon_name(sides: Int) -> Str {
  3    => "Three corners"
  4    => "Four corners"
  5    => "Five corners"
  6    => "Six corners"
  7    => "Seven corners"
  else => "Eight corners"
}

pub fn near_cuts(best: Cut) -> List<Cut> {
  [i16(-leeway), i16(leeway)].flat_map(step => {
    [best.nudged(swing: step), best.nudged(tilt: step), best.nudged(slide: step)]
  })
}

pub fn is_fair(order: Order) -> Bool {
  near_cuts(order.recipe.chefs_cut).all(cut => order.is_passed_by(cut))
    and not order.is_passed_by(opening_cut)
}
