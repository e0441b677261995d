// The surfaces of a pudding, for drawing it in the round. The rules never use these.
import ../rules/pudding { Filling, Flavor, Pudding }
import ../rules/shape { Subject }
import ../rules/solid { Ball, Solid, facet }
import ../rules/space { Point, Wall, clip_to, middle_of }

const cone_steps = 56

// The openings are where a hollow or another part of the mold takes the surface away.
pub data Facet { corners: List<Point>, openings: List<List<Point>>, normal: Point, flavor: Flavor }

// A sharp edge of a facet that has this normal.
pub data Crease { from: Point, to: Point, normal: Point }

pub type Fruit = round(Ball, Flavor) | faceted(List<Facet>, List<Crease>)

// `tunnel_mouths` go around both ends of a hollow, and `floor` is the height of the plate.
pub data Mesh {
  jelly: List<Facet>,
  creases: List<Crease>,
  tunnel_mouths: List<Crease>,
  fruit: List<Fruit>,
  is_fruit_requested: Bool,
  floor: F64,
}

pub fn mesh_of(pudding: Pudding, subject: Subject = :whole_face) -> Mesh {
  lining = hollow_surface(pudding)
  surface = mold_surface(pudding) + lining
  var jelly = List<Facet>()
  for i, layer in pudding.layers {
    for part in keep_within(pudding.band(i), surface) {
      jelly.push(Facet { ..part, flavor: layer.flavor })
    }
  }

  mouths = surface.flat_map(part => part.openings.flat_map(corners => rim_of(corners, part.normal)))
  Mesh {
    jelly,
    creases: pudding.mold.flat_map(solid => creases_of(solid)) + mouths,
    tunnel_mouths: lining
      .flat_map(part => rim_of(part.corners, part.normal))
      .filter(
        edge => pudding.mold.all(solid => solid.height_of(edge.from.mix(edge.to, 0.5)) > -0.01)
      ),
    fruit: pudding.fillings.map(filling => fruit_of(filling)),
    is_fruit_requested: subject != :whole_face,
    floor: surface.flat_map(part => part.corners.map(corner => corner.y)).min() else 0.0,
  }
}

// Only fruit is ever a ball, and that's drawn without facets.
fn walls_of(solid: Solid) -> List<Wall> {
  match solid {
    :block(walls) => walls
    :cone(cone) => cone.ends() + cone.sides(cone_steps)
    :ball(_) => []
  }
}

fn facets_of(solid: Solid, flavor: Flavor = :vanilla) -> List<Facet> {
  walls = walls_of(solid)
  facets = walls.map(wall => Facet {
    corners: facet(wall, walls),
    openings: [],
    normal: wall.normal,
    flavor,
  })

  facets.filter(part => not part.corners.is_empty())
}

fn mold_surface(pudding: Pudding) -> List<Facet> {
  var surface = List<Facet>()
  hollows = pudding.hollows.map(solid => walls_of(solid))
  for solid in pudding.mold {
    var others = pudding.mold.filter(other => other != solid).map(other => walls_of(other))
    others.extend(hollows)
    for part in facets_of(solid) {
      openings = others.map(walls => clip_to(walls, part.corners))
      surface.push(Facet { ..part, openings: openings.filter(corners => not corners.is_empty()) })
    }
  }

  surface
}

// The jelly around a hollow faces into it.
fn hollow_surface(pudding: Pudding) -> List<Facet> {
  lining = pudding.hollows
    .flat_map(solid => facets_of(solid))
    .map(part => Facet { ..part, normal: -part.normal })
  pudding.mold.flat_map(solid => keep_within(walls_of(solid), lining))
}

fn creases_of(solid: Solid) -> List<Crease> {
  walls = walls_of(solid)
  flats = if solid is :cone(cone) { cone.ends() } else { walls_of(solid) }
  flats.flat_map(wall => rim_of(facet(wall, walls), wall.normal))
}

fn rim_of(corners: [Point], normal: Point) -> List<Crease> {
  List.filled_by(corners.size, i => Crease {
    from: corners[i],
    to: corners[(i + 1) % corners.size],
    normal,
  })
}

fn fruit_of(filling: Filling) -> Fruit {
  if filling.solid is :ball(ball) { return :round(ball, filling.flavor) }
  :faceted(facets_of(filling.solid, flavor: filling.flavor), creases_of(filling.solid))
}

pub fn keep_within(walls: [Wall], facets: [Facet]) -> List<Facet> {
  facets.filter_map(part => {
    corners = clip_to(walls, part.corners)
    if corners.is_empty() or walls.any(wall => rests_on(wall, corners[0], part.normal)) {
      return none
    }

    openings = part.openings.map(opening => clip_to(walls, opening))
    Facet { corners, openings, normal: part.normal, flavor: part.flavor }
  })
}

// Whether the surface through this place lies on the wall, with its jelly on the outside of it.
fn rests_on(wall: Wall, place: Point, normal: Point) -> Bool {
  Wall { normal, offset: normal.dot(place) }.is_same_as(wall.flipped())
}

pub fn Facet.middle(self) -> Point { middle_of(@corners) }

// The part of the crease that's inside the wall.
pub fn Crease.within(self, wall: Wall) -> Crease? {
  if rests_on(wall, @from, @normal) { return none }
  (start, end) = (wall.height_of(@from), wall.height_of(@to))
  if start > 0.0 and end > 0.0 { return none }
  if start <= 0.0 and end <= 0.0 { return self }
  from = if start > 0.0 { @to } else { @from }
  Crease { from, to: @from.mix(@to, start / (start - end)), normal: @normal }
}
