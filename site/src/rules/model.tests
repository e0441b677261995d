// A slow, plain model of a pudding, which asks about one point in space at a time. It knows nothing
// of sections, and its cones and balls are perfectly round.
import ./pudding { Flavor, Pudding }
import ./solid { Solid }
import ./space { Point, point }

pub fn holds(solid: Solid, place: Point) -> Bool {
  match solid {
    :block(walls) => walls.all(wall => wall.normal.dot(place) <= wall.offset)
    :ball(ball) => (place - ball.center).length() <= ball.radius
    :cone(cone) => {
      along = (place - cone.frame.origin).dot(cone.frame.out)
      radius = cone.base_radius + (cone.top_radius - cone.base_radius) * along / cone.height
      from_axis = (place - cone.frame.origin - cone.frame.out * along).length()
      0.0 <= along <= cone.height and from_axis <= radius
    }
  }
}

pub fn flavor_in(pudding: Pudding, place: Point) -> Flavor? {
  if pudding.hollows.any(solid => holds(solid, place)) { return none }
  if pudding.fillings.last_where(filling => holds(filling.solid, place)) is some(filling) {
    return filling.flavor
  }

  if not pudding.mold.any(solid => holds(solid, place)) { return none }
  pudding.layers.first_where(layer => place.y <= layer.top)?.flavor
}

// Whether the flavor stays the same for this far along each axis.
pub fn is_steady(pudding: Pudding, place: Point, distance: F64) -> Bool {
  here = flavor_in(pudding, place)
  [point(distance, 0, 0), point(0, distance, 0), point(0, 0, distance)].all(step => {
    flavor_in(pudding, place + step) == here and flavor_in(pudding, place - step) == here
  })
}
