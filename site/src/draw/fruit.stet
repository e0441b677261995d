// Paints the fruit that an order asks for. It goes over the jelly, which would muddy it.
import browser
import ../rules/ring { Ring }
import ../rules/space { Point, Spot, Wall, convex_hull, middle_of }
import ./camera { Camera }
import ./colors { color_of, shadow, white }
import ./jelly { fill_as_ball, light_for, paint_ring, rest_of_ball }
import ./mesh { Fruit, Mesh, keep_within }
import ./pen { Pen, begin_polygon, fill_with, stroke_with, trace_line, trace_polygon }

const edge_width = 1.0

// Paints the part that's inside this wall. A ring that's in front of the fruit stays in front.
pub fn paint_requested_fruit(pen: Pen, camera: Camera, mesh: Mesh, side: Wall, ring: Ring?) {
  if not mesh.is_fruit_requested { return }
  var waiting = if ring is some(held) and held.stays_with(side) { ring } else { none }
  for fruit in mesh.fruit.sorted_by(fruit => camera.nearness(center_of(fruit))) {
    if waiting is some(held)
        and camera.nearness(held.band.center.point()) < camera.nearness(center_of(fruit)) {
      paint_ring(pen, camera, held)
      waiting = none
    }

    paint_piece(pen, camera, fruit, side)
  }

  if waiting is some(held) { paint_ring(pen, camera, held) }
}

// Keeps the pen to where that part is seen.
pub fn clip_to_fruit(pen: Pen, camera: Camera, mesh: Mesh, side: Wall) {
  pen.begin_path()
  for fruit in mesh.fruit {
    trace_polygon(pen, silhouette(camera, extremes(camera, fruit, side)))
  }

  pen.clip()
}

fn center_of(fruit: Fruit) -> Point {
  match fruit {
    :round(ball, _) => ball.center
    :faceted(facets, _) => middle_of(facets.map(facet => facet.middle()))
  }
}

// Each piece is convex, so these points are enough to give its silhouette.
fn extremes(camera: Camera, fruit: Fruit, side: Wall) -> List<Point> {
  match fruit {
    :round(ball, _) => rest_of_ball(camera, ball, side, 96)
    :faceted(facets, _) => keep_within([side], facets).flat_map(facet => facet.corners)
  }
}

fn silhouette(camera: Camera, places: [Point]) -> List<Spot> {
  convex_hull(places.map(place => camera.project(place)))
}

fn paint_piece(pen: Pen, camera: Camera, fruit: Fruit, side: Wall) {
  places = extremes(camera, fruit, side)
  rim = silhouette(camera, places)
  match fruit {
    :round(ball, flavor) => {
      begin_polygon(pen, rim)
      (center, radius) = (camera.project(ball.center), ball.radius * camera.zoom)
      fill_as_ball(pen, center, radius, color_of(flavor), shade: 0.12)
    }
    :faceted(facets, _) => for facet in keep_within([side], facets) {
      if not camera.sees(facet.normal) { continue }
      lit = facet.normal.dot(light_for(camera)).clamp(0.0, 1.0)
      color = color_of(facet.flavor).deepened(0.5 * (1 - lit)).mix(white, 0.25 * lit * lit).css()
      begin_polygon(pen, facet.corners.map(corner => camera.project(corner)))
      fill_with(pen, color)

      // Without this, a seam shows between facets that meet.
      stroke_with(pen, color, 0.3)
    }
  }

  // A line where the blade meets the fruit would draw the slice before it's cut.
  on_blade = places.filter(at => side.height_of(at).abs() < 1e-6).map(at => camera.project(at))
  pen.begin_path()
  for i, from in rim {
    to = rim[(i + 1) % rim.size]
    if not (on_blade.has(from) and on_blade.has(to)) { trace_line(pen, from, to) }
  }

  if fruit is :faceted(_, creases) {
    for crease in creases {
      if camera.sees(crease.normal) and crease.within(side) is some(part) {
        trace_line(pen, camera.project(part.from), camera.project(part.to))
      }
    }
  }

  stroke_with(pen, shadow.css(), edge_width)
}
