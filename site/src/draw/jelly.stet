// Paints the part of a pudding that's on one side of a wall, as translucent jelly.
import browser
import ../rules/pudding { Flavor }
import ../rules/ring { Ring }
import ../rules/solid { Ball }
import ../rules/space { Frame, Point, Spot, Wall, convex_hull, polar, spot }
import ./camera { Camera }
import ./colors { Color, color_of, diamond, gold, shadow, white }
import ./mesh { Facet, Fruit, Mesh, keep_within }
import ./pen { Pen, begin_circle, begin_polygon, fill_with, stroke_with, trace_line, trace_polygon }

// The far surfaces are nearly opaque and the near ones are thin, so that the jelly seems lit from
// within. It gets less clear as `firmness` goes from 0 to 1.
pub fn paint_jelly(
  pen: Pen,
  camera: Camera,
  mesh: Mesh,
  side: Wall,
  ring: Ring?,
  firmness: F64 = 0.0,
) {
  facets = far_to_near(camera, keep_within([side], mesh.jelly))
  for facet in facets {
    if not camera.sees(facet.normal) { paint_facet(pen, camera, facet, 0.84 + 0.14 * firmness) }
  }

  paint_creases(pen, camera, mesh, side, is_near: false)
  paint_contents(pen, camera, mesh.fruit, side, ring)
  for facet in facets {
    if camera.sees(facet.normal) { paint_facet(pen, camera, facet, 0.3 + 0.25 * firmness) }
  }

  paint_creases(pen, camera, mesh, side, is_near: true)
}

fn far_to_near(camera: Camera, facets: [Facet]) -> List<Facet> {
  facets.sorted_by(facet => camera.nearness(facet.middle()))
}

// The light comes from over the viewer's left shoulder.
pub fn light_for(camera: Camera) -> Point {
  camera.frame.right * -0.52 + camera.frame.up * 0.42 + camera.frame.out * 0.74
}

fn paint_facet(pen: Pen, camera: Camera, facet: Facet, opacity: F64) {
  begin_polygon(pen, facet.corners.map(corner => camera.project(corner)))
  for opening in facet.openings {
    trace_polygon(pen, opening.map(corner => camera.project(corner)))
  }

  is_near = camera.sees(facet.normal)
  facing = facet.normal.dot(light_for(camera)) * if is_near { 1.0 } else { -1.0 }
  gloss = if is_near { (facing / 0.85).clamp(0.0, 1.0).powi(40) * 0.3 } else { 0.0 }
  color = color_of(facet.flavor).deepened((0.85 - facing).clamp(0.0, 1.0) * 0.9).mix(white, gloss)
  fill_with(pen, color.css(opacity: min(opacity + gloss / 3, 1.0)))
}

fn paint_creases(pen: Pen, camera: Camera, mesh: Mesh, side: Wall, is_near: Bool = true) {
  pen.begin_path()
  for crease in mesh.creases {
    if camera.sees(crease.normal) == is_near and crease.within(side) is some(part) {
      trace_line(pen, camera.project(part.from), camera.project(part.to))
    }
  }

  stroke_with(pen, white.css(opacity: if is_near { 0.75 } else { 0.4 }), 0.55)
}

type Item = facet(Facet) | ball(Ball, Flavor) | ring(Ring)

fn paint_contents(pen: Pen, camera: Camera, fruits: [Fruit], side: Wall, ring: Ring?) {
  var items = List<(F64, Item)>()
  for fruit in fruits {
    match fruit {
      :round(ball, flavor) => items.push((camera.nearness(ball.center), :ball(ball, flavor)))
      :faceted(facets, _) => {
        for facet in keep_within([side], facets) {
          // The far side of a piece of fruit is seen only where the cut has opened it.
          nearness = camera.nearness(facet.middle())
            - if camera.sees(facet.normal) { 0.0 } else { 999.0 }
          items.push((nearness, :facet(facet)))
        }
      }
    }
  }

  if ring is some(held) and held.stays_with(side) {
    items.push((camera.nearness(held.band.center.point()), :ring(held)))
  }

  for (_, item) in items.sorted_by(item => item.0) {
    match item {
      :facet(facet) => paint_facet(pen, camera, facet, 0.92)
      :ball(ball, flavor) => paint_berry(pen, camera, ball, side, color_of(flavor))
      :ring(held) => paint_ring(pen, camera, held)
    }
  }
}

// What's left of a ball is bounded by the rest of its outline and by the circle where it was cut.
// Each of those is followed in this many steps.
pub fn rest_of_ball(camera: Camera, ball: Ball, side: Wall, steps: Size) -> List<Point> {
  rim = Frame { ..camera.frame, origin: ball.center }.circle(ball.radius, steps)
  rim.filter(place => side.height_of(place) <= 0.0) + ball.circle_on(side, steps)
}

fn paint_berry(pen: Pen, camera: Camera, ball: Ball, side: Wall, color: Color) {
  left = rest_of_ball(camera, ball, side, 48)
  if left.size < 3 { return }
  begin_polygon(pen, convex_hull(left.map(place => camera.project(place))))
  fill_as_ball(pen, camera.project(ball.center), ball.radius * camera.zoom, color)
}

pub fn fill_as_ball(pen: Pen, center: Spot, radius: F64, color: Color, shade: F64 = 0.4) {
  shine = center + spot(-0.35, 0.4) * radius
  shading = pen.create_radial_gradient(shine.x, shine.y, 0, center.x, center.y, radius * 1.05)
  shading.add_color_stop(0, color.mix(white, 0.75).css())
  shading.add_color_stop(0.3, color.css())
  shading.add_color_stop(1, color.mix(shadow, shade).css())
  pen.fill_style = shading
  pen.fill()
}

pub fn paint_ring(pen: Pen, camera: Camera, ring: Ring) {
  stone = ring.stone.center.point()
  is_stone_behind = camera.nearness(stone) < camera.nearness(ring.band.center.point())
  if is_stone_behind { paint_stone(pen, camera, ring) }
  band = ring.band.frame().circle(F64(ring.band.radius), 40).map(place => camera.project(place))
  width = 2 * F64(ring.band.thickness) * camera.zoom
  begin_polygon(pen, band)
  stroke_with(pen, gold.mix(shadow, 0.75).css(), width)
  stroke_with(pen, gold.css(), width * 0.72)
  begin_polygon(pen, band.map(at => at + spot(-0.1, 0.13) * width))
  stroke_with(pen, gold.mix(white, 0.75).css(), width * 0.2)
  if not is_stone_behind { paint_stone(pen, camera, ring) }
}

fn paint_stone(pen: Pen, camera: Camera, ring: Ring) {
  center = camera.project(ring.stone.center.point())
  radius = F64(ring.stone.thickness) * camera.zoom
  begin_circle(pen, center, radius - 0.3)
  fill_as_ball(pen, center, radius, diamond)
  stroke_with(pen, diamond.mix(shadow, 0.7).css(), 0.6)
  for (reach, degrees) in [(radius * 0.9, 0.0), (radius * 0.62, 45.0)] {
    begin_polygon(pen, List.filled_by(4, i => center + polar(reach, degrees + 90 * F64(i))))
    stroke_with(pen, white.css(), 0.45)
  }
}
