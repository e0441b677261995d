// Paints the two cards that are compared: the request, and the player's slice.
import browser
import ../rules/order { Order, Slice }
import ../rules/shape { Shape, outline }
import ../rules/space { Spot, circle_around, spot }
import ./colors { color_of, marker, shadow, white }
import ./pen { Pen, begin_circle, fill_with, stroke_with }
import ./section { Section, begin_shape, paint_face }

// A card is this many units wide, and a shape reaches this far from its middle at most.
pub const card_width = 100.0
const reach = 44.0

// The room inside a circle that marks a hole, and the width of its line. A unit is one pixel on a
// phone, where the card is smallest.
const least_circle_radius = 6.0
const room_around_hole = 2.0
const circle_line_width = 3.0

pub fn paint_request(pen: Pen, order: Order) {
  (center, radius) = bounds(order.request)
  scale = reach / radius
  pen.scale(scale, scale)
  pen.translate(-center.x, -center.y)
  begin_shape(pen, order.request)
  fill_with(
    pen,
    color_of(if order.recipe.subject is :only(flavor) { flavor } else { :strawberry }).css(),
  )
  paint_outline(pen, order.request, scale)
}

// As `matched` goes from 0 to 1, the slice is laid the same way up as the request, whose dashed
// outline appears over it.
pub fn paint_slice(pen: Pen, order: Order, slice: Slice, matched: F64) {
  (center, radius) = framing(order, slice)
  scale = reach / radius
  pen.save()
  begin_circle(pen, spot(0, 0), card_width / 2 - 1)
  pen.clip()
  pen.scale(scale, scale)
  turn = F64(slice.fit.degrees) * matched
  flip = if slice.fit.is_flipped and matched > 0.5 { -1.0 } else { 1.0 }
  pen.rotate(turn.to_radians())
  pen.scale(flip, 1)
  pen.translate(-center.x, -center.y)
  paint_face(pen, Section.lower(slice), order.recipe.ring)
  if matched == 1.0 and slice.found.pieces > 0 { paint_stencil(pen, order.request, slice, scale) }
  paint_outline(pen, slice.shape, scale)
  for circle in hole_circles(order, slice) { paint_hole_circle(pen, circle, scale) }
  pen.restore()
}

// This is in the face's millimeters, and the line is drawn outside the radius.
data HoleCircle { center: Spot, radius: F64 }

// A hole can be a mere speck, so when a slice is refused for having too many, each is circled.
fn hole_circles(order: Order, slice: Slice) -> List<HoleCircle> {
  if slice.verdict != :wrong_holes or slice.found.holes < order.request.holes() { return [] }
  unit = framing(order, slice).1 / reach
  holes = slice.shape.hole_loops().map(edges => circle_around(edges.map(edge => edge.from)))
  holes.map(((center, _)) => {
    spans = holes.map(((other, size)) => {
      distance = (other - center).length()
      ((distance - size) / unit, (distance + size) / unit)
    })

    // A circle widens to take in its own hole, and then any other that its line would cover.
    var radius = least_circle_radius
    for (near, far) in spans.sorted_by(span => span.0) {
      if near < radius + circle_line_width + room_around_hole {
        radius = max(radius, far + room_around_hole)
      }
    }

    HoleCircle { center, radius: radius * unit }
  })
}

// The bright line shows on dark fruit, and its dark edges on pale jelly.
fn paint_hole_circle(pen: Pen, circle: HoleCircle, scale: F64) {
  width = circle_line_width / scale
  begin_circle(pen, circle.center, circle.radius + width / 2)
  stroke_with(pen, shadow.css(), width)
  stroke_with(pen, marker.css(), width * 0.55)
}

// The part of the face to show. It's never drawn larger than the request, so a small slice looks
// small. For an order that's about one flavor, it's that flavor and a little of what's around it.
fn framing(order: Order, slice: Slice) -> (Spot, F64) {
  is_close_up = order.recipe.subject != :whole_face and slice.found.pieces > 0
  (center, radius) = bounds(if is_close_up { slice.shape } else { slice.rim })
  (center, max(radius, bounds(order.request).1) * if is_close_up { 1.1 } else { 1.0 })
}

// Each corner of a polygon has a dot, so that even the smallest side can be counted.
fn paint_outline(pen: Pen, shape: Shape, scale: F64) {
  begin_shape(pen, shape)
  stroke_with(pen, shadow.css(), 1.1 / scale)
  for corner in shape.corners() else [] {
    begin_circle(pen, corner, 1.8 / scale)
    fill_with(pen, white.css())
    stroke_with(pen, shadow.css(), 0.9 / scale)
  }
}

// Draws the request at the size and place at which it was compared.
fn paint_stencil(pen: Pen, request: Shape, slice: Slice, scale: F64) {
  growth = (slice.shape.area() / request.area()).sqrt()
  pen.save()
  pen.translate(slice.shape.center().x, slice.shape.center().y)
  pen.scale(if slice.fit.is_flipped { -growth } else { growth }, growth)
  pen.rotate(-F64(slice.fit.degrees).to_radians())
  pen.translate(-request.center().x, -request.center().y)
  unit = 1 / (scale * growth)
  begin_shape(pen, request)
  pen.set_line_dash([2.2 * unit, 2.6 * unit])
  stroke_with(pen, white.css(), 1.9 * unit)
  stroke_with(pen, "#1766b8", 1.0 * unit)
  pen.restore()
}

// A circle around the shape's center of gravity that holds it, however it's turned.
fn bounds(shape: Shape) -> (Spot, F64) {
  center = shape.center()
  (center, shape.edges().map(edge => (edge.from - center).length()).max() else 0.0)
}
