// Paints the two cards that are compared: the request, and the player's slice.
import browser
import ../rules/order { Order, Slice }
import ../rules/shape { Shape, outline }
import ../rules/space { Spot, circle_around, spot }
import ./colors { color_of, shadow, white }
import ./pen { Pen, begin_circle, fill_with, stroke_with }
import ./section { begin_shape, paint_face }

// A card is this many units wide, and a shape reaches this far from its middle at most.
pub const card_width = 100.0
const reach = 44.0

pub fn paint_request(pen: Pen, order: Order) {
  (center, radius) = bounds(order.request)
  scale = reach / radius
  pen.scale(scale, scale)
  pen.translate(-center.x, -center.y)
  begin_shape(pen, order.request)
  fill_with(
    pen,
    color_of(if order.recipe.subject is :only(flavor) { flavor } else { :strawberry }).css(),
  )
  paint_outline(pen, order.request, scale)
}

// As `matched` goes from 0 to 1, the slice is laid the same way up as the request, whose dashed
// outline appears over it.
pub fn paint_slice(pen: Pen, order: Order, slice: Slice, matched: F64) {
  (center, radius) = bounds(outline(slice.face, :whole_face))
  scale = reach / max(radius, bounds(order.request).1)
  turn = F64(slice.fit.degrees).to_radians() * matched
  flip = if slice.fit.is_flipped and matched > 0.5 { -1.0 } else { 1.0 }
  pen.scale(scale, scale)
  pen.save()
  pen.rotate(turn)
  pen.scale(flip, 1)
  pen.translate(-center.x, -center.y)
  paint_face(pen, slice, order.recipe.ring)
  paint_outline(pen, slice.shape, scale)
  pen.restore()
  if matched == 1.0 and slice.found.pieces > 0 {
    offset = slice.shape.center() - center
    place = spot(offset.x * flip, offset.y).rotate(spot(turn.cos(), turn.sin()))
    paint_stencil(pen, order.request, place, slice.shape.area(), scale)
  }
}

// Each corner of a polygon has a dot, so that even the smallest side can be counted.
fn paint_outline(pen: Pen, shape: Shape, scale: F64) {
  begin_shape(pen, shape)
  stroke_with(pen, shadow.css(), 1.1 / scale)
  for corner in shape.corners() else [] {
    begin_circle(pen, corner, 1.8 / scale)
    fill_with(pen, white.css())
    stroke_with(pen, shadow.css(), 0.9 / scale)
  }
}

// Draws the request at the size and place at which it was compared.
fn paint_stencil(pen: Pen, request: Shape, place: Spot, area: F64, scale: F64) {
  growth = (area / request.area()).sqrt()
  pen.translate(place.x, place.y)
  pen.scale(growth, growth)
  pen.translate(-request.center().x, -request.center().y)
  unit = 1 / (scale * growth)
  begin_shape(pen, request)
  pen.set_line_dash([2.2 * unit, 2.6 * unit])
  stroke_with(pen, white.css(), 1.9 * unit)
  stroke_with(pen, "#1766b8", 1.0 * unit)
  pen.set_line_dash(List<F64>())
}

fn bounds(shape: Shape) -> (Spot, F64) { circle_around(shape.edges().map(edge => edge.from)) }
