// Paints the face of a cut. The pen has to be set up for the cut's own frame.
import browser
import ../rules/order { Slice }
import ../rules/ring { Ring }
import ../rules/shape { Shape, outline }
import ./camera { Camera }
import ./colors { color_of, gold, shadow, white }
import ./pen { Pen, begin_polygon, fill_with, stroke_with, trace_polygon }

// Starts a new path with each loop of a shape.
pub fn begin_shape(pen: Pen, shape: Shape) {
  pen.begin_path()
  for edges in shape.loops { trace_polygon(pen, edges.map(edge => edge.from)) }
}

// The holes are left unpainted, so that whatever is behind shows through them.
pub fn paint_face(pen: Pen, slice: Slice, ring: Ring?) {
  pen.save()
  begin_shape(pen, slice.rim)
  pen.clip(fill_rule: :evenodd)
  for patch in slice.face.patches {
    color = color_of(patch.flavor else continue).css()
    begin_polygon(pen, patch.edges.map(edge => edge.from))
    fill_with(pen, color)

    // Without this, a seam shows between patches that meet.
    stroke_with(pen, color, 0.4)
  }

  pen.restore()
  begin_shape(pen, slice.rim)
  stroke_with(pen, shadow.css(opacity: 0.45), 0.7)
  if ring is some(held) { paint_ring_marks(pen, slice, held) }
}

// Paints the face where it lies in the pudding.
pub fn paint_face_in_place(pen: Pen, camera: Camera, slice: Slice, ring: Ring?) {
  frame = slice.cut.wall().frame()
  origin = camera.project(frame.origin)
  right = camera.project(frame.origin + frame.right) - origin
  up = camera.project(frame.origin + frame.up) - origin
  pen.save()
  pen.transform(right.x, right.y, up.x, up.y, origin.x, origin.y)
  paint_face(pen, slice, ring)
  begin_shape(pen, slice.shape)
  stroke_with(pen, white.css(), 1.3)
  pen.restore()
}

fn paint_ring_marks(pen: Pen, slice: Slice, ring: Ring) {
  pen.begin_path()
  for circle in ring.marks_on(slice.cut.wall()) { trace_polygon(pen, circle) }
  stroke_with(pen, shadow.css(), 1.6)
  pen.fill_style = gold.css()
  pen.fill()
}
