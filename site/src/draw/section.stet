// Paints the face of a cut. The pen has to be set up for the frame of the section's wall.
import browser
import ../rules/cut { Cut }
import ../rules/order { Recipe, Slice }
import ../rules/pudding { Face }
import ../rules/ring { Ring }
import ../rules/shape { Shape, outline }
import ../rules/space { Wall }
import ./camera { Camera }
import ./colors { color_of, gold, shadow, white }
import ./pen { Pen, begin_polygon, fill_with, stroke_with, trace_polygon }

// The face that a cut leaves on the half that's inside this wall, in the wall's frame.
pub data Section { wall: Wall, face: Face, rim: Shape, shape: Shape }

// The slice that's judged is the lower half's face.
pub fn Section.lower(slice: Slice) -> Section {
  Section { wall: slice.cut.wall(), face: slice.face, rim: slice.rim, shape: slice.shape }
}

// It's the lower one's mirror image, unless the blade runs between two layers or along a ledge.
pub fn Section.upper(recipe: Recipe, cut: Cut) -> Section {
  wall = cut.wall().flipped()
  face = recipe.pudding.face(wall)
  Section { wall, rim: outline(face, :whole_face), shape: outline(face, recipe.subject), face }
}

// Starts a new path with each loop of a shape.
pub fn begin_shape(pen: Pen, shape: Shape) {
  pen.begin_path()
  for edges in shape.loops { trace_polygon(pen, edges.map(edge => edge.from)) }
}

// The holes are left unpainted, so that whatever is behind shows through them.
pub fn paint_face(pen: Pen, section: Section, ring: Ring?) {
  pen.save()
  begin_shape(pen, section.rim)
  pen.clip(fill_rule: :evenodd)
  for patch in section.face.patches {
    color = color_of(patch.flavor else continue).css()
    begin_polygon(pen, patch.edges.map(edge => edge.from))
    fill_with(pen, color)

    // Without this, a seam shows between patches that meet.
    stroke_with(pen, color, 0.4)
  }

  pen.restore()
  begin_shape(pen, section.rim)
  stroke_with(pen, shadow.css(opacity: 0.45), 0.7)
  if ring is some(held) { paint_ring_marks(pen, section, held) }
}

// Paints the face where it lies in the pudding.
pub fn paint_face_in_place(pen: Pen, camera: Camera, section: Section, ring: Ring?) {
  frame = section.wall.frame()
  origin = camera.project(frame.origin)
  right = camera.project(frame.origin + frame.right) - origin
  up = camera.project(frame.origin + frame.up) - origin
  pen.save()
  pen.transform(right.x, right.y, up.x, up.y, origin.x, origin.y)
  paint_face(pen, section, ring)
  begin_shape(pen, section.shape)
  stroke_with(pen, white.css(), 1.3)
  pen.restore()
}

fn paint_ring_marks(pen: Pen, section: Section, ring: Ring) {
  pen.begin_path()
  for circle in ring.marks_on(section.wall) { trace_polygon(pen, circle) }
  stroke_with(pen, shadow.css(), 1.6)
  pen.fill_style = gold.css()
  pen.fill()
}
