// Small additions to the canvas's own drawing.
import browser
import math { tau }
import ../rules/space { Spot }

pub type Pen = CanvasRenderingContext2D

// Adds a closed polygon to the path.
pub fn trace_polygon(pen: Pen, corners: [Spot]) {
  for i, corner in corners {
    if i == 0 { pen.move_to(corner.x, corner.y) } else { pen.line_to(corner.x, corner.y) }
  }

  pen.close_path()
}

pub fn trace_line(pen: Pen, from: Spot, to: Spot) {
  pen.move_to(from.x, from.y)
  pen.line_to(to.x, to.y)
}

// Starts a new path that's one circle.
pub fn begin_circle(pen: Pen, center: Spot, radius: F64) {
  pen.begin_path()
  pen.arc(center.x, center.y, radius, 0, tau)
}

// Starts a new path that's one polygon.
pub fn begin_polygon(pen: Pen, corners: [Spot]) {
  pen.begin_path()
  trace_polygon(pen, corners)
}

pub fn fill_with(pen: Pen, color: Str) {
  pen.fill_style = color
  pen.fill(fill_rule: :evenodd)
}

pub fn stroke_with(pen: Pen, color: Str, width: F64) {
  pen.stroke_style = color
  pen.line_width = width
  pen.stroke()
}
