// Small additions to the canvas's own drawing.
import browser
import math { tau }
import ../rules/space { Spot }

pub type Pen = CanvasRenderingContext2D

// Wipes a canvas, and gives a pen for which it's this many units wide, with the origin in the
// middle and y pointing up.
pub fn fresh_pen(canvas: HTMLCanvasElement, units_wide: F64) -> Pen? {
  pen = try canvas.get_context("2d")
  (width, height) = (F64(canvas.width), F64(canvas.height))
  pen.reset_transform()
  pen.clear_rect(0, 0, width, height)
  pen.translate(width / 2, height / 2)
  pen.scale(width / units_wide, -width / units_wide)
  pen.line_join = :round
  pen.line_cap = :round
  pen
}

// Adds a closed polygon to the path.
pub fn trace_polygon(pen: Pen, corners: [Spot]) {
  for i, corner in corners {
    if i == 0 { pen.move_to(corner.x, corner.y) } else { pen.line_to(corner.x, corner.y) }
  }

  pen.close_path()
}

pub fn trace_line(pen: Pen, from: Spot, to: Spot) {
  pen.move_to(from.x, from.y)
  pen.line_to(to.x, to.y)
}

// Starts a new path that's one circle.
pub fn begin_circle(pen: Pen, center: Spot, radius: F64) {
  pen.begin_path()
  pen.arc(center.x, center.y, radius, 0, tau)
}

// Starts a new path that's one polygon.
pub fn begin_polygon(pen: Pen, corners: [Spot]) {
  pen.begin_path()
  trace_polygon(pen, corners)
}

pub fn fill_with(pen: Pen, color: Str) {
  pen.fill_style = color
  pen.fill(fill_rule: :evenodd)
}

pub fn stroke_with(pen: Pen, color: Str, width: F64) {
  pen.stroke_style = color
  pen.line_width = width
  pen.stroke()
}
