// A canvas that keeps itself painted. It's the only source of a pen.
import browser
import ./draw/pen { Pen }

// `on.paint` is given a fresh pen when the canvas appears, whenever `of` changes, and when the
// browser restores the canvas after its graphics restart. So `of` has to change whenever the
// picture would. It's copied each time, so a ticket and a cut do better than a whole slice.
pub view Picture<Subject: Copy + Equal + Owned>(
  of: Subject,
  units_wide: F64,
  on.paint: Pen,
  ...canvas,
) {
  var mounted: HTMLCanvasElement? = none

  fn repaint() {
    canvas = @mounted else return
    on.paint(fresh_pen(canvas, units_wide) else return)
  }

  task follow_subject {
    restart on of

    await next_draw()
    repaint()
  }

  <canvas
    role="img"
    on.mount={
      @mounted = element
      element.on_contextrestored(_ => repaint())
    }
    ...
  ></canvas>
}

// Wipes a canvas, and gives a pen for which it's this many units wide, with the origin in the
// middle and y pointing up.
fn fresh_pen(canvas: HTMLCanvasElement, units_wide: F64) -> Pen? {
  pen = try canvas.get_context("2d")
  (width, height) = (F64(canvas.width), F64(canvas.height))
  pen.reset_transform()
  pen.clear_rect(0, 0, width, height)
  pen.translate(width / 2, height / 2)
  pen.scale(width / units_wide, -width / units_wide)
  pen.line_join = :round
  pen.line_cap = :round
  pen
}
