// The large canvas, on which the pudding is turned.
import browser
import ./draw/camera { stage_width }
import ./draw/mesh { mesh_of }
import ./draw/pen { fresh_pen }
import ./draw/scene { paint_aiming }
import ./game

// A drag across the whole stage turns the plate this far.
const degrees_across = 300.0

// Only the pointer that began a drag can go on with it.
var dragger: Int? = none

live mesh = mesh_of(game.recipe.pudding)

fn press(event: PointerEvent) {
  if event.button == 0 and @dragger is none { @dragger = event.id }
}

fn drag(event: PointerEvent) {
  if @dragger != event.id { return }
  scale = degrees_across / event.width
  game.turn_plate(event.dx * scale, event.dy * scale)
}

fn release(event: PointerEvent) {
  if @dragger == event.id { @dragger = none }
}

pub view Stage() {
  task paint {
    restart on game.round, game.angle

    await next_draw()
    pen = fresh_pen(document.element("canvas#stage"), stage_width) else return
    paint_aiming(pen, @mesh, game.recipe.ring, game.round.cut, game.angle)
  }

  <section class="stage">
    <canvas
      id="stage"
      width="1400"
      height="1120"
      role="img"
      aria-label="The pudding, with the blade through it"
      on.pointerdown={press(event)}
      on.pointermove={drag(event)}
      on.pointerup={release(event)}
      on.pointercancel={release(event)}
    ></canvas>
  </section>
}
