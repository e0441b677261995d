// The large canvas, on which the pudding is turned.
import browser
import ./draw/camera { stage_width }
import ./draw/mesh { mesh_of }
import ./draw/confetti { paint_confetti }
import ./draw/motion { jiggle }
import ./draw/parting { paint_parting }
import ./draw/pen { Pen, fresh_pen }
import ./draw/scene { Scene, paint_aiming }
import ./game

// A drag across the whole stage turns the plate this far.
const degrees_across = 300.0

// Only the pointer that began a drag can go on with it.
var dragger: Int? = none

live mesh = mesh_of(game.recipe.pudding)

// This stops changing once the picture is still.
live motion = if game.phase == :aiming { jiggle(game.seconds) } else { game.seconds }

fn paint_stage(pen: Pen) {
  ring = game.recipe.ring

  // A blade that misses leaves nothing to part.
  if game.round.served is some(slice) and not slice.face.patches.is_empty() {
    paint_parting(pen, @mesh, ring, slice, game.angle, game.seconds)
    paint_confetti(pen, 14 * slice.verdict.hearts(), game.seconds - game.reveal_time)
  } else {
    lean = jiggle(game.seconds)
    paint_aiming(pen, Scene {
      mesh: @mesh,
      ring,
      cut: game.round.cut,
      preview: game.shown,
      angle: game.angle,
      lean,
    })
  }
}

fn press(event: PointerEvent) {
  if event.button == 0 and @dragger is none and game.phase == :aiming { @dragger = event.id }
}

fn drag(event: PointerEvent) {
  if @dragger != event.id { return }
  scale = degrees_across / event.width
  game.turn_plate(event.dx * scale, event.dy * scale)
}

fn release(event: PointerEvent) {
  if @dragger == event.id { @dragger = none }
}

pub view Stage() {
  task paint {
    restart on game.round, game.angle, @motion

    await next_draw()
    pen = fresh_pen(document.element("canvas#stage"), stage_width) else return
    paint_stage(pen)
  }

  <section class="stage">
    <canvas
      id="stage"
      width="1400"
      height="1120"
      role="img"
      aria-label="The pudding, with the blade through it"
      on.pointerdown={press(event)}
      on.pointermove={drag(event)}
      on.pointerup={release(event)}
      on.pointercancel={release(event)}
    ></canvas>
  </section>
}
