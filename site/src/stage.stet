// The large canvas, on which the pudding is turned.
import icons { Icon }
import ./clock
import ./draw/camera { Angle, stage_width }
import ./draw/mesh { mesh_of }
import ./draw/confetti { paint_confetti }
import ./draw/motion { jiggle }
import ./draw/parting { paint_parting }
import ./draw/pen { Pen }
import ./draw/scene { Scene, paint_aiming, paint_handles }
import ./draw/section { Section }
import ./draw/handles { Handle, handle_at }
import ./rules/cut { Cut }
import ./rules/space { Spot, spot }
import ./game
import ./picture { Picture }
import ./viewpoint

// Only the pointer that began a drag can go on with it. With no handle it turns the plate, by a
// degree for each millimeter. `cut` and `from` are the blade and the pointer as the drag began, and
// `last` and `last_pose` are the pointer and the pose after its latest move.
data Drag { pointer: Int, handle: Handle?, cut: Cut, from: Spot, last: Spot, last_pose: Pose }

data Pose { cut: Cut, angle: Angle }

live pose = Pose { cut: game.round.cut, angle: viewpoint.angle }

var drag: Drag? = none
var lit: Handle? = none

live mesh = mesh_of(game.recipe.pudding, subject: game.recipe.subject)
live upper = game.round.served.map(slice => Section.upper(game.recipe, slice.cut))

// This stops changing once the picture is still.
live motion = if game.phase == :aiming { jiggle(clock.seconds) } else { clock.seconds }

fn paint_stage(pen: Pen) {
  ring = game.recipe.ring
  if game.round.served is some(slice) and not slice.is_miss() and @upper is some(upper) {
    paint_parting(pen, @mesh, ring, slice, upper, viewpoint.angle, clock.seconds)
    paint_confetti(pen, 14 * game.scoreboard.hearts, clock.seconds - clock.reveal_time)
  } else {
    lean = jiggle(clock.seconds)
    paint_aiming(pen, Scene {
      mesh: @mesh,
      ring,
      cut: game.round.cut,
      preview: game.shown,
      angle: viewpoint.angle,
      lean,
    })
  }

  if game.phase == :aiming { paint_handles(pen, game.round.cut, viewpoint.angle, @lit) }
}

// Once the pudding is cut, the view stays where it is.
pub fn turn_plate(right: F64, down: F64) {
  if game.phase == :aiming { viewpoint.turn(right, down) }
}

pub fn look_along_blade() {
  if game.phase == :aiming { viewpoint.glide(viewpoint.angle.along(game.round.cut)) }
}

pub fn face_blade() {
  if game.phase == :aiming { viewpoint.glide(Angle.facing(game.round.cut)) }
}

// A drag doesn't outlast the cut, which a key can make while the pointer is down.
task drop_drag {
  restart on game.phase, game.order

  @drag = none
}

fn place_of(event: PointerEvent) -> Spot {
  spot(event.x - event.width / 2, event.height / 2 - event.y) * (stage_width / event.width)
}

fn press(event: PointerEvent) {
  if event.button != 0 or @drag is not none or game.phase != :aiming { return }
  (at, cut) = (place_of(event), game.round.cut)
  @lit = handle_at(at, cut, viewpoint.angle)
  @drag = Drag { pointer: event.id, handle: @lit, cut, from: at, last: at, last_pose: @pose }
}

fn move(event: PointerEvent) {
  at = place_of(event)
  held = @drag else {
    @lit = handle_at(at, game.round.cut, viewpoint.angle)
    return
  }

  if held.pointer != event.id { return }

  // If a key or a slider has changed the pose since, the drag begins again from there.
  (cut, from) = if held.last_pose == @pose { (held.cut, held.from) } else { (@pose.cut, held.last) }
  match held.handle {
    some(handle) => game.aim(handle.dragged(cut, viewpoint.angle, at - from))
    none => turn_plate(at.x - held.last.x, held.last.y - at.y)
  }

  @drag = Drag { ..held, cut, from, last: at, last_pose: @pose }
}

fn release(event: PointerEvent) {
  if @drag?.pointer != event.id { return }
  @drag = none
  @lit = none
}

pub view Stage() {
  <section class="stage" class.cut={game.phase != :aiming}>
    <Picture
      id="stage"
      width="1400"
      height="1120"
      class.on-handle={@lit is not none}
      aria-label="The pudding, with the blade through it"
      of={(game.ticket, game.phase, @pose, @motion, @lit)}
      units_wide={stage_width}
      on.paint={paint_stage(value)}
      on.pointerdown={press(event)}
      on.pointermove={move(event)}
      on.pointerup={release(event)}
      on.pointercancel={release(event)}
    />
    <footer>
      <p>"Drag the pudding to turn it, and the handles to move the blade."</p>
      <button class="small" on.click={look_along_blade()}>
        <Icon name={icons.slash}/>"Edge on"
      </button>
      <button class="small" on.click={face_blade()}>
        <Icon name={icons.globe}/>"Face on"
      </button>
    </footer>
  </section>
}
