// The sliders that place the blade, and the button that cuts.
import icons { Icon }
import ./banqueting
import ./ending
import ./game
import ./rules/course { course_count }
import ./rules/cut { Cut }
import ./rules/menu { recipes }

pub table Dial | label: Str | unit: Str | low: Int | high: Int {
  tilt         | "Tilt"     | "°"       | 0        | 90
  swing        | "Swing"    | "°"       | -180     | 180
  slide        | "Slide"    | " mm"     | -100     | 100
}

pub fn Dial.reading(self, cut: Cut) -> Int {
  match self {
    :tilt => cut.tilt
    :swing => cut.swing
    :slide => cut.slide
  }
}

fn nudge(dial: Dial, steps: Int) {
  (cut, step) = (game.round.cut, i16(steps))
  game.aim(match dial {
    :tilt => cut.nudged(tilt: step)
    :swing => cut.nudged(swing: step)
    :slide => cut.nudged(slide: step)
  })
}

// The first click changes what the button does, so the rest of a double click is ignored.
fn ask_for_help(event: PointerEvent) {
  if event.click_count > 1 { return }
  if not game.is_hint_shown {
    game.show_hint()
  } else if banqueting.is_on_table {
    banqueting.borrow_angle()
  } else {
    game.borrow_angle()
  }
}

live is_last_order = game.ticket == :menu(recipes.size - 1)

live onward = match game.ticket {
  :course(_, position) => if position == course_count - 1 { "Finish" } else { "Move on" }
  else => if @is_last_order { "Pop the question" } else { "Next order" }
}

fn go_onward() {
  match game.ticket {
    :menu(_) if @is_last_order => ending.show()
    :menu(position) => game.open(:menu(position + 1))
    :surprise(_) => game.open_surprise()
    :course(_, _) => banqueting.leave_course()
  }
}

pub view Controls() {
  <section class="controls">
    <fieldset
      class="dials"
      aria-label="The blade"
      disabled={game.phase != :aiming or banqueting.is_over_on_table}
    >
      for dial in Dial.all { <Slider dial={dial}/> }
    </fieldset>
    <div class="actions">
      if banqueting.is_over_on_table {
        <button class="primary" autofocus on.click={banqueting.open()}>"See the score"</button>
      } else if game.phase == :revealed and game.scoreboard.hearts > 0 {
        <button on.click={game.try_again()}>"Try again"</button>
        <button class="primary" autofocus on.click={go_onward()}>
          {@onward}
          <Icon name={icons.arrow_right}/>
        </button>
      } else if game.phase == :revealed {
        if banqueting.is_on_table { <MoveOn/> }
        <button class="primary" autofocus on.click={game.try_again()}>"Try again"</button>
      } else {
        <button disabled={game.phase == :parting} on.click={ask_for_help(event)}>
          <Icon name={icons.chef_hat}/>
          if game.is_hint_shown { "Set the angle" } else { "Hint" }
        </button>
        if banqueting.is_on_table { <MoveOn/> }
        <button class="primary" aria-disabled={game.phase == :parting} on.click={game.serve()}>
          <Icon name={icons.slice}/>"Cut"
        </button>
      }
    </div>
  </section>
}

// Asking about a course with no hearts would give the verdict away, so this waits for it. The rest
// of a double click would be meant for the next course.
view MoveOn() {
  <button
    disabled={game.phase == :parting}
    on.click={if event.click_count <= 1 { banqueting.leave_course() }}
  >
    {@onward}
  </button>
}

view Slider(dial: Dial) {
  live reading = dial.reading(game.round.cut)

  <div class="dial">
    <label for={dial.name}>{dial.label}</label>
    <button class="ghost icon small" aria-label="Less {dial.name}" on.click={nudge(dial, -1)}>
      <Icon name={icons.minus}/>
    </button>
    <input
      id={dial.name}
      type="range"
      min={dial.low}
      max={dial.high}
      value={@reading}
      on.input={nudge(dial, value - @reading)}
    />
    <button class="ghost icon small" aria-label="More {dial.name}" on.click={nudge(dial, 1)}>
      <Icon name={icons.plus}/>
    </button>
    <span class="reading">"{@reading}{dial.unit}"</span>
  </div>
}
