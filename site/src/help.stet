// How to play, and the keys.
import icons { Icon }
import widgets/dialog { Dialog }
import widgets/shortcuts { Command, Listener }
import ./game
import ./rules/banquet { dozen }
import ./rules/verdict { pass_marks }
import ./stage

// Each press of a key turns the plate by this many degrees.
const turn_step = 10.0

type Action = turn(right: F64, down: F64) | edge_on | face_on | cut | help

const commands: List<Command<Action>> = [
  Command { id: :turn(-turn_step, 0), label: "Turn the plate left", keys: "a" },
  Command { id: :turn(turn_step, 0), label: "Turn the plate right", keys: "d" },
  Command { id: :turn(0, turn_step), label: "Look from higher", keys: "w" },
  Command { id: :turn(0, -turn_step), label: "Look from lower", keys: "s" },
  Command { id: :edge_on, label: "See the blade edge on", keys: "e" },
  Command { id: :face_on, label: "See the blade face on", keys: "f" },
  Command { id: :cut, label: "Cut", keys: "c" },
  Command { id: :help, label: "How to play", keys: "?" },
]

var listener = Listener()
var is_open = false

pub fn press_key(event: KeyEvent) {
  chosen = @listener.press(event, commands) else return
  match chosen {
    :turn(right, down) => stage.turn_plate(right, down)
    :edge_on => stage.look_along_blade()
    :face_on => stage.face_blade()
    :cut => game.serve()
    :help => @is_open = true
  }
}

pub view Help() {
  <button class="ghost icon" aria-label="How to play" on.click={@is_open = true}>
    <Icon name={icons.circle_question_mark}/>
  </button>
  if @is_open {
    <Dialog class="how-to" aria-label="How to play" on.close={@is_open = false}>
      <h2 tabindex="-1" autofocus>"How to play"</h2>
      <p>
        "You get one flat cut. Place the blade so that the face it exposes is the shape that Alby asks for. It can be any way up."
      </p>
      <ul>
        <li>
          "A slice needs exactly the right number of sides, pieces and holes, and at least half the area."
        </li>
        <li>
          "If the order has notches, the slice needs at least as many, and extra ones only cost likeness. If it has none, the slice must have none."
        </li>
        <li>
          "It earns a heart at {pass_marks[0]}% alike, two at {pass_marks[1]}% and three at {pass_marks[2]}%."
        </li>
        <li>
          "From order 7 there's no preview, and a cut that touches the ring fails. Look edge on to check that it's clear. After Try again, Last try shows the slice that you served, and where the blade was."
        </li>
      </ul>
      <h3>"The banquet"</h3>
      <ul class="banquet-rules">
        <li>
          "Six courses, all by eye, and {dozen} puddings. Every cut uses one, and touching the ring uses two."
        </li>
        <li>"A course keeps its best hearts. You may move on at any time, but never back."</li>
        <li>"A hint is free. Set the angle limits that course's later cuts to one heart."</li>
        <li>
          "It ends after the sixth course, or when the puddings run out. You score your hearts, plus one for each pudding left if all six passed."
        </li>
        <li>
          "Each banquet is played once, and is saved as you go. The trophy lists your scores."
        </li>
      </ul>
      <h3>"Another device"</h3>
      <ul class="code-rules">
        <li>
          "The trophy has your code, which holds your hearts, surprises and banquets. Copy it, send it to yourself, and Load it on the other device."
        </li>
        <li>
          "A code's banquet that's further along can take the place of the one in progress, for better or worse, so load before you play on. A finished banquet never changes."
        </li>
      </ul>
      <shortcuts.Sheet commands={commands}/>
      <button class="primary" on.click={@is_open = false}>"Back to the pudding"</button>
    </Dialog>
  }
}
