// The sounds of a cut, and the button that silences them.
import browser
import icons { Icon }
import storage
import ./game
import ./rules/verdict { Verdict }

// Its pitch slides from one frequency to another. The times are in seconds.
data Note { from: F64, to: F64, delay: F64 = 0.0, length: F64 = 0.7 }

live is_muted = storage.slot("muted", false)

// A browser allows sound only after a click or a key press, so this is made for the first cut.
var audio: AudioContext? = none

const squelch = Note { from: 420, to: 90, length: 0.3 }

// A good slice gets a rising chord, with a note for each heart on top of its root.
fn tune_for(verdict: Verdict) -> List<Note> {
  match verdict {
    :accepted(hearts) => List.filled_by(hearts + 1, i => {
      pitch = [523.3, 659.3, 784.0, 1046.5][i]
      Note { from: pitch, to: pitch, delay: 0.11 * F64(i) }
    })
    :struck_ring => [Note { from: 2637, to: 2637 }, Note { from: 3520, to: 3520, length: 0.3 }]
    else => [Note { from: 294, to: 277, length: 0.3 }, Note { from: 262, to: 220, delay: 0.25 }]
  }
}

fn play(note: Note) {
  if @is_muted.value { return }
  if @audio is none and window.supports("AudioContext") { @audio = AudioContext() }
  context = @audio else return
  start = context.current_time + note.delay
  tone = OscillatorNode(context, type: :triangle)
  tone.frequency.set_value_at_time(note.from, start)
  tone.frequency.exponential_ramp_to_value_at_time(note.to, start + note.length)
  volume = GainNode(context)
  volume.gain.set_value_at_time(0.12, start)
  volume.gain.exponential_ramp_to_value_at_time(0.001, start + note.length)
  tone.connect(volume)
  volume.connect(context.destination)
  tone.start(start)
  tone.stop(start + note.length)
}

fn toggle_sound() { @is_muted.set(not @is_muted.value) }

pub view Sound() {
  task follow_cut {
    restart on game.phase

    slice = game.round.served else return
    if game.phase == :parting {
      play(squelch)
    } else {
      hearts = game.scoreboard.hearts
      verdict: Verdict = if hearts > 0 { :accepted(hearts) } else { slice.verdict }
      for note in tune_for(verdict) { play(note) }
    }
  }

  <button
    class="ghost icon"
    aria-label="Sound"
    aria-pressed={not @is_muted.value}
    on.click={toggle_sound()}
  >
    <Icon name={if @is_muted.value { icons.volume_x } else { icons.volume_2 }}/>
  </button>
}
