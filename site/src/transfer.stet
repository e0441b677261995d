// The code that takes this browser's progress to another device.
import icons { Icon }
import json
import ./earnings
import ./ledger
import ./rules/code { Carried, read_code }
import ./rules/news { news_of, reason_for }

pub view YourCode() {
  // A code doesn't wait for the halves to part, since it would then leave out the cut.
  live code = Carried { progress: earnings.progress, banquets: ledger.banquets }.code()

  // The code that Copy was last pressed for, and whether it worked. Another tab may play meanwhile.
  var last_copy: (Text, Bool)? = none

  action copy_code() {
    skip if running

    shown = @code
    @last_copy = (shown, await Clipboard.write(shown))
  }

  <section class="code">
    <h3><label for="your-code">"Your code"</label></h3>
    <p>"Send it to yourself, and load it on another device."</p>
    <textarea id="your-code" readonly spellcheck="false" value={@code}></textarea>
    <button on.click={copy_code()}><Icon name={icons.clipboard_copy}/>"Copy"</button>
    <p id="copied" role="status">
      if @last_copy is some((copied, is_done)) and copied == @code {
        if is_done { "Copied." } else { "It couldn't be copied. Select it, and copy it by hand." }
      }
    </p>
  </section>
}

pub view CodeBox() {
  var pasted = ""
  var notice = ""

  <form class="code" on.submit={@notice = load(@pasted)}>
    <h3><label for="code-box">"Load a code"</label></h3>
    <textarea
      id="code-box"
      placeholder="Paste it here"
      autocapitalize="none"
      autocomplete="off"
      spellcheck="false"
      value={edit @pasted}
      on.input={@notice = ""}
    ></textarea>
    <button><Icon name={icons.download}/>"Load"</button>
    <p id="loaded" role="status">{@notice}</p>
  </form>
}

// Gives the sentence that says what happened.
fn load(pasted: Str) -> Text {
  theirs = read_code(pasted) catch refusal { return reason_for(refusal) }
  if ledger.is_stuck {
    return "Nothing was loaded, since this tab can't save. Reload, and try again."
  }

  if not has_room_for(theirs) {
    return "Nothing was loaded, since this browser has no room to save it."
  }

  before = take_in(theirs) else return "That code couldn't all be saved. Reload, and try again."
  news_of(before, theirs)
}

// Gives what was here just before, or none if the code couldn't all be saved.
fn take_in(theirs: Carried) -> Carried? {
  banquets = try ledger.take_in(theirs.banquets)
  progress = try earnings.take_in(theirs.progress)
  Carried { progress, banquets }
}

// This is more characters than it takes to save every order's hearts and any count of surprises.
const room_for_progress = 1000

// A code is saved in two slots, and each keeps a change that it couldn't save. So the room is tried
// first, with at least as much text as they could gain.
fn has_room_for(theirs: Carried) -> Bool {
  filler = json.encode(theirs.banquets) + " ".repeat(room_for_progress)
  has_room = Storage.set(:local, "room", filler)
  _ = Storage.set(:local, "room", none)
  has_room
}
