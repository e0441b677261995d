// The saved hearts and surprises, and any that this tab has yet to save.
import storage
import ./rules/progress { Progress }
import ./rules/round { Round }

// A slot whose save has failed keeps that value, and no longer hears other tabs. So one slot only
// reads, and always has what's stored, while the other does the saving.
live stored = storage.slot("pudding", Progress())
live saver = storage.slot("pudding", Progress(), shows_notice: false)

pub live progress = if @saver.has_failed {
  @stored.value.joined(@saver.value)
} else {
  @stored.value
}

live has_unsaved = @progress != @stored.value
var is_notice_dismissed = false

// Saves the change along with all that's unsaved. Gives the progress as it was just before, or none
// if that couldn't be done.
fn change(make_change: pure fn(edit Progress)) -> Progress? {
  // This tab may have missed another's save, which `set` would then erase.
  @stored.read_again()
  before = @progress
  var after = copy before
  make_change(edit after)
  if after != @stored.value { @saver.set(after) }
  @stored.read_again()
  @is_notice_dismissed = false
  if @has_unsaved { none } else { before }
}

pub fn credit(round: Round) { _ = change(it => it.credit(round)) }

pub fn retry_saving() {
  if @has_unsaved {
    _ = change(_ => {})
  }
}

pub fn take_in(theirs: Progress) -> Progress? { change(it => it.take_in(theirs)) }

// A slot's own notice doesn't come back once it's been dismissed.
pub view UnsavedNotice() {
  if @has_unsaved and not @is_notice_dismissed {
    <div class="unsaved" role="alert">
      "Your hearts couldn't be saved on this device."
      <button class="plain" on.click={@is_notice_dismissed = true}>"Dismiss"</button>
    </div>
  }
}
