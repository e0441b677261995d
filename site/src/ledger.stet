// The saved banquets. Each change is made to the newest save, since this tab may be behind.
import storage
import ./rules/banquet { Banquets }
import ./rules/round { Round }
import ./rules/ticket { Ticket }

live saved = storage.slot("banquets", Banquets())

// A reload would undo a change that couldn't be saved, and so give a pudding back. The slot keeps
// such a change, so this tab shows what came before it, and makes no more until it's reloaded.
var before_failure: Banquets? = none

pub live banquets = @before_failure else @saved.value
pub live is_stuck = @before_failure is not none

// Gives the banquets as they were just before, or none if the change was refused or wasn't saved.
fn change(make_change: pure fn(edit Banquets) -> Bool) -> Banquets? {
  if @is_stuck { return none }
  (before, is_allowed) = @saved.change(it => {
    was = copy it
    (was, make_change(edit it))
  })

  if @saved.has_failed { @before_failure = before }
  if is_allowed and not @is_stuck { before } else { none }
}

pub fn charge(round: Round) -> Banquets? { change(it => it.charge(round)) }

pub fn set_angle(ticket: Ticket) -> Bool { change(it => it.set_angle(ticket)) is not none }

pub fn move_on(from: Ticket) {
  _ = change(it => {
    it.move_on(from)
    true
  })
}

pub fn take_in(theirs: Banquets) -> Banquets? {
  change(it => {
    it.take_in(theirs)
    true
  })
}

pub fn start(number: Int) {
  _ = change(it => {
    it.start(number)
    true
  })
}
