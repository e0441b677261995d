// The saved banquets. Each change is made to the newest save, since this tab may be behind.
import storage
import ./rules/banquet { Banquets }
import ./rules/round { Round }
import ./rules/ticket { Ticket }

live saved = storage.slot("banquets", Banquets())

// A reload would undo a change that couldn't be saved, and so give a pudding back. The slot keeps
// such a change, so this tab shows what came before it, and makes no more until it's reloaded.
var before_failure: Banquets? = none

pub live banquets = @before_failure else @saved.value
pub live is_stuck = @before_failure is not none

// Gives the banquets as they were just before and the change's own answer, or none if the change
// wasn't saved.
fn change<Answer: Copy + Owned>(
  make_change: pure fn(edit Banquets) -> Answer,
) -> (Banquets, Answer)? {
  if @is_stuck { return none }
  (before, answer) = @saved.change(it => {
    was = copy it
    (was, make_change(edit it))
  })

  if @saved.has_failed { @before_failure = before }
  if @is_stuck { none } else { (before, answer) }
}

// Gives the banquets as they were just before, or none if the cut was refused or wasn't saved.
pub fn charge(round: Round) -> Banquets? {
  (before, is_allowed) = try change(it => it.charge(round))
  if is_allowed { before } else { none }
}

pub fn set_angle(ticket: Ticket) -> Bool { change(it => it.set_angle(ticket)) is some((_, true)) }

pub fn move_on(from: Ticket) { _ = change(it => it.move_on(from)) }

// Gives the banquets as they were just before, or none if the other's couldn't be saved.
pub fn take_in(theirs: Banquets) -> Banquets? {
  (before, _) = try change(it => it.take_in(theirs))
  before
}

pub fn start(number: Int) { _ = change(it => it.start(number)) }
