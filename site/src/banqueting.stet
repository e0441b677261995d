// Playing a banquet: following its present course, asking before a costly step, and closing it.
import widgets/dialog
import ./game
import ./ledger

// The banquet whose closing card was asked for. The card goes once any tab starts the next.
var closed_banquet: Int? = none

pub live number = game.scoreboard.banquets.number()
pub live present = game.scoreboard.banquets.present()

pub live is_on_table = game.ticket is :course(_, _)
pub live is_over_on_table = @is_on_table and @present.is_over()
pub live is_closing_card_shown = @closed_banquet == @number and @present.is_over()

// The course on the table is always the banquet's present one, whichever tab moved on.
task follow_banquet {
  restart on ledger.banquets.ticket()

  ticket = ledger.banquets.ticket()
  if @is_on_table and game.ticket != ticket { game.open(ticket) }
}

// A question is about one course, and goes when that does.
task drop_questions {
  restart on game.ticket

  leave_course.stop()
  borrow_angle.stop()
}

pub fn open() {
  if @present.is_over() {
    @closed_banquet = @number
  } else if not @is_on_table {
    game.open(ledger.banquets.ticket())
  }
}

pub fn start(next: Int) {
  ledger.start(next)
  open()
}

pub fn leave_closing_card() { @closed_banquet = none }

pub action leave_course() {
  skip if running

  if game.phase == :parting { return }
  from = game.ticket
  if @present.hearts[@present.course] == 0 {
    is_sure = await dialog.confirm(
      "Leave this course with no hearts?",
      detail: "You can't come back to it, and leftover puddings only count if all six courses pass.",
      accept: "Leave it",
      decline: "Stay",
    )

    if not is_sure { return }
  }

  ledger.move_on(from)
  if @is_over_on_table { open() }
}

// The limit is saved before the angle is seen.
pub action borrow_angle() {
  skip if running

  if not game.scoreboard.is_limited {
    is_sure = await dialog.confirm(
      "Let the chef set the angle?",
      detail: "From then on, a cut on this course earns one heart at most.",
      accept: "Take the help",
      decline: "No, thanks",
    )

    if not is_sure or not ledger.set_angle(game.ticket) { return }
  }

  game.borrow_angle()
}
