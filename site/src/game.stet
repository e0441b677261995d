// The state of the game.
import widgets/dialog
import ./clock
import ./earnings
import ./ledger
import ./receipt { Receipt, settle }
import ./rules/banquet { Banquets }
import ./rules/code { Carried }
import ./rules/cut { Cut }
import ./rules/menu { recipes }
import ./rules/progress { Progress }
import ./rules/round { Round }
import ./rules/ticket { Ticket }
import ./rules/verdict { Hearts }
import ./viewpoint

pub type Phase = aiming | parting | revealed

pub var round = Round(earnings.progress.next_ticket())
pub var is_hint_shown = false
pub var is_ending_shown = false

// The latest cut's.
var receipt = Receipt {}

// The banquet whose closing card was asked for. The card goes once any tab starts the next.
var closed_banquet: Int? = none

pub live ticket = @round.ticket
pub live order = @round.order
pub live recipe = @order.recipe

pub live is_last = @ticket == :menu(recipes.size - 1)
pub live is_course = @ticket is :course(_, _)

pub live phase: Phase = if @round.served is none {
  :aiming
} else if clock.seconds < clock.reveal_time {
  :parting
} else {
  :revealed
}

// An order that's judged by eye keeps its secret until the halves have parted.
pub live shown = if @phase == :parting and not @order.has_preview() { none } else { @round.shown() }

// The figures that the page shows. `hearts` is what the slice on the table has earned, and
// `is_limited` is whether the one-heart limit applies to that slice, or else to the next cut.
pub data Scoreboard { hearts: Hearts, is_limited: Bool, progress: Progress, banquets: Banquets }

// A cut is saved as it's made, but showing that before the halves part would give the verdict away.
pub live scoreboard = match @phase {
  :aiming => Scoreboard {
    hearts: 0,
    is_limited: @ticket is :course(_, _) and ledger.banquets.present().is_angle_set,
    progress: earnings.progress,
    banquets: ledger.banquets,
  }
  :parting => Scoreboard {
    hearts: @receipt.hearts,
    is_limited: @receipt.is_limited,
    progress: @receipt.progress_before,
    banquets: @receipt.banquets_before else ledger.banquets,
  }
  :revealed => Scoreboard {
    hearts: @receipt.hearts,
    is_limited: @receipt.is_limited,
    progress: earnings.progress,
    banquets: ledger.banquets,
  }
}

// A code doesn't wait for the halves to part, since it would then leave out the cut.
pub live carried = Carried.of(earnings.progress, ledger.banquets)

pub live is_banquet_over = @is_course and @scoreboard.banquets.present().is_over()

pub live is_closing_card_shown =
  @closed_banquet == @scoreboard.banquets.number() and @scoreboard.banquets.present().is_over()

// Whatever the open round has won is in the progress or the banquet. Every page test checks this.
tested claim match @ticket {
  :menu(position) => earnings.progress.hearts_for(recipes[position].name) >= @scoreboard.hearts
  :surprise(number) => @scoreboard.hearts == 0 or earnings.progress.surprises >= number
  :course(number, position) =>
    ledger.banquets.all[number - 1].hearts[position] >= @scoreboard.hearts
}

// The course on the table is always the banquet's present one, whichever tab moved on.
task follow_banquet {
  restart on ledger.banquets.ticket()

  if @is_course and @ticket != ledger.banquets.ticket() { open(ledger.banquets.ticket()) }
}

pub fn open(wanted: Ticket) {
  leave_course.stop()
  borrow_angle.stop()
  @round = Round(wanted)
  @is_hint_shown = false
  viewpoint.reset()
  clock.start_over()
}

pub fn open_next() {
  match @ticket {
    :menu(_) if @is_last => @is_ending_shown = true
    :menu(position) => open(:menu(position + 1))
    :surprise(_) => open_surprise()
    :course(_, _) => leave_course()
  }
}

pub fn open_surprise() {
  leave_ending()
  open(earnings.progress.next_surprise())
}

pub fn open_banquet() {
  leave_ending()
  if @scoreboard.banquets.present().is_over() {
    @closed_banquet = @scoreboard.banquets.number()
  } else if not @is_course {
    open(ledger.banquets.ticket())
  }
}

pub fn start_banquet(number: Int) {
  ledger.start(number)
  open_banquet()
}

pub fn leave_closing_card() { @closed_banquet = none }

action leave_course() {
  skip if running

  if @phase == :parting { return }
  (from, banquet) = (@ticket, @scoreboard.banquets.present())
  if banquet.hearts[banquet.course] == 0 {
    is_sure = await dialog.confirm(
      "Leave this course with no hearts?",
      detail: "You can't come back to it, and leftover puddings only count if all six courses pass.",
      accept: "Leave it",
      decline: "Stay",
    )

    if not is_sure { return }
  }

  ledger.move_on(from)
  if @is_banquet_over { open_banquet() }
}

pub fn leave_ending() { @is_ending_shown = false }

pub fn show_hint() { @is_hint_shown = true }

// The slide is still left to the player. In a banquet, the limit is saved before the angle is seen.
pub action borrow_angle() {
  skip if running

  if @is_course and not @scoreboard.is_limited {
    is_sure = await dialog.confirm(
      "Let the chef set the angle?",
      detail: "From then on, a cut on this course earns one heart at most.",
      accept: "Take the help",
      decline: "No, thanks",
    )

    if not is_sure or not ledger.set_angle(@ticket) { return }
  }

  aim(Cut { ..@recipe.chefs_cut, slide: @round.cut.slide })
}

pub fn aim(cut: Cut) { @round.aim(cut) }

pub fn serve() {
  if @phase != :aiming { return }
  var played = @round
  played.serve()
  @receipt = settle(played) else return
  @round = played
  viewpoint.hold_still()
  clock.start_over()
}

// Gives the progress as it was just before, or none if the code's couldn't be saved.
pub fn load(theirs: Carried) -> Carried? {
  old_banquets = try ledger.take_in(theirs.banquets)
  old_progress = try earnings.take_in(theirs)
  Carried.of(old_progress, old_banquets)
}

pub fn try_again() {
  if @phase != :revealed { return }
  @round.try_again()
  clock.start_over()
}
