// The state of the game.
import widgets/dialog
import ./clock
import ./earnings
import ./ledger
import ./rules/banquet { Banquets }
import ./rules/code { Carried }
import ./rules/cut { Cut }
import ./rules/menu { recipes }
import ./rules/progress { Progress }
import ./rules/round { Round }
import ./rules/ticket { Ticket }
import ./viewpoint

pub type Phase = aiming | parting | revealed

pub var round = Round(earnings.progress.next_ticket())
pub var is_hint_shown = false
pub var is_ending_shown = false

// The banquet whose closing card was asked for. The card goes once any tab starts the next.
var closed_banquet: Int? = none

pub live ticket = @round.ticket
pub live order = @round.order
pub live recipe = @order.recipe

pub live is_last = @ticket == :menu(recipes.size - 1)
pub live is_course = @ticket is :course(_, _)

pub live hearts = if @is_course {
  @banquets_before_cut.present().limit(@round.hearts())
} else {
  @round.hearts()
}

pub live phase: Phase = if @round.served is none {
  :aiming
} else if clock.seconds < clock.reveal_time {
  :parting
} else {
  :revealed
}

// An order that's judged by eye keeps its secret until the halves have parted.
pub live shown = if @phase == :parting and not @order.has_preview() { none } else { @round.shown() }

// Hearts are saved as soon as they're won, but showing them then would give the verdict away.
var progress_before_cut = Progress()
pub live progress = if @phase == :parting { @progress_before_cut } else { earnings.progress }

// So would a banquet's puddings.
var banquets_before_cut = Banquets()

pub live banquets = if @is_course and @phase == :parting {
  @banquets_before_cut
} else {
  ledger.banquets
}

// A code doesn't wait for the halves to part, since it would then leave out the cut.
pub live carried = Carried.of(earnings.progress, ledger.banquets)

pub live is_banquet_over = @is_course and @banquets.present().is_over()

pub live is_closing_card_shown =
  @closed_banquet == @banquets.number() and @banquets.present().is_over()

// Whether the one-heart limit applies to the slice on the table, or else to the next cut.
pub live is_limited = @is_course
  and (if @phase == :aiming { @banquets } else { @banquets_before_cut }).present().is_angle_set

// Whatever the open round has won is in the progress or the banquet. Every page test checks this.
tested claim match @ticket {
  :menu(position) => earnings.progress.hearts_for(recipes[position].name) >= @hearts
  :surprise(number) => @hearts == 0 or earnings.progress.surprises >= number
  :course(number, position) => ledger.banquets.all[number - 1].hearts[position] >= @hearts
}

// The course on the table is always the banquet's present one, whichever tab moved on.
task follow_banquet {
  restart on ledger.banquets.ticket()

  if @is_course and @ticket != ledger.banquets.ticket() { open(ledger.banquets.ticket()) }
}

pub fn open(wanted: Ticket) {
  leave_course.stop()
  borrow_angle.stop()
  @round = Round(wanted)
  @is_hint_shown = false
  viewpoint.reset()
  clock.start_over()
}

pub fn open_next() {
  match @ticket {
    :menu(_) if @is_last => @is_ending_shown = true
    :menu(position) => open(:menu(position + 1))
    :surprise(_) => open_surprise()
    :course(_, _) => leave_course()
  }
}

pub fn open_surprise() {
  leave_ending()
  open(earnings.progress.next_surprise())
}

pub fn open_banquet() {
  leave_ending()
  if @banquets.present().is_over() {
    @closed_banquet = @banquets.number()
  } else if not @is_course {
    open(ledger.banquets.ticket())
  }
}

pub fn start_banquet(number: Int) {
  ledger.start(number)
  open_banquet()
}

pub fn leave_closing_card() { @closed_banquet = none }

action leave_course() {
  skip if running

  if @phase == :parting { return }
  (from, banquet) = (@ticket, @banquets.present())
  if banquet.hearts[banquet.course] == 0 {
    is_sure = await dialog.confirm(
      "Leave this course with no hearts?",
      detail: "You can't come back to it, and leftover puddings only count if all six courses pass.",
      accept: "Leave it",
      decline: "Stay",
    )

    if not is_sure { return }
  }

  ledger.move_on(from)
  if @is_banquet_over { open_banquet() }
}

pub fn leave_ending() { @is_ending_shown = false }

pub fn show_hint() { @is_hint_shown = true }

// The slide is still left to the player. In a banquet, the limit is saved before the angle is seen.
pub action borrow_angle() {
  skip if running

  if @is_course and not @is_limited {
    is_sure = await dialog.confirm(
      "Let the chef set the angle?",
      detail: "From then on, a cut on this course earns one heart at most.",
      accept: "Take the help",
      decline: "No, thanks",
    )

    if not is_sure or not ledger.set_angle(@ticket) { return }
  }

  aim(Cut { ..@recipe.chefs_cut, slide: @round.cut.slide })
}

pub fn aim(cut: Cut) { @round.aim(cut) }

pub fn serve() {
  if @phase != :aiming { return }
  var played = @round
  played.serve()

  // A course's slice is only served once it has been paid for.
  if @is_course { @banquets_before_cut = ledger.charge(played) else return }
  viewpoint.hold_still()
  @round = played
  clock.start_over()
  @progress_before_cut = earnings.progress
  if @hearts > 0 { earnings.credit(@round) }
}

// Gives the progress as it was just before, or none if the code's couldn't be saved.
pub fn load(theirs: Carried) -> Carried? {
  old_banquets = try ledger.take_in(theirs.banquets)
  old_progress = try earnings.take_in(theirs)
  Carried.of(old_progress, old_banquets)
}

pub fn try_again() {
  if @phase != :revealed { return }
  @round.try_again()
  clock.start_over()
}
