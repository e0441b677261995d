// The round on the table, and what the page may show of it.
import ./clock
import ./earnings
import ./ledger
import ./receipt { Receipt, settle }
import ./rules/banquet { Banquets }
import ./rules/cut { Cut }
import ./rules/menu { recipes }
import ./rules/progress { Progress }
import ./rules/round { Round }
import ./rules/ticket { Ticket }
import ./rules/verdict { Hearts }
import ./viewpoint

pub type Phase = aiming | parting | revealed

pub var round = Round(earnings.progress.next_ticket())
pub var is_hint_shown = false

// This is the latest cut's, and only counts while its slice is on the table.
var receipt = Receipt {}

pub live ticket = @round.ticket
pub live order = @round.order
pub live recipe = @order.recipe

pub live phase: Phase = if @round.served is none {
  :aiming
} else if clock.seconds < clock.reveal_time {
  :parting
} else {
  :revealed
}

// An order that's judged by eye keeps its secret until the halves have parted.
pub live shown = if @phase == :parting and not @order.has_preview() { none } else { @round.shown() }

// The figures that the page shows. `hearts` is what the slice on the table has earned, and
// `is_limited` is whether the one-heart limit applies to that slice, or else to the next cut.
pub data Scoreboard {
  hearts: Hearts,
  is_limited: Bool,
  progress: Progress,
  banquets: Frozen<Banquets>,
}

// There's no end to the banquets, so each scoreboard shares them instead of copying them.
live saved_banquets = Frozen.of(ledger.banquets)

// A cut is saved as it's made, but showing that before the halves part would give the verdict away.
pub live scoreboard = match @phase {
  :aiming => Scoreboard {
    hearts: 0,
    is_limited: @ticket is :course(_, _) and ledger.banquets.present().is_angle_set,
    progress: earnings.progress,
    banquets: @saved_banquets,
  }
  :parting => Scoreboard {
    hearts: @receipt.hearts,
    is_limited: @receipt.is_limited,
    progress: @receipt.progress_before,
    banquets: @receipt.banquets_before else @saved_banquets,
  }
  :revealed => Scoreboard {
    hearts: @receipt.hearts,
    is_limited: @receipt.is_limited,
    progress: earnings.progress,
    banquets: @saved_banquets,
  }
}

// Whatever the open round has won is in the progress or the banquet. Every page test checks this.
tested claim match @ticket {
  :menu(position) => earnings.progress.hearts_for(recipes[position].name) >= @scoreboard.hearts
  :surprise(number) => @scoreboard.hearts == 0 or earnings.progress.surprises >= number
  :course(number, position) =>
    ledger.banquets.all[number - 1].hearts[position] >= @scoreboard.hearts
}

pub fn open(wanted: Ticket) {
  @round = Round(wanted)
  @is_hint_shown = false
  viewpoint.reset()
  clock.start_over()
}

pub fn open_surprise() { open(earnings.progress.next_surprise()) }

pub fn show_hint() { @is_hint_shown = true }

// The slide is still left to the player.
pub fn borrow_angle() { aim(Cut { ..@recipe.chefs_cut, slide: @round.cut.slide }) }

pub fn aim(cut: Cut) { @round.aim(cut) }

pub fn serve() {
  if @phase != :aiming { return }
  var played = @round
  played.serve()
  @receipt = settle(played) else return
  @round = played
  viewpoint.hold_still()
  clock.start_over()
}

pub fn try_again() {
  if @phase != :revealed { return }
  @round.try_again()
  clock.start_over()
}
