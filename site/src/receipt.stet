// Saving a cut as it's made.
import ./earnings
import ./ledger
import ./rules/banquet { Banquets }
import ./rules/progress { Progress }
import ./rules/round { Round }
import ./rules/verdict { Hearts }

// What a cut earned, and how things stood just before it. Only a course's cut changes the banquets,
// so only its receipt has them.
pub data Receipt {
  hearts: Hearts = 0,
  is_limited: Bool = false,
  progress_before: Progress = Progress(),
  banquets_before: Frozen<Banquets>? = none,
}

// Gives none if the slice mustn't be served.
pub fn settle(round: Round) -> Receipt? {
  if round.ticket is :course(_, _) { settle_course(round) } else { settle_order(round) }
}

fn settle_order(round: Round) -> Receipt {
  receipt = Receipt { hearts: round.hearts(), progress_before: earnings.progress }
  if receipt.hearts > 0 { earnings.credit(round) }
  receipt
}

// A course's slice is only served once it has been paid for. Its limit is the one that was in force
// then, whatever another tab does afterward.
fn settle_course(round: Round) -> Receipt? {
  before = try ledger.charge(round)
  receipt = Receipt {
    hearts: before.present().limit(round.hearts()),
    is_limited: before.present().is_angle_set,
    progress_before: earnings.progress,
    banquets_before: Frozen.of(before),
  }

  // A course adds nothing to the menu's hearts, but winning one is another chance to save them.
  if receipt.hearts > 0 { earnings.retry_saving() }
  receipt
}
