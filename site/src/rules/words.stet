// What the page says about a slice.
import ./banquet { Banquet }
import ./order { Order, Slice }
import ./verdict { Measures, Verdict, measure, pass_marks }

// The counts that a slice has to match, such as "4 sides, 1 hole".
pub fn counts(measures: Measures) -> Text {
  if measures.pieces == 0 { return "Nothing" }
  body = match measures.sides {
    some(sides) => "{sides} sides"
    none if measures.pieces > 1 => "{measures.pieces} pieces"
    none => "Curved"
  }

  if measures.holes == 0 { body } else { "{body}, {measures.holes.with_noun("hole", "holes")}" }
}

// What's right or wrong with a slice. It suits a preview as well as a cut that's been made.
pub fn explain(order: Order, slice: Slice, is_limited: Bool = false) -> Text {
  (found, wanted) = (slice.found, measure(order.request))
  match slice.verdict {
    :struck_ring => "The blade touched the ring, so the shape doesn't matter."
    :nothing_there => {
      missed = if order.recipe.subject is :only(flavor) { flavor.label } else { "pudding" }
      "The blade misses the {missed}."
    }
    :wrong_pieces =>
      "It's in {found.pieces.with_noun("piece", "pieces")}, and should be in {wanted.pieces}."
    :wrong_holes => "It has {holes(found)}, and should have {holes(wanted)}."
    :wrong_sides => match (found.sides, wanted.sides) {
      (some(has), some(needs)) => "It has {has} sides, and needs exactly {needs}."
      (none, some(needs)) => "It has a curve, and needs {needs} straight sides."
      (_, none) => "It's all straight sides, and should be curved."
    }
    :wrong_notches if wanted.notches == 0 =>
      "Its edge has {notches(found)}, and should have no notches."
    :wrong_notches => "Its edge has {notches(found)}, and should have at least {notches(wanted)}."
    :too_small => "It's too small: under half of the request's area."
    :unlike => "It needs to be {pass_marks[0]}% alike to pass."
    :accepted(_) if is_limited => "That passes, but the chef set the angle, so it earns one heart."
    :accepted(3) => "That's worth all three hearts."
    :accepted(hearts) => "That passes. Another heart takes {pass_marks[hearts]}%."
  }
}

fn holes(measures: Measures) -> Text {
  if measures.holes == 0 { "no holes" } else { measures.holes.with_noun("hole", "holes") }
}

fn notches(measures: Measures) -> Text {
  if measures.notches == 0 { "no notches" } else { measures.notches.with_noun("notch", "notches") }
}

pub table reaction(verdict: Verdict) -> Str {
  :struck_ring              => "Was that a clink? Please tell me that wasn't a clink."
  :nothing_there            => "It's very minimal. I had hoped that there'd be something to look at."
  :wrong_pieces             => "That's a different thing altogether. Is there another pudding?"
  :wrong_holes              => "Oh dear, the holes. Robin always notices holes, and that's the wrong number."
  :wrong_sides              => "Robin will count the sides. Robin always counts."
  :too_small                => "Robin will think that I'm stingy. A little more?"
  :unlike or :wrong_notches => "If I squint, I can almost… no. No, I can't."
  :accepted(1)              => "It's a bit wonky, but then so am I. Thank you!"
  :accepted(2)              => "Oh, that's lovely. I can nearly breathe again."
  :accepted(_)              => "It's perfect. I may cry into it."
}

// How a finished banquet's score is made up.
pub fn reckoning(banquet: Banquet) -> Text {
  hearts = banquet.hearts.sum().with_noun("heart", "hearts")
  puddings = banquet.puddings.with_noun("pudding", "puddings")
  if banquet.puddings == 0 { return "{hearts}, and no puddings left." }
  if banquet.is_all_passed() { return "{hearts}, plus {puddings} left." }
  "{hearts}. A course wasn't passed, so there's nothing for the {puddings} left."
}

pub fn closing_remark(banquet: Banquet) -> Text {
  match (banquet.is_all_passed(), banquet.score()) {
    (true, 24) => "Six puddings, six perfect slices. They're carrying the chef around the room!"
    (true, _) => "Every guest was served, and Robin squeezed my hand under the table."
    (false, 0) => "Nobody got any dessert. Robin is passing round a packet of mints."
    (false, _) => "Some of it was lovely. I'll tell the others that we ran out of spoons."
  }
}
