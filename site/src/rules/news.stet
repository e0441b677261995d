// What the page says once Load has been pressed.
import ./banquet { Banquets }
import ./code { Carried, Refusal }
import ./progress { Progress }

pub table reason_for(refusal: Refusal) -> Str {
  :empty   => "There's no code in the box, so paste one first."
  :damaged => "That code can't be loaded, since it's cut short or has a wrong character."
}

// What a code added to the progress that was here, and what it had that wasn't taken.
pub fn news_of(here: Carried, theirs: Carried) -> Text {
  var banquets = copy here.banquets
  banquets.take_in(theirs.banquets)
  gains = menu_gains(here.progress, here.progress.joined(theirs.progress))
    + banquet_gains(here.banquets, banquets)

  var differing = List<Int>()
  for at, other in theirs.banquets.all {
    if banquets.all.get(at) is some(kept) and not kept.continues(other) { differing.push(at + 1) }
  }

  is_held_up = differing.has(banquets.number()) and not banquets.present().is_over()
  var news: Text = if not gains.is_empty() {
    "Loaded {listed(gains)}."
  } else if is_held_up {
    "Nothing was loaded."
  } else {
    "There was nothing new in that code."
  }

  match differing {
    [] => {}
    [number] => news.add(" Banquet {number} was played differently here, and stays as it is.")
    else =>
      news.add(" {differing.size} banquets were played differently here, and stay as they are.")
  }

  if theirs.banquets.number() > banquets.number() {
    news.add(" To get the later ones, finish Banquet {banquets.number()} and load the code again.")
  }

  news
}

fn menu_gains(was: Progress, now: Progress) -> List<Text> {
  var gains = List<Text>()
  hearts = now.total() - was.total()
  if hearts > 0 {
    gains.push("{hearts.with_noun("new heart", "new hearts")} on the menu")
  }

  surprises = Int(now.surprises) - was.surprises
  if surprises > 0 {
    gains.push(surprises.with_noun("new surprise", "new surprises"))
  }

  gains
}

fn banquet_gains(was: Banquets, now: Banquets) -> List<Text> {
  var gains = List<Text>()
  finished = now.scores().size - was.scores().size
  if finished > 0 {
    gains.push(finished.with_noun("finished banquet", "finished banquets"))
  }

  if now != was and not now.present().is_over() {
    gains.push("Banquet {now.number()} at course {now.present().course + 1}")
  }

  gains
}

fn listed(items: [Text]) -> Text {
  last = items.size - 1
  if last == 0 { items[0] } else { "{items[..last].join(", ")} and {items[last]}" }
}
