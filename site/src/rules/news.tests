import ./banquet { Banquet }

const perfect = Banquet { course: 5, puddings: 6, hearts: [3, 3, 3, 3, 3, 3], has_left: true }
const ruined = Banquet { puddings: 0 }
const begun = Banquet { course: 1, puddings: 9, hearts: [2, 0, 0, 0, 0, 0] }

fn player(all: List<Banquet>, oval: u8 = 0, heart: u8 = 0, surprises: u32 = 0) -> Carried {
  banquets = Banquets.of(all) else panic("only the last banquet may be in progress")
  Carried {
    progress: Progress.of([oval, 0, 0, 0, 0, 0, 0, 0, 0, 0, 0, heart], surprises),
    banquets,
  }
}

test "only what's new is counted" {
  here = player([perfect, begun], oval: 3, heart: 1, surprises: 4)
  theirs = player(
    [perfect, Banquet { ..begun, puddings: 0 }, ruined, begun],
    oval: 1,
    heart: 2,
    surprises: 6,
  )
  expect news_of(here, theirs)
    == "Loaded 1 new heart on the menu, 2 new surprises, 2 finished banquets and Banquet 4 at course 2."
  expect news_of(theirs, here) == "Loaded 2 new hearts on the menu."
  expect news_of(here, here) == "There was nothing new in that code."
  expect news_of(here, player([Banquet {}])) == "There was nothing new in that code."
}

test "a finished banquet that was played differently is mentioned" {
  expect news_of(player([ruined]), player([perfect, begun]))
    == "Loaded Banquet 2 at course 2. Banquet 1 was played differently here, and stays as it is."
  expect news_of(player([ruined, ruined]), player([perfect, perfect]))
    == "There was nothing new in that code. 2 banquets were played differently here, and stay as they are."
}

test "if the banquet in progress holds up later ones, the player is told how to get them" {
  differs = "Nothing was loaded. Banquet 1 was played differently here, and stays as it is."
  expect news_of(player([begun]), player([perfect])) == differs
  expect news_of(player([begun]), player([perfect, begun]))
    == "{differs} To get the later ones, finish Banquet 1 and load the code again."
}
