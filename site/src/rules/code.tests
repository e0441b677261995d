import ./banquet { Puddings }
import ./course { Position }

const perfect = Banquet { course: 5, puddings: 6, hearts: [3, 3, 3, 3, 3, 3], has_left: true }
const begun = Banquet { course: 1, puddings: 9, hearts: [3, 0, 0, 0, 0, 0], is_angle_set: true }

fn carrying(all: List<Banquet>) -> Carried {
  banquets = Banquets.of(all) else panic("only the last banquet may be in progress")
  Carried { progress: Progress.of([3, 0, 0, 0, 0, 0, 0, 0, 0, 0, 0, 2], 1), banquets }
}

fn with_checksum(body: Str) -> Text { "{body}-{crc.crc32(0, body)}" }

// This was worked out apart from the game. Someone may have it in a message, so it must go on
// working.
const sample = "pudding1-8388611-1-2-1277805-1158-2755311304"

test "a code's layout doesn't change, and nor does the order of the menu that it lists" {
  expect carrying([perfect, begun]).code() == sample
  expect read_code(sample) == carrying([perfect, begun])
  expect recipes.map(recipe => recipe.name).join(", ")
    == "Oval, Triangle, Two of us, Hexagon, Locket, Star, Crescent, Kite, Honeycomb, Square, Snowflake, Heart"
}

test "a code gives back what it was made from" (
  hearts: [Hearts; 12],
  surprises: u32,
  played: List<(Position, Puddings, [Hearts; 6], Bool)>,
  last: Banquet,
) {
  var all = played.map(((course, puddings, tally, is_angle_set)) => {
    Banquet {
      course,
      puddings: min(puddings, 11),
      hearts: tally.list(),
      is_angle_set,
      has_left: puddings > 0,
    }
  })

  all.push(
    if last.hearts.sum() > 0 { Banquet { ..last, puddings: min(last.puddings, 11) } } else { last }
  )
  carried = Carried { ..carrying(all), progress: Progress.of(hearts.list(), surprises) }
  expect read_code(carried.code()) == carried
}

test "the longest code after 50 banquets is one line of under 1,000 letters, digits and hyphens" {
  carried = carrying(List.filled(51, perfect))
  code = Carried { ..carried, progress: Progress.of(List.filled(12, 3), u32.max_value()) }.code()
  expect code.size < 1000 and code.bytes.all(letter => letter is 'a'..='z' | '0'..='9' | '-')
}

test "spaces and line breaks are ignored" {
  gap = each(" ", "\n", "\r\n", "\t", "\u{a0}", "\u{2028}", "\u{3000}", "\u{200b}", "\u{ad}")
  wrapped = sample.bytes.chunks(10).map(line => line.utf8_lossy()).join(gap)
  expect read_code("{gap}{wrapped}{gap}") == read_code(sample)
  expect read_code(gap) fails Refusal.empty
}

test "a code is refused if it's cut short, or any one character is changed, lost or added" {
  expect read_code("") fails Refusal.empty
  for at in 0..sample.size {
    (before, rest, after) = (sample[..at], sample[at..], sample[at + 1..])
    if at > 0 { expect read_code(before) fails Refusal.damaged }
    expect read_code("{before}{after}") fails Refusal.damaged
    for byte in u8(33)..127 {
      letter = Char(byte)
      if byte != sample[at] {
        expect read_code("{before}{letter}{after}") fails Refusal.damaged
      }

      expect read_code("{before}{letter}{rest}") fails Refusal.damaged
    }
  }
}

test "a code that no game could have written is refused, even with the right checksum" {
  expect read_code(with_checksum("pudding1-0-0-1-288"))
    == Carried { progress: Progress(), banquets: Banquets() }
  for body in [
    "pudding2-0-0-1-288", "pudding1-0-0-0", "pudding1-0-0-2-288", "pudding1-0-0-2-288-288",
    "pudding1-16777216-0-1-288", "pudding1-0-4294967296-1-288", "pudding1-0-+1-1-288",
    "pudding1-0-0-1-600", "pudding1-0-0-1-1277952", "pudding1-0-0-1-99999999999999999999999",
  ] {
    expect read_code(with_checksum(body)) fails Refusal.damaged
  }
}

test "any text is either refused or is a code" (text: Text, numbers: List<u32>) {
  forged = with_checksum("{prefix}-{numbers.map(number => "{number}").join("-")}")
  for pasted in [text, forged] {
    carried = read_code(pasted) catch _ { continue }
    expect carried.code() == without_spaces(pasted)
  }
}
