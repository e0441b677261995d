// The code that carries a player's progress to another device. It's a row of numbers between
// hyphens: the menu's hearts, the count of surprises, the count of banquets, each banquet, and a
// checksum. Players keep their codes, so a new layout or a change to the menu needs a new prefix.
import crc
import unicode
import ./banquet { Banquet, Banquets, Puddings, Tally, dozen }
import ./course { Position, course_count }
import ./menu { recipes }
import ./progress { MenuHearts, Progress }
import ./verdict { Hearts }

const prefix = "pudding1"

// What a code holds.
pub data Carried { hearts: MenuHearts, surprises: u32, banquets: Banquets }

pub type Refusal = empty | damaged

pub fn Carried.of(progress: Progress, banquets: Banquets) -> Carried {
  Carried { hearts: progress.menu_hearts(), surprises: progress.surprises, banquets }
}

pub fn Carried.code(self) -> Text {
  var body = "{prefix}-{pack_hearts(@hearts)}-{@surprises}-{@banquets.number()}"
  for banquet in @banquets.all { body.add("-{pack(banquet)}") }
  "{body}-{crc.crc32(0, body)}"
}

pub fn read_code(pasted: Str) -> Carried {
  code = without_spaces(pasted)
  if code.is_empty() { fail Refusal.empty }
  decode(code) else fail Refusal.damaged
}

// Some programs wrap a long word by putting invisible characters in it.
fn without_spaces(text: Str) -> Text {
  var kept = ""
  for letter in text.chars {
    if not letter.is_space() and not unicode.is_default_ignorable(letter) { kept.push_char(letter) }
  }

  kept
}

// Writing the code again checks its prefix, its count and its checksum all at once.
fn decode(code: Str) -> Carried? {
  claim if result is some(carried) { carried.code() == code }

  parts = code.split('-').list()
  if parts.size < 5 { return none }
  var all = List<Banquet>()
  for part in parts[4..parts.size - 1] { all.push(try unpack(try number_in(part))) }
  carried = Carried {
    hearts: unpack_hearts(try number_in(parts[1]), recipes.size),
    surprises: try number_in(parts[2]),
    banquets: try Banquets.of(all),
  }

  if carried.code() == code { carried } else { none }
}

fn number_in(part: Str) -> u32? { u32.of(try part.to_int()) }

fn pack(banquet: Banquet) -> Int {
  flags = (if banquet.is_angle_set { 2 } else { 0 }) + (if banquet.has_left { 1 } else { 0 })
  ((pack_hearts(banquet.hearts) * 13 + banquet.puddings) * 6 + banquet.course) * 4 + flags
}

// Gives none for a banquet that has hearts, but has used no pudding.
fn unpack(number: u32) -> Banquet? {
  banquet = Banquet {
    hearts: unpack_hearts(number / 4 / 6 / 13, course_count),
    puddings: number / 4 / 6 % 13,
    course: number / 4 % 6,
    is_angle_set: number / 2 % 2 == 1,
    has_left: number % 2 == 1,
  }

  if banquet.continues(Banquet {}) { banquet } else { none }
}

// Hearts are the digits of a number in base 4, from the lowest.
fn pack_hearts(hearts: [Hearts]) -> Int {
  var number = 0
  for earned in reverse hearts { number = number * 4 + earned }
  number
}

fn unpack_hearts(number: u32, count: Size) -> List<Hearts> {
  List.filled_by(count, i => (number >> (2 * i)) % 4)
}
