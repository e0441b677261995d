// The code that carries a player's progress to another device. It's a row of numbers between
// hyphens: the menu's hearts, the count of surprises, the count of banquets, each banquet, and a
// checksum. Players keep their codes, so a new layout or a change to the menu needs a new prefix.
import crc
import unicode
import ./banquet { Banquet, Banquets, dozen }
import ./course { course_count }
import ./menu { recipes }
import ./progress { Progress }
import ./verdict { Hearts }

const prefix = "pudding1"

// What a code holds.
pub data Carried { progress: Progress, banquets: Banquets }

pub type Refusal = empty | damaged

pub fn Carried.code(self) -> Text {
  claim result.parts('-').size == @banquets.number() + 5
  claim parsed_int(result.parts('-')[1]) == pack_hearts(@progress.menu_hearts())
  claim parsed_int(result.parts('-')[2]) == Int(@progress.surprises)
  claim every at, banquet in @banquets.all {
    parsed_int(result.parts('-')[at + 4]) == pack(banquet)
  }

  var numbers = @numbers()
  numbers.push(crc.crc32(0, spell(numbers)))
  spell(numbers)
}

fn Carried.numbers(self) -> List<Int> {
  [pack_hearts(@progress.menu_hearts()), Int(@progress.surprises), @banquets.number()]
    + @banquets.all.map(pack)
}

// After the prefix, the text's parts read as these numbers.
spec fn spells(text: [u8], numbers: [Int]) -> Bool {
  parts = text.parts('-')
  parts.size == numbers.size + 1
    and every at, number in numbers { parsed_int(parts[at + 1]) == number }
}

fn spell(numbers: [Int]) -> Text {
  proved require every number in numbers { number >= 0 }
  claim spells(result, numbers)

  var text: Text = prefix
  for number in numbers { text.add("-{number}") }

  text
}

pub fn read_code(pasted: Str) -> Carried {
  code = without_spaces(pasted)
  if code.is_empty() { fail Refusal.empty }
  decode(code) else fail Refusal.damaged
}

// Some programs wrap a long word by putting invisible characters in it.
fn without_spaces(text: Str) -> Text {
  var kept = ""
  for letter in text.chars {
    if not letter.is_space() and not unicode.is_default_ignorable(letter) { kept.push_char(letter) }
  }

  kept
}

// Writing the code again checks its prefix, its count and its checksum all at once.
fn decode(code: Str) -> Carried? {
  numbers = code.split('-').list().map(part => part.to_int())
  if numbers.size < 5 { return none }
  hearts = unpack_hearts(try u32.of(try numbers[1]), recipes.size)
  carried = Carried {
    progress: Progress.of(hearts, try u32.of(try numbers[2])),
    banquets: try Banquets.of(try unpack_all(numbers[4..numbers.size - 1])),
  }

  if carried.code() == code { carried } else { none }
}

fn unpack_all(numbers: [Int?]) -> List<Banquet>? {
  claim (result is not none) == every number in numbers { unpack(number) is not none }
  claim if result is some(all) {
    all.size == numbers.size and every at, number in numbers { unpack(number) == all[at] }
  }

  var all = List<Banquet>()
  for number in numbers { all.push(try unpack(number)) }
  all
}

// How many values a banquet's count of puddings can take, and how many its two flags can.
const pudding_values = dozen + 1
const flag_values = 4

// Each field is multiplied by how many values those after it can take.
fn pack(banquet: Banquet) -> Int {
  flags = (if banquet.is_angle_set { 2 } else { 0 }) + (if banquet.has_left { 1 } else { 0 })
  with_puddings = pack_hearts(banquet.hearts) * pudding_values + banquet.puddings
  (with_puddings * course_count + banquet.course) * flag_values + flags
}

fn unpack(found: Int?) -> Banquet? {
  number = try u32.of(try found)
  with_puddings = number / flag_values / course_count
  banquet = Banquet {
    hearts: unpack_hearts(with_puddings / pudding_values, course_count),
    puddings: with_puddings % pudding_values,
    course: number / flag_values % course_count,
    is_angle_set: number / 2 % 2 == 1,
    has_left: number % 2 == 1,
  }

  if banquet.could_have_been_played() { banquet } else { none }
}

// Hearts are the digits of a number in base 4, from the lowest.
fn pack_hearts(hearts: [Hearts]) -> Int {
  var number = 0
  for earned in reverse hearts { number = number * 4 + earned }
  number
}

fn unpack_hearts(number: u32, count: Size) -> List<Hearts> {
  require count <= 16
  claim never panics
  claim result.size == count and every at, earned in result { earned == (number >> (2 * at)) % 4 }

  List.filled_by(count, i => (number >> (2 * i)) % 4)
}

proof fn digits_read_back(hearts: [Hearts], at: Size) {
  require at < hearts.size <= 12
  claim (pack_hearts(hearts) >> (2 * at)) % 4 == hearts[at]

  prove pack_hearts(hearts) == hearts[0] + 4 * pack_hearts(hearts[1..])

  if at > 0 { digits_read_back(hearts[1..], at - 1) }
}

proof fn hearts_read_back(hearts: [Hearts]) {
  require hearts.size == 6 or hearts.size == 12
  claim 0 <= pack_hearts(hearts) < 1 << (2 * hearts.size)
  claim unpack_hearts(u32(pack_hearts(hearts)), hearts.size) == hearts

  prove every at, earned in hearts { (pack_hearts(hearts) >> (2 * at)) % 4 == earned } by {
    digits_read_back(hearts, at)
  }
}

proof fn banquet_reads_back(banquet: Banquet) {
  require banquet.could_have_been_played()
  claim 0 <= pack(banquet) < 1 << 24 and unpack(pack(banquet)) == banquet

  hearts_read_back(banquet.hearts)
}

// A code gives back just what it was made from, if its banquets could have been played.
pub proof fn code_reads_back(carried: Carried) {
  require every banquet in carried.banquets.all { banquet.could_have_been_played() }
  claim if carried.code() returns code {
    if decode(code) returns found {
      found is some(back)
        and back.progress.menu_hearts() == carried.progress.menu_hearts()
        and back.progress.surprises == carried.progress.surprises
        and back.banquets == carried.banquets
    }
  }

  hearts_read_back(carried.progress.menu_hearts())
  prove every banquet in carried.banquets.all {
    0 <= pack(banquet) < 1 << 24 and unpack(pack(banquet)) == banquet
  } by {
    banquet_reads_back(banquet)
  }
}
