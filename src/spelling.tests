import random
import ./request { Mistake, Name, Request }
import ./samples { delivery, request_for, request_with_serials, school }

// Lists the two in each place where repeats are looked for. All have to refuse the second, or else
// all accept it. A serial number can't have a comma, so one with a comma is only tried as a school.
fn count_as_one(first: Str, again: Str) -> Bool {
  var places: List<(Request, Mistake)> = [
    (request_for([school(first), school(again)], []), :repeated_school(again)),
  ]
  if not again.contains(",") and not again.contains("\u{ff0c}") {
    gone = delivery("Hill", 1, [first])
    places.extend([
      (request_with_serials([first, again]), :repeated_serial(again)),
      (request_with_serials([again], [gone]), :already_delivered(again, "Hill", 1)),
      (request_with_serials([], [gone, delivery("Lake", 2, [again])]), :repeated_serial(again)),
    ])
  }

  are_one = key(first) == key(again)
  for (request, mistake) in places {
    if are_one {
      expect request.validate() fails mistake
    } else {
      expect request.validate() succeeds
    }
  }

  are_one
}

test "an accent counts, but how it was typed doesn't" {
  expect not count_as_one("École", "Ecole")
  expect count_as_one("École", "E\u{301}cole")
}

test "a character that can't be seen doesn't make a second machine, or a second school" {
  expect count_as_one("SN 1", each("\u{feff}SN 1", "SN 1\u{200b}", "SN\u{a0}1", "SN  1"))
}

fn chars_with(property: Str) -> List<Char> {
  ranges = unicode.property_ranges(property) else panic("Unicode has this property")
  var chars = List<Char>()
  for range in ranges.chunks(2) {
    for code in range[0]..=range[1] { chars.push(Char.of(u32(code)) else panic("a character")) }
  }

  chars
}

test "nothing that's invisible, and no kind of space, tells two serial numbers apart" {
  spaces = chars_with("White_Space")
  for space in spaces {
    expect count_as_one("SN 1", "{space}SN{space}{space}1{space}")
    expect count_as_one("SN1", "S{space}N1")
  }

  for unseen in chars_with("Default_Ignorable_Code_Point") + chars_with("Control") {
    if spaces.has(unseen) { continue }
    expect Name.of(" {unseen}") is none
    for (before, after) in [("", " SÉ 1"), ("SE", "\u{301} 1"), ("SÉ ", " 1"), ("SÉ 1", "")] {
      expect count_as_one("SÉ 1", "{before}{unseen}{after}")
    }
  }
}

test "any letter, digit or sign tells two names apart" {
  for seen in ["Lu", "Ll", "Nd", "P", "S"].flat_map(category => chars_with(category)) {
    expect not count_as_one("SN1", "SN{seen}1")
  }
}

fn chars_from(first: Int, last: Int) -> List<Char> {
  List.filled_by(last - first + 1, at => Char.of(u32(first + at)) else panic("a character"))
}

test "no character differs from itself in another case" {
  for char in chars_with("Cased") {
    for other in [unicode.upper_char(char), unicode.lower_char(char), unicode.title_char(char)] {
      expect count_as_one("S{char}1", "S{other}1")
    }
  }
}

test "just the dashes and the minus sign count as a hyphen" {
  dashes = chars_with("Dash_Punctuation") + ['\u{2212}']
  for sign in chars_with("P") + chars_with("S") {
    expect count_as_one("B-1", "B{sign}1") == dashes.has(sign)
  }
}

test "each full-width character counts as its ordinary one" {
  for wide in chars_from(0xff01, 0xff60) + chars_from(0xffe0, 0xffe6) {
    // NFKC goes on to take the ordinary macron apart.
    ordinary = if wide == '\u{ffe3}' { "\u{af}" } else { unicode.nfkc("{wide}") }
    expect count_as_one("S{ordinary}1", "S{wide}1")
  }
}

// The spellings in a row count as the same, and differ from those in any other row.
const spellings: List<List<Text>> = [
  ["i", "I", "ı", "İ", "I\u{307}", "i\u{307}", "\u{ff29}", "\u{ff49}\u{307}"],
  ["í", "Í", "ı\u{301}", "İ\u{301}"],
  ["ị", "Ị", "ı\u{323}", "İ\u{323}"],
  ["l", "L"],
  ["z", "Z", "\u{ff3a}"],
  ["ż", "Ż", "\u{ff3a}\u{307}", "z\u{200b}\u{307}"],
  ["o", "O", "\u{ff4f}"],
  ["0", "\u{ff10}"],
  ["1", "\u{ff11}"],
  ["\u{b9}"],
  ["-", "\u{2011}", "\u{2014}", "\u{2212}", "\u{ff0d}"],
  ["--", "\u{2013}-"],
  ["_", "\u{ff3f}"],
]

const gaps: List<Text> = ["", "", " ", "  ", "\t", "\u{a0}", "\u{3000}", "\u{200b}", "\u{ad}"]

fn typed(edit rng: random.Rng, rows: [Int]) -> Text {
  var text = copy gaps[rng.below(gaps.size)]
  for row in rows {
    text.add(spellings[row][rng.below(spellings[row].size)])
    text.add(gaps[rng.below(gaps.size)])
  }

  text
}

test "two spellings are refused as a repeat just when they count as the same" (seed: u32) {
  var rng = random.new(seed)
  rows = List.filled_by(rng.between(1, 5), _ => rng.below(spellings.size))
  var other_rows = copy rows
  if rng.chance(0.5) { other_rows[rng.below(rows.size)] = rng.below(spellings.size) }

  expect count_as_one(typed(edit rng, rows), typed(edit rng, other_rows)) == (rows == other_rows)
}
