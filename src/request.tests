import random
import unicode
import ./samples { batch, delivery, request_for, request_with_serials, school }

const small = """
  \{
    "models": \{"T1": \{"kind": "desktop", "watts": 60, "connectors": ["vga"]}},
    "donors": \{"Bank": [\{"regions": ["North"]}]},
    "inventory": [\{"donor": "Bank", "model": "T1", "serials": ["A1"]}],
    "schools": [\{"name": "Hill", "region": "North", "pupils": 90, "class_size": 30,
      "working_computers": 2, "supply": "solar", "available_watts": 400}]
  }
  """

fn refused_at(before: Str, after: Str) -> Text {
  _ = json.decode_strict<Request>(small.replace(before, after)) catch e { return "{e.path}" }
  "accepted"
}

test "a request is read from JSON" {
  read = json.decode_strict<Request>(small)
  read.validate()
  expect read.donors.get("Bank") == [Condition.regions(["North"])]
  expect read.schools[0].waiting_credit == 0 and read.policy.pupils_per_seat == 2
  expect read.round == 1 and read.delivered.is_empty()
}

test "impossible figures are refused where they come in" {
  expect refused_at("60", "0") == "models.T1.watts"
  expect refused_at("400", "-1") == "schools[0].available_watts"
  expect refused_at("90", "1000000001") == "schools[0].pupils"
  expect refused_at("30", "91") == "schools[0]"
  expect refused_at(`["vga"]`, "[]") == "models.T1"
  expect refused_at("A1", " ") == "inventory[0].serials[0]"
}

test "a donor's condition can't be lost to a slip" {
  expect refused_at("regions", "region").starts_with("donors.Bank")
  expect refused_at(`[{"regions": ["North"]}]`, "null").starts_with("donors.Bank")
  expect refused_at(`["North"]}`, `["North"], "tags": ["public"]}`).starts_with("donors.Bank")
  expect refused_at(`["North"]}]`, `["North"]}], "Bank": []`).starts_with("donors")
}

test "a batch has to name a known model and donor" {
  expect request_for([], [batch(1, "slab")]).validate() fails :unknown_model("slab")
  expect request_for([], [batch(1, "led", "who")]).validate() fails :unknown_donor("who")
}

test "a serial number or a school can't be listed twice, however it's typed" {
  again = each("open-led-1", "OPEN-LED-1", " open-led-1")
  inventory = [batch(1, "led"), Batch { donor: "civic", model: "crt", serials: [again] }]
  expect request_for([], inventory).validate() fails :repeated_serial(again)
  expect request_for([school("Hill"), school("hill ")], []).validate() fails :repeated_school(
    "hill "
  )
}

test "an accent counts, but how it was typed doesn't" {
  expect not count_as_one("École", "Ecole")
  expect count_as_one("École", "E\u{301}cole")
}

test "a character that can't be seen doesn't make a second machine, or a second school" {
  expect count_as_one("SN 1", each("\u{feff}SN 1", "SN 1\u{200b}", "SN\u{a0}1", "SN  1"))
}

test "nor does it make a serial number by itself" {
  expect refused_at("A1", "\u{200e}") == "inventory[0].serials[0]"
}

fn chars_with(property: Str) -> List<Char> {
  ranges = unicode.property_ranges(property) else panic("Unicode has this property")
  var chars = List<Char>()
  for range in ranges.chunks(2) {
    for code in range[0]..=range[1] { chars.push(Char.of(u32(code)) else panic("a character")) }
  }

  chars
}

// Lists the two in each place where repeats are looked for. All have to refuse the second, or else
// all accept it. A serial number can't have a comma, so one with a comma is only tried as a school.
fn count_as_one(first: Str, again: Str) -> Bool {
  var places: List<(Request, Mistake)> = [
    (request_for([school(first), school(again)], []), :repeated_school(again)),
  ]
  if not again.contains(",") and not again.contains("\u{ff0c}") {
    gone = delivery("Hill", 1, [first])
    places.extend([
      (request_with_serials([first, again]), :repeated_serial(again)),
      (request_with_serials([again], [gone]), :already_delivered(again, "Hill", 1)),
      (request_with_serials([], [gone, delivery("Lake", 2, [again])]), :repeated_serial(again)),
    ])
  }

  are_one = spelling.key(first) == spelling.key(again)
  for (request, mistake) in places {
    if are_one {
      expect request.validate() fails mistake
    } else {
      expect request.validate() succeeds
    }
  }

  are_one
}

test "nothing that's invisible, and no kind of space, tells two serial numbers apart" {
  spaces = chars_with("White_Space")
  for space in spaces {
    expect count_as_one("SN 1", "{space}SN{space}{space}1{space}")
    expect count_as_one("SN1", "S{space}N1")
  }

  for unseen in chars_with("Default_Ignorable_Code_Point") + chars_with("Control") {
    if spaces.has(unseen) { continue }
    expect Name.of(" {unseen}") is none
    for (before, after) in [("", " SÉ 1"), ("SE", "\u{301} 1"), ("SÉ ", " 1"), ("SÉ 1", "")] {
      expect count_as_one("SÉ 1", "{before}{unseen}{after}")
    }
  }
}

test "any letter, digit or sign does" {
  for seen in ["Lu", "Ll", "Nd", "P", "S"].flat_map(category => chars_with(category)) {
    expect not count_as_one("SN1", "SN{seen}1")
  }
}

fn chars_from(first: Int, last: Int) -> List<Char> {
  List.filled_by(last - first + 1, at => Char.of(u32(first + at)) else panic("a character"))
}

test "no character differs from itself in another case" {
  for char in chars_with("Cased") {
    for other in [unicode.upper_char(char), unicode.lower_char(char), unicode.title_char(char)] {
      expect count_as_one("S{char}1", "S{other}1")
    }
  }
}

test "just the dashes and the minus sign count as a hyphen" {
  dashes = chars_with("Dash_Punctuation") + ['\u{2212}']
  for sign in chars_with("P") + chars_with("S") {
    expect count_as_one("B-1", "B{sign}1") == dashes.has(sign)
  }
}

test "each full-width character counts as its ordinary one" {
  for wide in chars_from(0xff01, 0xff60) + chars_from(0xffe0, 0xffe6) {
    // NFKC goes on to take the ordinary macron apart.
    ordinary = if wide == '\u{ffe3}' { "\u{af}" } else { unicode.nfkc("{wide}") }
    expect count_as_one("S{ordinary}1", "S{wide}1")
  }
}

// The spellings in a row count as the same, and differ from those in any other row.
const spellings: List<List<Text>> = [
  ["i", "I", "ı", "İ", "I\u{307}", "i\u{307}", "\u{ff29}", "\u{ff49}\u{307}"],
  ["í", "Í", "ı\u{301}", "İ\u{301}"],
  ["ị", "Ị", "ı\u{323}", "İ\u{323}"],
  ["l", "L"],
  ["z", "Z", "\u{ff3a}"],
  ["ż", "Ż", "\u{ff3a}\u{307}", "z\u{200b}\u{307}"],
  ["o", "O", "\u{ff4f}"],
  ["0", "\u{ff10}"],
  ["1", "\u{ff11}"],
  ["\u{b9}"],
  ["-", "\u{2011}", "\u{2014}", "\u{2212}", "\u{ff0d}"],
  ["--", "\u{2013}-"],
  ["_", "\u{ff3f}"],
]

const gaps: List<Text> = ["", "", " ", "  ", "\t", "\u{a0}", "\u{3000}", "\u{200b}", "\u{ad}"]

fn typed(edit rng: random.Rng, rows: [Int]) -> Text {
  var text = copy gaps[rng.below(gaps.size)]
  for row in rows {
    text.add(spellings[row][rng.below(spellings[row].size)])
    text.add(gaps[rng.below(gaps.size)])
  }

  text
}

test "two spellings are refused as a repeat just when they count as the same" (seed: u32) {
  var rng = random.new(seed)
  rows = List.filled_by(rng.between(1, 5), _ => rng.below(spellings.size))
  var other_rows = copy rows
  if rng.chance(0.5) { other_rows[rng.below(rows.size)] = rng.below(spellings.size) }

  expect count_as_one(typed(edit rng, rows), typed(edit rng, other_rows)) == (rows == other_rows)
}

test "a serial number that has gone is refused, as it's spelled in the inventory" {
  record = [delivery("Hill", 1, ["A"]), delivery("Lake", 9, ["B", "SN 1"]), delivery("Elm", 2, [])]
  again = each("SN 1", " sn 1", "\u{feff}SN\u{a0}1", "SN1")
  restocked = request_with_serials(["SN-1", again], record)
  expect restocked.validate() fails :already_delivered(again, "Lake", 9)
  expect request_with_serials(["SN-1"], record).validate() succeeds
}

test "a serial number can't be in the record twice, in one entry or in two" {
  again = each("SN 1", "sn 1 ", "SN 1\u{200b}")
  in_one = [delivery("Hill", 1, ["SN 1", again])]
  in_two = [delivery("Hill", 1, ["SN 1"]), delivery("Lake", 2, [again])]
  expect request_with_serials([], in_one).validate() fails :repeated_serial(again)
  expect request_with_serials([], in_two).validate() fails :repeated_serial(again)
}

test "a serial number can't have a comma, but any other name can" {
  pasted = each("A1, A2", ",", "A1\u{ff0c}")
  expect request_with_serials(["A1", pasted]).validate() fails :comma_in_serial(pasted)
  recorded = request_with_serials([], [delivery("Hill", 1, [pasted])])
  expect recorded.validate() fails :comma_in_serial(pasted)

  entry = Delivery { school: pasted, round: 1, donor: pasted, model: pasted, serials: ["A1"] }
  named = Request { ..request_with_serials([], [entry]), schools: [school(pasted)] }
  expect named.validate() succeeds
}

test "rounds count from 1, and a serial number in the record can't be blank" {
  entry = `{"school": "Elm", "round": 7, "donor": "Mill", "model": "T0", "serials": ["B1"]}`
  (round, listed, path) = each(
    (1, entry, "accepted"),
    (0, entry, "round"),
    (1_000_000_001, entry, "round"),
    (1, entry.replace("7", "0"), "delivered[0].round"),
    (1, entry.replace("B1", " "), "delivered[0].serials[0]"),
  )
  expect refused_at(`"models"`, "\"round\": {round}, \"delivered\": [{listed}], \"models\"") == path
}

test "a school can't be overdue with no credit" {
  expect refused_at(`"models"`, `"policy": {"overdue_at": 0}, "models"`) == "policy.overdue_at"
  expect refused_at(`"models"`, `"policy": {"overdue_at": 1}, "models"`) == "accepted"
}

test "extra spares are a whole number from 0 to a billion, and nothing else" {
  for figure in ["0", "2", "1000000000"] {
    expect refused_at("400", "400, \"extra_spares\": {figure}") == "accepted"
  }

  for figure in ["-1", "1000000001", "1.5", "null", "true", `"2"`, "[2]"] {
    expect refused_at("400", "400, \"extra_spares\": {figure}") == "schools[0].extra_spares"
  }
}
