// These tests run the real main on a simulated machine.
import server/scenarios { CommandResult, run_command }
import ./outcomes { expect_plan }
import ./plan { Plan }
import ./request { Batch, Delivery, Name }
import ./samples { asking, delivery, gift, request_for_gifts, request_with_serials, school }

const readme: [u8] = embed "../README.md"
const example: [u8] = embed "../examples/request.json"
const example_plan: [u8] = embed "../examples/plan.txt"
const example_next: [u8] = embed "../examples/next.json"

fn with_tool(scene: fn()) {
  scenarios.run(main, autostart: false, files: [("in", example.utf8_lossy())], scene)
}

test "the example gets its plan, from a file or from standard input" with scenarios {
  with_tool(() => {
    printed = CommandResult { stdout: example_plan.utf8_lossy() }
    expect run_command("in") == printed
    expect run_command(each("", "-"), input: example.utf8_lossy()) == printed
  })
}

// The first block in README.md that's marked with this language.
fn readme_block(language: Str) -> Text {
  (_, rest) = readme.utf8_lossy().cut_text("```{language}\n")
  (rest else panic("README.md has such a block")).cut_text("```").0
}

test "README.md's first request gets the plan that it shows" with scenarios {
  with_tool(() => {
    expect run_command("", input: readme_block("json"))
      == CommandResult { stdout: readme_block("text") }
  })
}

test "--json prints the library's plan" with scenarios {
  with_tool(() => {
    expect json.decode_strict<Plan>(run_command("in --json").stdout)
      == classrooms.allocate(json.decode<Request>(example))
  })
}

// Lays out JSON as the command does.
fn laid_out(text: Str) -> Text { json.pretty(json.parse(text).root().json()) + "\n" }

test "in JSON, only an overdue school has a mark, which follows its rank" with scenarios {
  input = """
    \{"policy": \{"overdue_at": 2}, "models": \{"Netbook": \{"kind": "laptop", "watts": 15}},
     "donors": \{"Bank": []},
     "inventory": [\{"donor": "Bank", "model": "Netbook", "serials": ["N1", "N2", "N3"]}],
     "schools": [
       \{"name": "Lakeside", "region": "North", "pupils": 300, "class_size": 4,
        "working_computers": 0, "supply": "solar", "available_watts": 100, "waiting_credit": 1},
       \{"name": "Market Road", "region": "North", "pupils": 100, "class_size": 4,
        "working_computers": 5, "supply": "grid", "available_watts": 500, "waiting_credit": 2}]}
    """
  plan = """
    \{"shipments": [\{"school": "Lakeside", "rank": 2, "seats": 2, "spares": 1, "watts": 45,
       "computers": [
         \{"serial": "N1", "model": "Netbook", "donor": "Bank"},
         \{"serial": "N2", "model": "Netbook", "donor": "Bank"},
         \{"serial": "N3", "model": "Netbook", "donor": "Bank"}],
       "monitors": []}],
     "waiting": [\{"school": "Market Road", "rank": 1, "overdue": true, "waiting_credit": 2,
       "needs": \{"seats": 2, "spares": 1},
       "lacks": [\{"model": "Netbook", "computers": 3, "computers_ruled_out": 0, "monitors": 0,
         "watts": 0}]}],
     "unshipped": []}
    """
  with_tool(() => {
    expect run_command("--json", input: input) == CommandResult { stdout: laid_out(plan) }
    both = run_command("--json", input: input.replace(`"overdue_at": 2`, `"overdue_at": 1`))
    expect both.stdout == laid_out(plan.replace(`"rank": 2,`, `"rank": 2, "overdue": true,`))
  })
}

test "--next prints the request for the following round" with scenarios {
  with_tool(() => {
    expect run_command("--next in") == CommandResult { stdout: example_next.utf8_lossy() }
  })
}

// The example's second round, with the gifts that README.md adds to it.
fn second_round() -> Request {
  var request = json.decode_strict<Request>(example_next)
  request.inventory.extend([
    Batch { donor: "City Library", model: "Chromebook 11", serials: ["C8", "C7", "C6", "C5"] },
    Batch { donor: "Northbank", model: "ThinkPad T440", serials: ["T5"] },
  ])

  request
}

test "a second round adds to the record, and the site with no power left waits" with scenarios {
  var third = Request { ..second_round(), round: 3, inventory: [] }
  third.schools[0].working_computers = 8
  third.schools[0].available_watts = 1200
  third.schools[1].waiting_credit = 1
  third.schools[2].working_computers = 5
  third.schools[2].available_watts = 90
  third.schools[2].waiting_credit = 0
  entries: List<(Text, Text, Text, List<Name>)> = [
    ("Market Road", "City Library", "Chromebook 11", ["C5", "C6", "C7", "C8"]),
    ("Hilltop", "City Library", "ThinkPad T440", ["T1", "T2", "T3", "T4"]),
    ("Hilltop", "Northbank", "ThinkPad T440", ["T5"]),
  ]
  for (name, donor, model, serials) in entries {
    third.delivered.push(Delivery { school: name, round: 2, donor, model, serials })
  }

  with_tool(() => {
    expect run_command("--next", input: json.encode(second_round()))
      == CommandResult { stdout: indented(third) }
  })
}

test "a shipment that never left can be put back as README.md says, and then goes again" {
  var request = json.decode_strict<Request>(example_next)
  Delivery { donor, model, serials, .. } = copy request.delivered[2]
  request.inventory.push(Batch { donor, model, serials })
  expect classrooms.allocate(request) fails :already_delivered("C1", "Lakeside", 1)

  request.delivered.truncate(2)
  edit lakeside = request.schools[1]
  lakeside.working_computers = 3
  lakeside.available_watts = 100
  lakeside.waiting_credit = 1
  expect classrooms.next_request(request).delivered[2..]
    == [Delivery { school: "Lakeside", round: 2, donor, model, serials }]
}

test "--next keeps the policy, the record and the schools' order if nothing ships" with scenarios {
  record = """
    "delivered": [\{"school": "Lakeside", "round": 2, "donor": "City Library",
      "model": "Chromebook 11", "serials": ["C1", "C2"]}]
    """
  input = """
    \{"round": 7, "policy": \{"overdue_at": 4},
     "models": \{"T440": \{"kind": "laptop", "watts": 45}}, "donors": \{"Bank": []},
     "inventory": [\{"donor": "Bank", "model": "T440", "serials": ["T2"]},
       \{"donor": "Bank", "model": "T440", "serials": ["T1"]}],
     "schools": [
       \{"name": "Birch", "region": "North", "pupils": 200, "class_size": 4,
        "working_computers": 10, "supply": "grid", "available_watts": 500, "waiting_credit": 3},
       \{"name": "Ash", "region": "North", "pupils": 400, "class_size": 4, "working_computers": 0,
        "supply": "grid", "available_watts": 500, "waiting_credit": 1000000000}],
     {record}}
    """
  next = """
    \{"round": 8,
     "policy": \{"pupils_per_seat": 2, "seats_per_spare": 10, "low_power_watts": 30,
       "overdue_at": 4},
     "models": \{"T440": \{"kind": "laptop", "watts": 45, "connectors": []}},
     "donors": \{"Bank": []},
     "inventory": [\{"donor": "Bank", "model": "T440", "serials": ["T1", "T2"]}],
     "schools": [
       \{"name": "Birch", "region": "North", "tags": [], "pupils": 200, "class_size": 4,
        "working_computers": 10, "supply": "grid", "available_watts": 500, "waiting_credit": 4},
       \{"name": "Ash", "region": "North", "tags": [], "pupils": 400, "class_size": 4,
        "working_computers": 0, "supply": "grid", "available_watts": 500,
        "waiting_credit": 1000000000}],
     {record}}
    """
  with_tool(() => {
    expect run_command("--next", input: input) == CommandResult { stdout: laid_out(next) }
  })
}

test "in JSON, an extra desktop and its monitor come last" with scenarios {
  request = request_for_gifts(
    [asking(3, school("Far Ridge", class_size: 2))],
    [gift(5, "OptiPlex", "D"), gift(3, "E190", "M")],
  )
  plan = """
    \{"shipments": [\{"school": "Far Ridge", "rank": 1, "seats": 1, "spares": 2, "watts": 345,
       "computers": [
         \{"serial": "D1", "model": "OptiPlex", "donor": "Bank"},
         \{"serial": "D2", "model": "OptiPlex", "donor": "Bank"},
         \{"serial": "D3", "model": "OptiPlex", "donor": "Bank"}],
       "monitors": [
         \{"serial": "M1", "model": "E190", "donor": "Bank"},
         \{"serial": "M2", "model": "E190", "donor": "Bank"},
         \{"serial": "M3", "model": "E190", "donor": "Bank"}]}],
     "waiting": [],
     "unshipped": [\{"donor": "Bank", "model": "OptiPlex", "serials": ["D4", "D5"]}]}
    """
  with_tool(() => {
    expect run_command("--json", input: json.encode(request))
      == CommandResult { stdout: laid_out(plan) }
  })
}

test "--next records extras as spares, and keeps extra_spares as given" with scenarios {
  schools = [
    asking(2, school("Far Ridge")),
    asking(0, school("Hilltop", class_size: 8, working_computers: 5)),
    school("Market Road", class_size: 8, working_computers: 10),
  ]
  next = """
    \{"round": 2, "policy": \{"pupils_per_seat": 2, "seats_per_spare": 10, "low_power_watts": 30},
     "models": \{"T440": \{"kind": "laptop", "watts": 45, "connectors": []}},
     "donors": \{"Bank": []},
     "inventory": [\{"donor": "Bank", "model": "T440", "serials": ["T6"]}],
     "schools": [
       \{"name": "Far Ridge", "region": "South", "tags": [], "pupils": 100, "class_size": 4,
        "working_computers": 2, "supply": "grid", "available_watts": 4775, "waiting_credit": 0,
        "extra_spares": 2},
       \{"name": "Hilltop", "region": "South", "tags": [], "pupils": 100, "class_size": 8,
        "working_computers": 5, "supply": "grid", "available_watts": 5000, "waiting_credit": 1,
        "extra_spares": 0},
       \{"name": "Market Road", "region": "South", "tags": [], "pupils": 100, "class_size": 8,
        "working_computers": 10, "supply": "grid", "available_watts": 5000, "waiting_credit": 1}],
     "delivered": [\{"school": "Far Ridge", "round": 1, "donor": "Bank", "model": "T440",
       "serials": ["T1", "T2", "T3", "T4", "T5"]}]}
    """
  with_tool(() => {
    expect run_command("--next", input: json.encode(request_for_gifts(schools, [gift(6)])))
      == CommandResult { stdout: laid_out(next) }
  })
}

test "a mistake in the request is named, and nothing is planned" with scenarios {
  (before, after, message) = each(
    (`"M2"`, `"d1"`, `the serial number "d1" is listed twice`),
    (`"Northbank": [`, `"Nbank": [`, `the inventory's donor "Northbank" isn't listed under donors`),
    (`"Lakeside"`, `"HILLTOP"`, `the school "HILLTOP" is listed twice`),
    (`"Dell E190": `, `"E190": `, `the inventory's model "Dell E190" isn't listed under models`),
    ("2000", "-1", `"schools[0].available_watts": must be 0 to 1000000000`),
    ("2000", `2000, "extra_spares": -1`, `"schools[0].extra_spares": must be 0 to 1000000000`),
  )
  with_tool(() => {
    expect run_command("", input: example.utf8_lossy().replace(before, after))
      == CommandResult { exit_code: 1, stderr: "classrooms: {message}\n" }
  })
}

fn expect_refusal(request: Request, message: Str) {
  with_tool(() => {
    for options in ["", "--json", "--next"] {
      expect run_command(options, input: json.encode(request))
        == CommandResult { exit_code: 1, stderr: "classrooms: {message}\n" }
    }
  })
}

test "of several mistakes, the one in the earliest batch is named" with scenarios {
  namesakes = [school("Ash"), school("ASH")]
  retyped = Batch { donor: "Bnak", model: "T440", serials: ["t1"] }
  expect_refusal(
    Request { ..request_for_gifts(namesakes, [gift(2)]), inventory: [gift(2), retyped] },
    `the inventory's donor "Bnak" isn't listed under donors`,
  )

  twice = Batch { ..gift(0), serials: ["T1", "t1"] }
  expect_refusal(
    request_for_gifts(namesakes, [twice, gift(1, "T450", "U")]),
    `the serial number "t1" is listed twice`,
  )
}

test "a serial number that has gone, or went twice, is refused whatever the options"
    with scenarios {
  gone = delivery("Lakeside", 2, ["C1", "C2"])
  expect_refusal(
    request_with_serials(["T1", "c1", "T3"], [gone]),
    `the serial number "c1" went to Lakeside in round 2`,
  )
  expect_refusal(
    request_with_serials([], [gone, delivery("Hilltop", 3, ["C3", "c2 "])]),
    `the serial number "c2 " is listed twice`,
  )
}

test "a machine that has gone is refused with another space, dash or width" with scenarios {
  again = each("AB- 1", "AB\u{2011}1", "AB\u{2013}1", "\u{ff21}B-1")
  expect_refusal(
    request_with_serials([again, "Z9"], [delivery("Lakeside", 1, ["AB-1"])]),
    "the serial number \"{again}\" went to Lakeside in round 1",
  )
}

test "a machine that's in stock again with another space or width is refused" with scenarios {
  expect_refusal(
    request_with_serials(["AB-1", "\u{ff21}B- 1"]),
    "the serial number \"\u{ff21}B- 1\" is listed twice",
  )
}

test "a school that's listed again in Turkish capitals is refused" with scenarios {
  (first, again) = each(("Işık", "IŞIK"), ("İzmir", "izmir"))
  schools = [school(first, class_size: 2), school(again, class_size: 2)]
  expect_refusal(request_for_gifts(schools, [gift(4)]), "the school \"{again}\" is listed twice")
}

test "a pasted list of serial numbers is refused, in stock or in the record" with scenarios {
  (request, pasted) = each(
    (request_with_serials(["A1", "A2", "A3", "A1, A2, A3"]), "A1, A2, A3"),
    (request_with_serials(["A1\u{ff0c}A2"]), "A1\u{ff0c}A2"),
    (request_with_serials(["A1", "A2"], [delivery("Lakeside", 1, ["A1,A2"])]), "A1,A2"),
  )
  expect_refusal(request, "the serial number \"{pasted}\" has a comma, so it may be a pasted list")
}

test "hyphens and O for 0 still tell machines apart, and all is printed and ordered as typed" {
  serials: List<Name> = ["O1", "C 7", "B111", "B11-1", "B1-11", "AB\u{2013}2", "01"]
  inventory = [Batch { donor: "Bank", model: "T440", serials }]
  expect_plan(request_for_gifts([school("St Mary, Hilltop", class_size: 12)], inventory), """
    SHIPMENTS
    #1 St Mary, Hilltop: 6 seats and 1 spare, 315 W
      7 x T440 from Bank
        01, AB\u{2013}2, B1-11, B11-1, B111, C 7
        O1

    WAITING: none

    STILL IN STOCK: none
    """)
}

test "a misspelled field is refused, since its default would hide the loss" {
  typo = example.replace("waiting_credit", "wating_credit")
  expect output_for(typo, false) fails json.Error { .. }
}

test "a missing file or a wrong option exits with 2" with scenarios {
  with_tool(() => {
    expect run_command("x")
      == CommandResult { exit_code: 2, stderr: "classrooms: \"x\": no such file or folder\n" }
    expect run_command("--what").exit_code == 2

    both = run_command(each("--next --json in", "--json --next"), input: "not a request")
    expect both.exit_code == 2 and both.stdout == ""
    expect both.stderr.contains("--next can't be used with --json")
  })
}

test "damaged input is planned or refused, and never panics" (position: u16, new_byte: u8?) {
  var input = copy example
  at = Int(position) % input.size
  if new_byte is some(byte) { input[at] = byte } else { input.truncate(at) }
  _ = output_for(input, false) catch _ { "" }
}

test "a damaged second round is refused, or has a third that's accepted" (position: u16, byte: u8) {
  var input = copy example_next
  input[Int(position) % input.size] = byte
  third = output_for(input, false, next: true) catch _ { return }
  expect output_for(third, false) succeeds
}
