// These tests run the real main on a simulated machine.
import server/scenarios { CommandResult, run_command }
import ./plan { Plan }

const example: [u8] = embed "../examples/request.json"
const example_plan: [u8] = embed "../examples/plan.txt"

fn with_tool(scene: fn()) {
  scenarios.run(main, autostart: false, files: [("in", example.utf8_lossy())], scene)
}

test "the example, from a file or from standard input" with scenarios {
  with_tool(() => {
    printed = CommandResult { stdout: example_plan.utf8_lossy() }
    expect run_command("in") == printed
    expect run_command(each("", "-"), input: example.utf8_lossy()) == printed
  })
}

test "--json prints the library's plan" with scenarios {
  with_tool(() => {
    expect json.decode_strict<Plan>(run_command("in --json").stdout)
      == classrooms.allocate(json.decode<Request>(example))
  })
}

// Lays out JSON as the command does.
fn laid_out(text: Str) -> Text { json.pretty(json.parse(text).root().json()) + "\n" }

test "in JSON, only an overdue school has a mark, which follows its rank" with scenarios {
  input = """
    \{"policy": \{"overdue_at": 2}, "models": \{"Netbook": \{"kind": "laptop", "watts": 15}},
     "donors": \{"Bank": []},
     "inventory": [\{"donor": "Bank", "model": "Netbook", "serials": ["N1", "N2", "N3"]}],
     "schools": [
       \{"name": "Lakeside", "region": "North", "pupils": 300, "class_size": 4,
        "working_computers": 0, "supply": "solar", "available_watts": 100, "waiting_credit": 1},
       \{"name": "Market Road", "region": "North", "pupils": 100, "class_size": 4,
        "working_computers": 5, "supply": "grid", "available_watts": 500, "waiting_credit": 2}]}
    """
  plan = """
    \{"shipments": [\{"school": "Lakeside", "rank": 2, "seats": 2, "spares": 1, "watts": 45,
       "computers": [
         \{"serial": "N1", "model": "Netbook", "donor": "Bank"},
         \{"serial": "N2", "model": "Netbook", "donor": "Bank"},
         \{"serial": "N3", "model": "Netbook", "donor": "Bank"}],
       "monitors": []}],
     "waiting": [\{"school": "Market Road", "rank": 1, "overdue": true, "waiting_credit": 2,
       "needs": \{"seats": 2, "spares": 1},
       "lacks": [\{"model": "Netbook", "computers": 3, "computers_ruled_out": 0, "monitors": 0,
         "watts": 0}]}],
     "unshipped": []}
    """
  with_tool(() => {
    expect run_command("--json", input: input) == CommandResult { stdout: laid_out(plan) }
    both = run_command("--json", input: input.replace(`"overdue_at": 2`, `"overdue_at": 1`))
    expect both.stdout == laid_out(plan.replace(`"rank": 2,`, `"rank": 2, "overdue": true,`))
  })
}

test "a mistake in the request is named, and nothing is planned" with scenarios {
  (before, after, message) = each(
    (`"M2"`, `"d1"`, `the serial number "d1" is listed twice`),
    (`"Northbank": [`, `"Nbank": [`, `the inventory's donor "Northbank" isn't listed under donors`),
    (`"Lakeside"`, `"HILLTOP"`, `the school "HILLTOP" is listed twice`),
    (`"Dell E190": `, `"E190": `, `the inventory's model "Dell E190" isn't listed under models`),
    ("2000", "-1", `"schools[0].available_watts": must be 0 to 1000000000`),
  )
  with_tool(() => {
    expect run_command("", input: example.utf8_lossy().replace(before, after))
      == CommandResult { exit_code: 1, stderr: "classrooms: {message}\n" }
  })
}

fn with_record(serials: Str, record: Str) -> Text {
  """
    \{"round": 5, "models": \{"T440": \{"kind": "laptop", "watts": 45}}, "donors": \{"Bank": []},
     "inventory": [\{"donor": "Bank", "model": "T440", "serials": [{serials}]}],
     "schools": [\{"name": "Hilltop", "region": "North", "pupils": 80, "class_size": 4,
       "working_computers": 0, "supply": "grid", "available_watts": 500}],
     "delivered": [\{"school": "Lakeside", "round": 2, "donor": "City Library",
       "model": "Chromebook 11", "serials": ["C1", "C2"]}{record}]}
    """
}

test "a serial number that has gone, or went twice, is refused whatever the options"
    with scenarios {
  options = each("", "--json")
  again = `, {"school": "Hilltop", "round": 3, "donor": "City Library", "model": "Chromebook 11", `
    + `"serials": ["C3", "c2 "]}`
  (input, message) = each(
    (with_record(`"T1", "c1", "T3"`, ""), `the serial number "c1" went to Lakeside in round 2`),
    (with_record("", again), `the serial number "c2 " is listed twice`),
  )
  with_tool(() => {
    expect run_command(options, input: input)
      == CommandResult { exit_code: 1, stderr: "classrooms: {message}\n" }
  })
}

test "a misspelled field is refused, since its default would hide the loss" {
  typo = example.replace("waiting_credit", "wating_credit")
  expect output_for(typo, false) fails json.Error { .. }
}

test "a missing file or a wrong option exits with 2" with scenarios {
  with_tool(() => {
    expect run_command("x")
      == CommandResult { exit_code: 2, stderr: "classrooms: \"x\": no such file or folder\n" }
    expect run_command("--what").exit_code == 2
  })
}

test "damaged input is planned or refused, and never panics" (position: u16, new_byte: u8?) {
  var input = copy example
  at = Int(position) % input.size
  if new_byte is some(byte) { input[at] = byte } else { input.truncate(at) }
  _ = output_for(input, false) catch _ { "" }
}
