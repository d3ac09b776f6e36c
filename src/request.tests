import ./samples { batch, delivery, request_for, request_with_serials, school }

const small = """
  \{
    "models": \{"T1": \{"kind": "desktop", "watts": 60, "connectors": ["vga"]}},
    "donors": \{"Bank": [\{"regions": ["North"]}]},
    "inventory": [\{"donor": "Bank", "model": "T1", "serials": ["A1"]}],
    "schools": [\{"name": "Hill", "region": "North", "pupils": 90, "class_size": 30,
      "working_computers": 2, "supply": "solar", "available_watts": 400}]
  }
  """

fn refused_at(before: Str, after: Str) -> Text {
  _ = json.decode_strict<Request>(small.replace(before, after)) catch e { return "{e.path}" }
  "accepted"
}

test "a request is read from JSON" {
  read = json.decode_strict<Request>(small)
  read.validate()
  expect read.donors.get("Bank") == [Condition.regions(["North"])]
  expect read.schools[0].waiting_credit == 0 and read.policy.pupils_per_seat == 2
  expect read.round == 1 and read.delivered.is_empty()
}

test "impossible figures are refused where they come in" {
  expect refused_at("60", "0") == "models.T1.watts"
  expect refused_at("400", "-1") == "schools[0].available_watts"
  expect refused_at("90", "1000000001") == "schools[0].pupils"
  expect refused_at("30", "91") == "schools[0]"
  expect refused_at(`["vga"]`, "[]") == "models.T1"
  expect refused_at("A1", " ") == "inventory[0].serials[0]"
}

test "a donor's condition can't be lost to a slip" {
  expect refused_at("regions", "region").starts_with("donors.Bank")
  expect refused_at(`[{"regions": ["North"]}]`, "null").starts_with("donors.Bank")
  expect refused_at(`["North"]}`, `["North"], "tags": ["public"]}`).starts_with("donors.Bank")
  expect refused_at(`["North"]}]`, `["North"]}], "Bank": []`).starts_with("donors")
}

test "a batch has to name a known model and donor" {
  expect request_for([], [batch(1, "slab")]).validate() fails :unknown_model("slab")
  expect request_for([], [batch(1, "led", "who")]).validate() fails :unknown_donor("who")
}

test "a serial number or a school can't be listed twice, however it's typed" {
  again = each("open-led-1", "OPEN-LED-1", " open-led-1")
  inventory = [batch(1, "led"), Batch { donor: "civic", model: "crt", serials: [again] }]
  expect request_for([], inventory).validate() fails :repeated_serial(again)
  expect request_for([school("Hill"), school("hill ")], []).validate() fails :repeated_school(
    "hill "
  )
}

test "a serial number that has only invisible characters is blank" {
  expect refused_at("A1", "\u{200e}") == "inventory[0].serials[0]"
}

test "a serial number that has gone is refused, as it's spelled in the inventory" {
  record = [delivery("Hill", 1, ["A"]), delivery("Lake", 9, ["B", "SN 1"]), delivery("Elm", 2, [])]
  again = each("SN 1", " sn 1", "\u{feff}SN\u{a0}1", "SN1")
  restocked = request_with_serials(["SN-1", again], record)
  expect restocked.validate() fails :already_delivered(again, "Lake", 9)
  expect request_with_serials(["SN-1"], record).validate() succeeds
}

test "a serial number can't be in the record twice, in one entry or in two" {
  again = each("SN 1", "sn 1 ", "SN 1\u{200b}")
  in_one = [delivery("Hill", 1, ["SN 1", again])]
  in_two = [delivery("Hill", 1, ["SN 1"]), delivery("Lake", 2, [again])]
  expect request_with_serials([], in_one).validate() fails :repeated_serial(again)
  expect request_with_serials([], in_two).validate() fails :repeated_serial(again)
}

test "a serial number can't have a comma, but any other name can" {
  pasted = each("A1, A2", ",", "A1\u{ff0c}")
  expect request_with_serials(["A1", pasted]).validate() fails :comma_in_serial(pasted)
  recorded = request_with_serials([], [delivery("Hill", 1, [pasted])])
  expect recorded.validate() fails :comma_in_serial(pasted)

  entry = Delivery { school: pasted, round: 1, donor: pasted, model: pasted, serials: ["A1"] }
  named = Request { ..request_with_serials([], [entry]), schools: [school(pasted)] }
  expect named.validate() succeeds
}

test "a request with every mistake has them named in order, as each is corrected" {
  var request = Request {
    ..request_for(
      [school("a"), school("A")],
      [
        Batch { donor: "who", model: "slab", serials: ["A", "a", "G", "B", "b"] },
        Batch { donor: "open", model: "brick", serials: ["C,D"] },
      ],
    ),
    delivered: [delivery("Hill", 1, ["G", "g"]), delivery("Lake", 2, ["E,F"])],
  }

  expect request.validate() fails :comma_in_serial("C,D")
  request.inventory[1].serials.clear()
  expect request.validate() fails :comma_in_serial("E,F")
  request.delivered[1].serials.clear()
  expect request.validate() fails :repeated_serial("g")
  request.delivered[0].serials.truncate(1)
  expect request.validate() fails :unknown_model("slab")
  request.inventory[0].model = "laptop"
  expect request.validate() fails :unknown_donor("who")
  request.inventory[0].donor = "open"
  expect request.validate() fails :repeated_serial("a")
  request.inventory[0].serials = ["G", "B", "b"]
  expect request.validate() fails :already_delivered("G", "Hill", 1)
  request.inventory[0].serials.clear()
  expect request.validate() fails :unknown_model("brick")
  request.inventory[1].model = "laptop"
  expect request.validate() fails :repeated_school("A")
  request.schools.truncate(1)
  expect request.validate() succeeds
}

test "rounds count from 1, and a serial number in the record can't be blank" {
  entry = `{"school": "Elm", "round": 7, "donor": "Mill", "model": "T0", "serials": ["B1"]}`
  (round, listed, path) = each(
    (1, entry, "accepted"),
    (0, entry, "round"),
    (1_000_000_001, entry, "round"),
    (1, entry.replace("7", "0"), "delivered[0].round"),
    (1, entry.replace("B1", " "), "delivered[0].serials[0]"),
  )
  expect refused_at(`"models"`, "\"round\": {round}, \"delivered\": [{listed}], \"models\"") == path
}

test "a school can't be overdue with no credit" {
  expect refused_at(`"models"`, `"policy": {"overdue_at": 0}, "models"`) == "policy.overdue_at"
  expect refused_at(`"models"`, `"policy": {"overdue_at": 1}, "models"`) == "accepted"
}

test "extra spares are a whole number from 0 to a billion, and nothing else" {
  for figure in ["0", "2", "1000000000"] {
    expect refused_at("400", "400, \"extra_spares\": {figure}") == "accepted"
  }

  for figure in ["-1", "1000000001", "1.5", "null", "true", `"2"`, "[2]"] {
    expect refused_at("400", "400, \"extra_spares\": {figure}") == "schools[0].extra_spares"
  }
}
