import ./classrooms { allocate }
import ./plain
import ./request { Amount, Positive }
import ./rounds { Rounds }
import ./samples

fn school(name: Str, pupils: Positive, working_computers: Amount, credit: Amount = 0) -> School {
  School {
    ..samples.school(name, class_size: 1),
    pupils,
    working_computers,
    waiting_credit: credit,
  }
}

fn order(schools: [School], overdue_at: Positive? = none) -> Text {
  rank(Policy { overdue_at }, schools).map(ranked => ranked.name).join(" ")
}

test "more pupils per working computer comes first, whatever the credit" {
  expect order([school("a", 900, 30, 9), school("b", 100, 2), school("c", 5, 0)]) == "c b a"
}

test "ratios that differ by a hair aren't rounded together" {
  a = school("a", 1_000_000_000, 999_999_999, 9)
  expect order([a, school("b", 999_999_999, 999_999_998)]) == "b a"
}

test "ties in need go to credit, then to pupils, then by name" {
  per_100 = each(0, 1)
  expect order([
    school("d", 100, per_100),
    school("c", 100, per_100),
    school("b", 200, 2 * per_100),
    school("e", 100, per_100, 1),
  ]) == "e b c d"
}

test "overdue schools come first, from the most credit down, and then in the usual order" {
  schools = [
    school("a", 400, 0, 2),
    school("b", 200, 10, 3),
    school("c", 100, 10, 4),
    school("d", 300, 10, 3),
    school("e", 100, 20, 9),
    school("f", 500, 1),
  ]
  expect order(schools) == "a f d b c e"
  expect order(schools, 10) == "a f d b c e"
  expect order(schools, 9) == "e a f d b c"
  expect order(schools, 3) == "e c d b a f"
}

test "overdue schools with the same credit and need go by pupils, and then by name" {
  expect order([school("c", 100, 1, 5), school("b", 100, 1, 5), school("d", 200, 2, 5)], 1)
    == "d b c"
}

expect order([]) == ""

test "each school has the rank that its need and its credit give it" (drawn: Rounds) {
  for request in drawn.requests() {
    plan = allocate(request)
    for sent in plan.shipments { expect sent.rank == plain.rank_of(request, sent.school) }
    for entry in plan.waiting { expect entry.rank == plain.rank_of(request, entry.school) }
  }
}

test "just the overdue schools are marked, whether they're served or not" (drawn: Rounds) {
  for request in drawn.requests() {
    plan = allocate(request)
    marks = plan.shipments.map(sent => (sent.school, sent.is_overdue))
      + plan.waiting.map(entry => (entry.school, entry.is_overdue))
    for (name, is_marked) in marks {
      expect is_marked == plain.is_overdue(request, plain.named(request, name))
    }
  }
}
