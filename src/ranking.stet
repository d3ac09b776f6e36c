// The order in which schools are served.
import ./promises { comes_before, is_needier, rank_of }
import ./request { Policy, School }

// True if serving `b` before `a` would be unfair to `a`. `comes_before` gives the whole order, but
// it follows the code step by step, so one slip could be in both. This is worded apart from it on
// purpose, leaves out the ties that are only settled for order's sake, and holds for namesakes too.
spec fn has_priority(policy: Policy, a: School, b: School) -> Bool {
  // If either is overdue, the one with more credit is.
  if (promises.is_overdue(policy, a) or promises.is_overdue(policy, b))
      and a.waiting_credit != b.waiting_credit {
    return a.waiting_credit > b.waiting_credit
  }

  is_needier(a, b) or (not is_needier(b, a) and a.waiting_credit > b.waiting_credit)
}

pub fn is_overdue(policy: Policy, school: School) -> Bool {
  claim result == promises.is_overdue(policy, school)

  policy.overdue_at is some(threshold) and school.waiting_credit >= threshold
}

// Puts overdue schools first, from the most credit down, and otherwise the neediest. Ties go to
// more waiting credit, then to more pupils, and then by name.
pub fn rank(policy: Policy, schools: [School]) -> List<School> {
  claim is_permutation(result, schools)
  claim every later in 0..result.size {
    every earlier in 0..later { not has_priority(policy, result[later], result[earlier]) }
  }

  claim if schools.all_distinct(school => school.name) {
    every at, school in result { rank_of(policy, schools, school) == at + 1 }
  }

  var ranked = copy schools
  ranked.sort_with((a, b) => goes_first(policy, a, b))
  prove if schools.all_distinct(school => school.name) {
    every at in 0..ranked.size { rank_of(policy, schools, ranked[at]) == at + 1 }
  } by {
    prove every later in 0..ranked.size {
      every earlier in 0..later { comes_before(policy, ranked[earlier], ranked[later]) }
    }

    prove every at in 0..ranked.size { rank_of(policy, schools, ranked[at]) == at + 1 } by {
      position_gives_rank(policy, schools, ranked, at)
    }
  }

  ranked
}

proof fn position_gives_rank(policy: Policy, schools: [School], ranked: [School], at: Int) {
  require is_permutation(ranked, schools), 0 <= at < ranked.size
  require every later in 0..ranked.size {
    every earlier in 0..later { comes_before(policy, ranked[earlier], ranked[later]) }
  }

  claim rank_of(policy, schools, ranked[at]) == at + 1

  // All those ahead of it come before it, and none of the rest does.
  prove ranked[..at].count(other => comes_before(policy, other, ranked[at])) == at
  prove ranked[at..].count(other => comes_before(policy, other, ranked[at])) == 0
  prove ranked.count(other => comes_before(policy, other, ranked[at])) == at
}

fn goes_first(policy: Policy, a: School, b: School) -> Bool {
  overdue_credit_of_a = if is_overdue(policy, a) { a.waiting_credit } else { 0 }
  overdue_credit_of_b = if is_overdue(policy, b) { b.waiting_credit } else { 0 }
  if overdue_credit_of_a != overdue_credit_of_b { return overdue_credit_of_a > overdue_credit_of_b }

  need_of_a = a.pupils * b.working_computers
  need_of_b = b.pupils * a.working_computers
  if need_of_a != need_of_b { return need_of_a > need_of_b }
  if a.waiting_credit != b.waiting_credit { return a.waiting_credit > b.waiting_credit }
  if a.pupils != b.pupils { return a.pupils > b.pupils }
  a.name < b.name
}
