// The order in which schools are served.
import ./request { School }

// True if `a` has more pupils per working computer than `b`. The fractions are cross-multiplied, so
// nothing is rounded, and schools with no working computer tie with each other at the top.
spec fn is_needier(a: School, b: School) -> Bool {
  a.pupils * b.working_computers > b.pupils * a.working_computers
}

spec fn has_priority(a: School, b: School) -> Bool {
  is_needier(a, b) or (not is_needier(b, a) and a.waiting_credit > b.waiting_credit)
}

// Puts the neediest first. Ties go to more waiting credit, then to more pupils, and then by name.
pub fn rank(schools: [School]) -> List<School> {
  claim is_permutation(result, schools)
  claim every later in 0..result.size {
    every earlier in 0..later { not has_priority(result[later], result[earlier]) }
  }

  var ranked = copy schools
  ranked.sort_with(goes_first)
  ranked
}

fn goes_first(a: School, b: School) -> Bool {
  need_of_a = a.pupils * b.working_computers
  need_of_b = b.pupils * a.working_computers
  if need_of_a != need_of_b { return need_of_a > need_of_b }
  if a.waiting_credit != b.waiting_credit { return a.waiting_credit > b.waiting_credit }
  if a.pupils != b.pupils { return a.pupils > b.pupils }
  a.name < b.name
}
