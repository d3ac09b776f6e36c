// The order in which schools are served.
import ./promises { comes_before, is_needier, rank_of }
import ./request { School }

spec fn has_priority(a: School, b: School) -> Bool {
  is_needier(a, b) or (not is_needier(b, a) and a.waiting_credit > b.waiting_credit)
}

// Puts the neediest first. Ties go to more waiting credit, then to more pupils, and then by name.
pub fn rank(schools: [School]) -> List<School> {
  claim is_permutation(result, schools)
  claim every later in 0..result.size {
    every earlier in 0..later { not has_priority(result[later], result[earlier]) }
  }

  claim if schools.all_distinct(school => school.name) {
    every at, school in result { rank_of(schools, school) == at + 1 }
  }

  var ranked = copy schools
  ranked.sort_with(goes_first)
  prove if schools.all_distinct(school => school.name) {
    every at in 0..ranked.size { rank_of(schools, ranked[at]) == at + 1 }
  } by {
    prove every later in 0..ranked.size {
      every earlier in 0..later { comes_before(ranked[earlier], ranked[later]) }
    }

    prove every at in 0..ranked.size { rank_of(schools, ranked[at]) == at + 1 } by {
      position_gives_rank(schools, ranked, at)
    }
  }

  ranked
}

proof fn position_gives_rank(schools: [School], ranked: [School], at: Int) {
  require is_permutation(ranked, schools), 0 <= at < ranked.size
  require every later in 0..ranked.size {
    every earlier in 0..later { comes_before(ranked[earlier], ranked[later]) }
  }

  claim rank_of(schools, ranked[at]) == at + 1

  prove ranked[..at].count(other => comes_before(other, ranked[at])) == at
  prove ranked[at..].count(other => comes_before(other, ranked[at])) == 0
  prove ranked.count(other => comes_before(other, ranked[at])) == at
}

fn goes_first(a: School, b: School) -> Bool {
  need_of_a = a.pupils * b.working_computers
  need_of_b = b.pupils * a.working_computers
  if need_of_a != need_of_b { return need_of_a > need_of_b }
  if a.waiting_credit != b.waiting_credit { return a.waiting_credit > b.waiting_credit }
  if a.pupils != b.pupils { return a.pupils > b.pupils }
  a.name < b.name
}
