// Finds a serial number or a school's name that's there twice, however it was typed.
import ./request { Name }
import ./spelling

// The names so far. It holds a key for each of them and for nothing else, and no two share one.
pub type Register {
  entries: Map<Text, Size?>,  // For each key, the entry of the record that it's from, if any.
  pub readonly names: ProofOnly<List<Name>>,
}
  claim are_distinct(@names)
  claim every name in @names { @entries.has(spelling.key(name)) }
  claim every key, _ in @entries {
    any name in @names { spelling.key(name) == key }
  }

// A name as it was typed the second time, and the entry of the record that had it first, if any.
pub data Repeat { name: Name, entry: Size? }

pub fn Register.new() -> Register {
  claim result.names == []

  Register { entries: Map(), names: proof_only([]) }
}

// Adds the names in order, and stops at the first that's already here.
pub fn Register.add(edit self, names: [Name], entry: Size? = none) -> Repeat? {
  claim (result is none) == are_distinct(old @names + names)
  claim if result is none { @names == old @names + names }

  for name in names {
    key = spelling.key(name)
    if @entries.get(key) is some(first) { return Repeat { name, entry: first } }
    @entries[key] = entry
    @names = proof_only(@names + [name])
  }

  none
}

pub spec fn are_distinct(names: [Name]) -> Bool { names.all_distinct(name => spelling.key(name)) }

pub proof fn distinct_either_way(a: [Name], b: [Name]) {
  claim are_distinct(a + b) == are_distinct(b + a)
}
