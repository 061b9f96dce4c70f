// The names of seats, walks and options.

import unicode { name_key }
import ./refusal { refuse }

pub type Name = Text where not it.is_blank(), "can't be blank"

pub spec fn are_distinct(names: [Text]) -> Bool {
  every j in 0..names.size {
    every i in 0..j { name_key(names[i]) != name_key(names[j]) }
  }
}

// The report tells things apart by name.
pub fn check_names(kind: Str, names: [Text]) {
  claim succeeds == are_distinct(names)

  var seen = Set<Text>()
  for at, name in names {
    invariant every other: Text {
      seen.has(other) == any earlier in names[..at] { name_key(earlier) == other }
    }

    if not seen.add(name_key(name)) { fail refuse("two {kind} are named \"{name}\"") }
  }
}
