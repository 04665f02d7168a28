// Takes what counts for one end from all that a recap states.

import ./arithmetic { Count }
import ./scan { Scan }
import ./terms { End, Statement, no_words }

// Whether this is the other end's alone, or a time for the whole voyage.
pub fn is_beyond(stated: Statement, end: End) -> Bool {
  stated.owner == end.other() or (stated.owner is none and stated.term is :laytime)
}

// Returns what an end's record and conflicts are made from.
pub fn for_end(take found: Scan, end: End, bill_of_lading: Count?) -> Scan {
  found.statements.retain(stated => stated.owner != end.other())
  for edit stated in found.statements {
    if is_beyond(stated, end) { stated.term = :total_laytime }
  }

  if bill_of_lading is some(weight) {
    found.statements.retain(stated => stated.term is not :cargo)
    found.statements.push(Statement {
      term: :cargo,
      value: :kilograms(weight),
      quote: no_words,
      start: 0,
    })
  }

  for words in found.owned {
    if words.owner != end { found.denied.add(words.at) }
  }

  found
}
