// Finds the terms that are answered with a NO, as in "REVERSIBLE: NO".

import ./phrases { Phrase }

// Gives each such term the meaning that it has after NOT. The lengths of days have to be taken out
// first, or one could come between a term and its answer. Returns where each other word ends that's
// answered so, since it may be one of the caller's own.
pub fn apply_denials(edit phrases: List<Phrase>) -> Set<Int> {
  var other_ends = Set<Int>()
  for at in 1..phrases.size {
    if not is_denial(phrases, at) { continue }
    last = phrases[..at].find_last_where(
      phrase => phrase.role is not :filler or phrase.starts_clause
    ) else continue
    if phrases[last].flags.is_empty() {
      other_ends.add(phrases[last].end)
      continue
    }

    // The NO is quoted with its term, and is left only to end the clause.
    phrases[last].end = phrases[at].end
    phrases[at].role = :stop

    // Abbreviations that are run together, as in "SHEXUU", are answered together.
    for piece in reverse 0..=last {
      deny(edit phrases[piece])
      if piece == 0 or not is_joined(phrases[piece - 1], phrases[piece]) { break }
    }
  }

  other_ends
}

// Whether the phrase at this position is a NO that follows a colon and ends its clause.
fn is_denial(phrases: [Phrase], at: Int) -> Bool {
  word = phrases[at]
  if word.role is not :negation or word.spelling != "NO" or not word.follows_colon { return false }
  next = phrases.get(at + 1) else return true
  next.starts_clause or next.is_separator()
}

fn is_joined(before: Phrase, phrase: Phrase) -> Bool {
  before.end == phrase.start and not before.flags.is_empty()
}

fn deny(edit phrase: Phrase) {
  if phrase.flags == [:reversible] {
    phrase.flags = [:non_reversible]
  } else {
    phrase = Phrase { ..phrase, role: :denied(phrase.flags[0].term), flags: [] }
  }
}
