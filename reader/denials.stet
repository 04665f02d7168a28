// Finds the terms that are answered with a NO, as in "REVERSIBLE: NO".

import ./phrases { Phrase, are_in_order, have_no_end }

// Gives each such term the meaning that it has after NOT. The lengths of days have to be taken out
// first, or one could come between a term and its answer. Returns where each other word ends that's
// answered so, since it may be one of the caller's own.
pub fn apply_denials(edit phrases: List<Phrase>) -> Set<Int> {
  claim if are_in_order(old phrases) { are_in_order(phrases) }
  claim if have_no_end(old phrases) { have_no_end(phrases) }
  claim are_same_or_denied(old phrases, phrases)
  claim have_lost_flags(old phrases, phrases, phrases.size)

  var other_ends = Set<Int>()
  for at in 1..phrases.size {
    invariant are_same_or_denied(old phrases, phrases) and have_lost_flags(old phrases, phrases, at)
    invariant if are_in_order(old phrases) { are_in_order(phrases) }
    invariant if have_no_end(old phrases) { have_no_end(phrases) }
    invariant every later in at..phrases.size { phrases[later] == (old phrases)[later] }

    if not is_denial(phrases, at) { continue }
    last = phrases[..at].find_last_where(
      phrase => phrase.role is not :filler or phrase.starts_clause
    ) else continue
    if phrases[last].flags.is_empty() {
      other_ends.add(phrases[last].end)
      continue
    }

    // The NO is quoted with its term, and is left only to end the clause.
    phrases[last].end = phrases[at].end
    phrases[at] = Phrase { ..phrases[at], role: :stop, flags: [] }
    deny(edit phrases[last])

    // Abbreviations that are run together, as in "SHEXUU", are answered together.
    for piece in reverse 0..last {
      invariant are_same_or_denied(old phrases, phrases)
        and have_lost_flags(old phrases, phrases, at + 1)
      invariant if are_in_order(old phrases) { are_in_order(phrases) }
      invariant if have_no_end(old phrases) { have_no_end(phrases) }

      if phrases[piece].end != phrases[piece + 1].start or phrases[piece].flags.is_empty() { break }
      deny(edit phrases[piece])
    }
  }

  other_ends
}

// Whether each phrase means what it did, or nothing, or is REVERSIBLE turned round.
pub spec fn are_same_or_denied(before: [Phrase], after: [Phrase]) -> Bool {
  before.size == after.size and every at, was in before {
    now = after[at]
    is_turned = was.flags == [:reversible] and now.flags == [:non_reversible]
    now.spelling == was.spelling
      and ((now.role == was.role and (now.flags == was.flags or is_turned))
        or (now.role is :denied(_) | :stop and now.flags.is_empty()))
  }
}

// Whether each of the first `size` phrases that's a colon's NO, at the end of its clause, has taken
// all the flags from a term straight before it.
spec fn have_lost_flags(before: [Phrase], after: [Phrase], size: Int) -> Bool {
  every at in 1..min(size, min(before.size, after.size)) {
    word = before[at]
    ends_clause =
      at + 1 == before.size or before[at + 1].starts_clause or before[at + 1].role is :stop | :slash
    if word.role is :negation
        and word.spelling == "NO"
        and word.follows_colon
        and ends_clause
        and before[at - 1].role is not :filler {
      every flag in before[at - 1].flags { not after[at - 1].flags.has(flag) }
    }
  }
}

// Whether the phrase at this position is a NO that follows a colon and ends its clause.
fn is_denial(phrases: [Phrase], at: Int) -> Bool {
  word = phrases[at]
  if word.role is not :negation or word.spelling != "NO" or not word.follows_colon { return false }
  next = phrases.get(at + 1) else return true
  next.starts_clause or next.is_separator()
}

fn deny(edit phrase: Phrase) {
  if phrase.flags == [:reversible] {
    phrase.flags = [:non_reversible]
  } else {
    phrase = Phrase { ..phrase, role: :denied(phrase.flags[0]), flags: [] }
  }
}
