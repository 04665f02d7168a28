// Finds the terms that are answered with a NO, as in "REVERSIBLE: NO" and "SHINC NOT ALLOWED".

import ./headings { is_abbreviated }
import ./phrases { Phrase, are_in_order, have_no_end }

// Gives each such term the meaning that it has after NOT, and makes a despatch heading NO DESPATCH.
// The lengths of days have to be taken out first, or one could come between a term and its answer.
// Returns where each other word ends that's answered so, since it may be one of the caller's own.
pub fn apply_denials(edit phrases: List<Phrase>) -> Set<Int> {
  claim if are_in_order(old phrases) { are_in_order(phrases) }
  claim if have_no_end(old phrases) { have_no_end(phrases) }
  claim are_same_or_denied(old phrases, phrases)
  claim have_lost_flags(old phrases, phrases, phrases.size)

  var other_ends = Set<Int>()
  for at in 1..phrases.size {
    invariant are_same_or_denied(old phrases, phrases) and have_lost_flags(old phrases, phrases, at)
    invariant if are_in_order(old phrases) { are_in_order(phrases) }
    invariant if have_no_end(old phrases) { have_no_end(phrases) }
    invariant every later in at..phrases.size { phrases[later] == (old phrases)[later] }

    end = end_of_answer(phrases, at) else continue
    last = answered_at(phrases[..at]) else continue
    is_despatch = phrases[last].role is :despatch and phrases[last].flags.is_empty()
    if phrases[at].spelling == "NONE" and not is_despatch { continue }
    if phrases[last].flags.is_empty() and not is_despatch {
      other_ends.add(phrases[last].end)
      continue
    }

    // The answer is quoted with its term, and is left only to end the clause.
    phrases[last].end = end
    phrases[at] = Phrase { ..phrases[at], role: :stop, flags: [] }
    if is_despatch {
      phrases[last] = Phrase { ..phrases[last], role: :flags_only, flags: [:free_despatch] }
      continue
    }

    deny(edit phrases[last])

    // Abbreviations that are run together, as in "SHEXUU", are answered together.
    for piece in reverse 0..last {
      invariant are_same_or_denied(old phrases, phrases)
        and have_lost_flags(old phrases, phrases, at + 1)
      invariant if are_in_order(old phrases) { are_in_order(phrases) }
      invariant if have_no_end(old phrases) { have_no_end(phrases) }

      if phrases[piece].end != phrases[piece + 1].start or phrases[piece].flags.is_empty() { break }
      deny(edit phrases[piece])
    }
  }

  other_ends
}

// Whether each phrase means what it did, or nothing, or is REVERSIBLE turned round, or is a
// despatch heading that now gives free despatch.
pub spec fn are_same_or_denied(before: [Phrase], after: [Phrase]) -> Bool {
  before.size == after.size and every at, was in before {
    now = after[at]
    is_turned = was.flags == [:reversible] and now.flags == [:non_reversible]
    is_freed = was.role is :despatch
      and was.flags.is_empty()
      and now.role is :flags_only
      and now.flags == [:free_despatch]
    now.spelling == was.spelling
      and ((now.role == was.role and (now.flags == was.flags or is_turned))
        or is_freed
        or (now.role is :denied(_) | :stop and now.flags.is_empty()))
  }
}

// Whether each answer that starts among the first `size` phrases has taken all the flags from a
// term straight before it.
spec fn have_lost_flags(before: [Phrase], after: [Phrase], size: Int) -> Bool {
  every at in 1..min(size, min(before.size, after.size)) {
    if (is_colons_no(before, at) or is_not_allowed(before, at))
        and before[at - 1].role is not :filler {
      every flag in before[at - 1].flags { not after[at - 1].flags.has(flag) }
    }
  }
}

spec fn is_colons_no(phrases: [Phrase], at: Int) -> Bool {
  phrases.get(at) is some(word)
    and word.role is :negation
    and word.spelling == "NO"
    and word.follows_colon
    and ends_clause(phrases, at)
}

spec fn is_not_allowed(phrases: [Phrase], at: Int) -> Bool {
  phrases.get(at) is some(word)
    and word.role is :negation
    and word.spelling == "NOT"
    and not word.starts_line
    and phrases.get(at + 1) is some(next)
    and next.spelling == "ALLOWED"
    and not next.starts_clause
    and ends_clause(phrases, at + 1)
}

spec fn ends_clause(phrases: [Phrase], at: Int) -> Bool {
  next = phrases.get(at + 1) else return true
  next.starts_clause or next.role is :stop | :slash
}

// If an answer starts at this position and ends its clause, returns where it ends in the recap.
// It's a colon's NO or NONE, or a NOT ALLOWED on the line of the words before it.
fn end_of_answer(phrases: [Phrase], at: Int) -> Int? {
  word = phrases[at]
  last = if word.role is :negation and word.spelling == "NOT" {
    allowed = try phrases.get(at + 1)
    if word.starts_line or allowed.spelling != "ALLOWED" or allowed.starts_clause { return none }
    at + 1
  } else {
    is_no = (word.role is :negation and word.spelling == "NO") or word.spelling == "NONE"
    if not is_no or not word.follows_colon { return none }
    at
  }

  goes_on =
    phrases.get(last + 1) is some(next) and not next.starts_clause and not next.is_separator()
  if goes_on { none } else { phrases[last].end }
}

// Returns the position of the words that an answer after these phrases is for. Linking words are
// passed over as far as the start of the sentence, which the dot of "DESP. RATE: NO" isn't.
fn answered_at(phrases: [Phrase]) -> Int? {
  at = try phrases.find_last_where(phrase => phrase.role is not :filler or phrase.starts_clause)
  follows_heading = phrases[at].role is :filler
    and phrases.get(at - 1) is some(heading)
    and is_abbreviated(heading)
    and heading.line == phrases[at].line
  if follows_heading { at - 1 } else { at }
}

fn deny(edit phrase: Phrase) {
  if phrase.flags == [:reversible] {
    phrase.flags = [:non_reversible]
  } else {
    phrase = Phrase { ..phrase, role: :denied(phrase.flags[0]), flags: [] }
  }
}
