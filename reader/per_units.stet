// Finds what a sum is per, in any spelling: "PER HOUR", "/HR", "PH" or "PMT".

import ./phrases { Phrase }

// If a PER unit starts at this position, returns the phrase that names the unit.
pub fn per_unit_at(phrases: [Phrase], at: Int) -> Phrase? {
  first = try phrases.get(at)
  if first.role is :per_day | :per_hour or first.spelling is "PMT" | "WEEKLY" | "MONTHLY" {
    return first
  }

  unit = try phrases.get(at + 1)
  if first.role is :per | :slash and unit.role is :time(_) | :other_unit { unit } else { none }
}

// Returns where each PER unit starts that's in the clause where `last` ends, and has only
// unrecognised words before it, from `start` on. "NOT PER HOUR" isn't one.
pub fn hidden_per_units(phrases: [Phrase], start: Int, last: Phrase) -> List<Int> {
  clause = last.clause + last.inner_breaks
  var found = List<Int>()
  for at in start..phrases.size {
    if phrases[at].clause != clause or not is_passed_over(phrases[at]) { break }
    if at > start
        and phrases[at - 1].role is not :negation
        and per_unit_at(phrases, at) is not none {
      found.push(at)
    }
  }

  found
}

// Whether this is neither a figure, nor a heading or a term that's read after an unknown word.
fn is_passed_over(phrase: Phrase) -> Bool {
  phrase.role is not :figure | :laytime | :demurrage | :despatch
    and phrase.flags.all(flag => flag is :running_days | :working_days | :pro_rata | :both_ends)
}
