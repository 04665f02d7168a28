// Finds what a sum is per, in any spelling: "PER HOUR", "/HR", "PH" or "PMT".

import ./headings { heading_of }
import ./phrases { Phrase, is_unknown_at }

// If a PER unit starts at this position, returns the phrase that names the unit.
pub fn per_unit_at(phrases: [Phrase], at: Int) -> Phrase? {
  first = try phrases.get(at)
  if first.role is :per_day | :per_hour or first.spelling is "PMT" | "WEEKLY" | "MONTHLY" {
    return first
  }

  unit = try phrases.get(at + 1)
  if first.role is :per | :slash and unit.role is :time(_) | :other_unit { unit } else { none }
}

// Whether the first figure in these phrases is a sum per something, and not a quantity, a time or a
// percentage.
pub fn is_per_something(phrases: [Phrase]) -> Bool {
  figure_at = phrases.find_where(phrase => phrase.role is :figure) else return false
  after = phrases[figure_at + 1..]
  at = after.find_where(phrase => not is_part_of_sum(phrase)) else return false
  if after[at].role is :per { return after.get(at + 1)?.spelling != "CENT" }

  per_unit_at(after, at) is not none
    or (is_unknown_at(after, at) and not hidden_per_units(after, at, after[at]).is_empty())
}

fn is_part_of_sum(phrase: Phrase) -> Bool {
  phrase.role is :thousand | :currency(_)
    or phrase.spelling is "CENTS" | "CTS" | "M" | "MIO" | "MILLION"
}

// Returns where each PER unit starts that's in the clause where `last` ends, and has only
// unrecognised words before it, from `start` on. "NOT PER HOUR" isn't one.
pub fn hidden_per_units(phrases: [Phrase], start: Int, last: Phrase) -> List<Int> {
  clause = last.clause + last.inner_breaks
  var found = List<Int>()
  for at in start..phrases.size {
    if phrases[at].clause != clause or not is_passed_over(phrases[at]) { break }
    if at > start
        and phrases[at - 1].role is not :negation(_)
        and per_unit_at(phrases, at) is not none {
      found.push(at)
    }
  }

  found
}

// Whether this is neither a figure, nor a heading or a term that's read after an unknown word.
fn is_passed_over(phrase: Phrase) -> Bool {
  phrase.role is not :figure
    and heading_of(phrase) is none
    and phrase.flags.all(flag => flag is :running_days | :working_days | :pro_rata | :both_ends)
}
