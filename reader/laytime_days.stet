// Tells which lengths are those of a laytime's own days, and what they mean for it.

import ./amounts { Amount, faulty }
import ./day_lengths { DayLength }
import ./phrases { Phrase }
import ./terms { Value }

pub fn lengths_before(lengths: [DayLength], finish: Int) -> [DayLength] {
  lengths[..lengths.partition_point(length => length.start() < finish)]
}

// The first `size` phrases state a laytime. Returns the lengths of the days that it's given in.
pub fn lengths_of_laytime(lengths: [DayLength], phrases: [Phrase], size: Int) -> [DayLength] {
  if not phrases[..size].any(phrase => phrase.role is :time(:days)) { return lengths[..0] }
  lengths_with(lengths, phrases, size)
}

// Returns the lengths that are among the first `size` phrases, or the terms that describe them.
pub fn lengths_with(lengths: [DayLength], phrases: [Phrase], size: Int) -> [DayLength] {
  later = lengths[lengths.partition_point(length => length.start() < phrases[0].start)..]
  clause = phrases[size - 1].clause
  next =
    phrases[size..].first_where(phrase => not describes_laytime(phrase, clause)) else return later
  lengths_before(later, next.start)
}

// Whether this goes on describing a laytime that ended in that clause, as in "5 DAYS SHEX WWD".
fn describes_laytime(phrase: Phrase, clause: Int) -> Bool {
  if phrase.role is :time(:days) or phrase.is_about(:kind_of_day) {
    // In a later clause, "PWWD" may be a loading rate's, and a plain or working day anyone's.
    is_wwd = phrase.role is :time(:days) and phrase.flags == [:weather_working_days]
    return is_wwd or phrase.clause == clause
  }

  phrase.heads_time()
    or phrase.role is :filler
    or phrase.is_separator()
    or phrase.says_which_days_count()
    or phrase.is_about(:reversibility)
    or phrase.is_about(:both_ends)
}

// Refuses the laytime that these phrases state, unless its days are 24 hours long.
pub fn laytime_value(amount: Amount, phrases: [Phrase], lengths: [DayLength]) -> Value {
  other = lengths.first_where(length => not length.is_whole_day()) else return amount.value
  if amount.value is :faulty(_, _) { return amount.value }

  written = phrases.filter(phrase => phrase.role is :figure | :time(_))
  faulty(:unreadable, written + other.phrases).value
}
