// Finds a unit that belongs to a rate but doesn't touch its figure, as in "USD 500 DEM PER HOUR".
// The figure alone would be taken for the record's currency per day.

import ./arithmetic { Fault }
import ./phrases { Phrase, is_sum_at, is_unknown_at, skip_fillers }
import ./terms { Currency }

pub data StrayUnit { unit: Phrase, fault: Fault }

// Whether this could give the period of a rate whose heading comes next, as in "HOURLY DEM".
pub fn is_period_word(phrase: Phrase) -> Bool {
  phrase.role is :per_hour or phrase.spelling is "WEEKLY" | "MONTHLY"
}

// The first `size` phrases state a rate, and `before` is any word for a period in front of them.
pub fn stray_unit(before: Phrase?, phrases: [Phrase], size: Int, currency: Currency) -> StrayUnit? {
  end = size
    + (phrases[size..].find_where(next => not goes_with_rate(next, currency))
      else phrases.size - size)

  // The hour in "PER DAY OR PRO RATA PER HOUR" isn't the rate's period.
  has_period = phrases[..end].any(phrase => phrase.role is :per_day | :per_hour | :time(_))
  unit =
    (if has_period { none } else { before }) else try unit_at(phrases, end, phrases[size - 1].line)
  match unit.role {
    :per_hour | :time(:hours) if not has_period => StrayUnit { unit, fault: :unreadable }
    :other_unit | :time(:minutes) | :currency(_) => StrayUnit { unit, fault: :wrong_unit }
    else => none
  }
}

fn goes_with_rate(phrase: Phrase, currency: Currency) -> Bool {
  phrase.role is :filler | :slash | :stop | :per_day
    or phrase.role == :currency(currency)
    or (phrase.role is not :per_hour
      and phrase.flags.any(
        flag => flag.term is :pro_rata | :despatch | :despatch_basis | :both_ends
      ))
}

// Returns the word at this position, or after its PER. With no PER, it may start something else, as
// in "LUMPSUM FREIGHT", so it has to be on the rate's line and have no subject or sum of its own.
fn unit_at(phrases: [Phrase], at: Int, line: Int) -> Phrase? {
  first = try phrases.get(at)
  if first.role is :per { return try phrases.get(at + 1) }

  next = skip_fillers(phrases, at + 1)
  has_sum = is_sum_at(phrases, next) and not phrases[next].starts_clause
  if first.line != line or has_sum or is_unknown_at(phrases, next) { none } else { first }
}
