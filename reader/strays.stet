// Finds what belongs to a rate but wasn't read with it: the unit in "USD 500 DEM PER HOUR", or the
// rest of the figure in "DEM USD 15, 000". The rate would be wrong without it.

import ./arithmetic { Fault }
import ./measures { may_be_sum_at }
import ./own_headings { is_spare_heading }
import ./per_units { hidden_per_units, per_unit_at }
import ./phrases { Phrase, is_unknown_at, skip_fillers }
import ./terms { Currency }

pub data Stray { phrase: Phrase, fault: Fault }

// Whether this could give the period of a rate whose heading comes next, as in "HOURLY DEM".
pub fn is_period_word(phrase: Phrase) -> Bool {
  (phrase.role is :per_hour and not phrase.needs_rate_before())
    or phrase.spelling is "WEEKLY" | "MONTHLY"
}

// The first `size` phrases state a rate, and `before` is any word for a period in front of them.
pub fn stray_of(before: Phrase?, phrases: [Phrase], size: Int, currency: Currency) -> Stray? {
  stray_figure(phrases[size - 1..]) else stray_unit(before, phrases, size, currency)
}

// If these phrases start with a figure, returns a second one that may be its next three digits, or
// the other end of a range.
fn stray_figure(phrases: [Phrase]) -> Stray? {
  figure = phrases[0]
  at = if phrases.get(1)?.spelling == "," { 2 } else { 1 }
  other = try phrases.get(at)
  if figure.role is not :figure or other.role is not :figure or other.line != figure.line {
    return none
  }

  whole = other.spelling.cut('.').0
  is_group = figure.spelling.size <= 3 and whole.size == 3

  // A short figure is more likely to number the next clause.
  is_large = whole.size >= 3 or phrases.get(at + 1)?.role is some(:thousand)
  is_stray = is_group or (is_large and other.clause == figure.clause)
  if not is_stray or has_own_subject(phrases[at + 1..]) { return none }
  Stray { phrase: other, fault: :unreadable }
}

// Whether these phrases say what the figure before them is, as "MT" and "USD DESP" do.
fn has_own_subject(phrases: [Phrase]) -> Bool {
  next = phrases.first() else return false
  if next.starts_clause { return false }
  if next.role is :time(_) | :other_unit | :unknown(_) or next.is_pwwd() { return true }

  at = phrases.find_where(phrase => {
    phrase.role is not :thousand | :currency(_) | :per_day | :per_hour | :filler
  })

  at is some(heading_at) and is_spare_heading(phrases[heading_at..], :any_line)
}

fn stray_unit(before: Phrase?, phrases: [Phrase], size: Int, currency: Currency) -> Stray? {
  finish = size
    + (phrases[size..].find_where(next => not goes_with_rate(next, currency))
      else phrases.size - size)

  rate = phrases[..finish]
  if before is not none and not has_period(rate) { return as_stray(before, rate) }
  as_stray(possible_unit_at(phrases, finish, size - 1), rate)
    else hidden_unit(phrases, size, finish)
}

// Returns the unit that unrecognised words keep from a rate, as in "USD 500 NET PER HOUR", if it
// would have changed or refused the rate without them. They'd start at `finish`.
fn hidden_unit(phrases: [Phrase], size: Int, finish: Int) -> Stray? {
  last = phrases[size - 1]
  var would_be_period =
    finish == skip_fillers(phrases, size) and last.role is :figure | :thousand | :currency(_)
  for at in hidden_per_units(phrases, finish, last) {
    unit = try per_unit_at(phrases, at)
    if would_be_period {
      is_same = if phrases[..size].any(is_hour_unit) {
        is_hour_unit(unit)
      } else {
        is_day_unit(unit)
      }

      if not is_same { return Stray { phrase: unit, fault: fault_of(unit) } }
      would_be_period = false
    } else if not is_day_unit(unit) {
      start = if phrases[at].role is :slash { at + 1 } else { at }
      return as_stray(possible_unit_at(phrases, start, at), phrases[..at])
    }
  }

  none
}

// Returns a unit as a stray, if it would change the rate that these phrases give.
fn as_stray(unit: Phrase?, rate: [Phrase]) -> Stray? {
  phrase = try unit

  // The hour in "PER DAY OR PRO RATA PER HOUR" isn't the rate's period.
  is_stray = fault_of(phrase) is :wrong_unit or (is_hour_unit(phrase) and not has_period(rate))
  if is_stray { Stray { phrase, fault: fault_of(phrase) } } else { none }
}

fn fault_of(unit: Phrase) -> Fault {
  if unit.role is :other_unit | :time(:minutes) | :currency(_) { :wrong_unit } else { :unreadable }
}

fn has_period(rate: [Phrase]) -> Bool {
  rate.any(phrase => phrase.role is :per_day | :per_hour | :time(_))
}

fn is_day_unit(unit: Phrase) -> Bool { unit.role is :per_day | :time(:days) }

fn is_hour_unit(unit: Phrase) -> Bool { unit.role is :per_hour | :time(:hours) }

fn goes_with_rate(phrase: Phrase, currency: Currency) -> Bool {
  phrase.role is :filler | :slash | :stop | :per_day
    or phrase.role == :currency(currency)
    or (phrase.role is not :per_hour
      and phrase.flags.any(
        flag => flag.term is :pro_rata | :despatch | :despatch_basis | :both_ends
      ))
}

// Returns the word at this position, or after its PER. With no PER, it may start something else, as
// in "LUMPSUM FREIGHT", so it has to be on the rate's line and have no subject or sum of its own.
fn possible_unit_at(phrases: [Phrase], at: Int, rate_at: Int) -> Phrase? {
  first = try phrases.get(at)
  if first.role is :per { return try phrases.get(at + 1) }
  if phrases[rate_at + 1..at + 1].any(phrase => phrase.starts_line) { return none }

  // More units may come first, as in "DWT/GRT 58,000/32,000".
  after = phrases[at + 1..]
  next = after.find_where(phrase => {
    phrase.clause != first.clause or phrase.role is not :filler | :slash | :other_unit
  }) else return first

  has_sum = may_be_sum_at(after, next) and not after[next].starts_clause
  if has_sum or is_unknown_at(after, next) { none } else { first }
}
