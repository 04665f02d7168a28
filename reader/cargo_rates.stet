// Reads what follows the tonnes of a cargo rate, such as "PWWD" or "/24 HRS".

import ./arithmetic { Fault }
import ./clauses { is_per_slash }
import ./day_lengths { cargo_day_length_at, is_24 }
import ./per_units { hidden_per_units, per_unit_at }
import ./phrases { Phrase, is_time_at }
import ./vocabulary { gear_words }

pub data CargoPeriod {
  // The position after its words.
  finish: Int,
  is_hour: Bool = false,
  // Why the rate is no number of tonnes a day.
  fault: Fault? = none,
  // The figure of a period that isn't 24 hours, which tells one such rate from another.
  length: Text = "",
}

// Returns the period that's written at this position. PER and PWWD can't start a clause, so they
// may be on a later line.
pub fn period_at(phrases: [Phrase], at: Int) -> CargoPeriod? {
  first = try phrases.get(at)
  if first.role is not :per and not is_per_slash(phrases, at) {
    if first.starts_clause and not first.is_pwwd() { return none }

    // The WWD of "8,000 MT WWD" needs no PER.
    is_period = if first.role is :time(unit) {
      unit is :days and not first.flags.is_empty()
    } else {
      true
    }

    return if is_period { period_of_unit(phrases, at) } else { none }
  }

  if not is_time_at(phrases, at + 1) { return period_of_unit(phrases, at + 1) }
  if is_24(phrases[at + 1]) and phrases[at + 2].role is :time(:hours) {
    return CargoPeriod { finish: at + 3 }
  }

  CargoPeriod { finish: at + 3, fault: :wrong_unit, length: phrases[at + 1].spelling }
}

fn period_of_unit(phrases: [Phrase], at: Int) -> CargoPeriod? {
  unit = try phrases.get(at)
  if unit.role is :per_hour | :time(:hours) { return CargoPeriod { finish: at + 1, is_hour: true } }
  if unit.role is not :per_day | :time(:days) and not unit.is_pwwd() { return none }
  figure_at = cargo_day_length_at(phrases, at + 1) else return day_before_terms(phrases, at + 1)
  day_of_length(phrases[figure_at], figure_at + 2)
}

// Returns the day that tonnes are per if a day-counting term is at this position.
pub fn implied_period(phrases: [Phrase], at: Int) -> CargoPeriod? {
  term = try phrases.get(at)
  if not term.is_about(:day_counting) or term.starts_clause { return none }

  // Another unit may stand apart, as in "500 MT SHINC PER HOUR".
  finish = after_terms(phrases, at)
  unit =
    per_unit_at(phrases, hidden_per_units(phrases, finish, phrases[finish - 1]).first() else finish)
  is_other =
    unit is some(word) and word.clause == term.clause and word.role is not :per_day | :time(:days)
  if is_other {
    CargoPeriod { finish: at, fault: :unreadable }
  } else {
    day_before_terms(phrases, at)
  }
}

// Returns a day that ends at this position, unless the terms there are followed by another length.
fn day_before_terms(phrases: [Phrase], finish: Int) -> CargoPeriod {
  figure_at = cargo_day_length_at(phrases, after_terms(phrases, finish))
    else return CargoPeriod { finish }
  day_of_length(phrases[figure_at], finish)
}

fn day_of_length(figure: Phrase, finish: Int) -> CargoPeriod {
  if is_24(figure) {
    CargoPeriod { finish }
  } else {
    CargoPeriod { finish, fault: :unreadable, length: figure.spelling }
  }
}

fn after_terms(phrases: [Phrase], at: Int) -> Int {
  rest = phrases[at..]
  at
    + (rest.find_where(next => next.starts_clause or not next.says_which_days_count())
      else rest.size)
}

// Whether a clause has something that's per hatch or the like, as in "PER WORKABLE HATCH".
pub fn is_per_gear(clause: [Phrase]) -> Bool {
  var follows_per = false
  for at, phrase in clause {
    if follows_per and gear_words.has(phrase.spelling) { return true }
    if phrase.role is not :unknown(_) {
      follows_per = phrase.role is :per or is_per_slash(clause, at)
    }
  }

  false
}

// Returns the period that a hatch or the like keeps from its tonnes, which end at this position, as
// in "1,000 MT PER HATCH PER DAY". It takes no words, so they're listed.
pub fn period_behind_gear(phrases: [Phrase], at: Int) -> CargoPeriod? {
  next = at + try phrases[at..].find_where(word => word.role is not :unknown(_) | :per | :slash)
  has_period = period_of_unit(phrases, next) is not none
    or is_time_at(phrases, next)
    or phrases[next].is_about(:day_counting)
  if has_period and is_per_gear(phrases[at - 1..next]) { CargoPeriod { finish: at } } else { none }
}
