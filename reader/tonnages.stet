// Finds the cargo and the cargo rates, as in "QTY 50,000 MT" and "LOAD 8,000 MT PWWD".

import ./arithmetic { Count, Fault }
import ./cargo_rates { CargoPeriod, implied_period, is_per_gear, period_at, period_behind_gear }
import ./clauses { Clause, has_bends, reach_of }
import ./day_lengths { is_word_for_day }
import ./measures { is_percentage }
import ./pairs { shares_of }
import ./phrases { Phrase, have_same_places, skip_fillers }
import ./terms { End, Value }
import ./vocabulary { cargo_words, gear_words, tolerance_words }
import ./weights { Weight, after_tonnes, is_broken, weight_at }

// The kilograms that some tonnes come to, or for a rate, those in a day.
pub type Weighed = exactly(Count) | faulty(Fault, Text)

// What some tonnes state, and the positions of the phrases that say it.
pub data Tonnage {
  start: Int,
  finish: Int,
  is_rate: Bool,
  // A pair has one for each end.
  shares: List<(End?, Weighed)>,
  // Whether a rate's clause has HATCH or the like.
  has_gear: Bool = false,
}

pub fn Weighed.value(self, is_rate: Bool) -> Value {
  match self {
    :exactly(count) => if is_rate { :kilograms_per_day(count) } else { :kilograms(count) }
    :faulty(fault, words) => :faulty(fault, words)
  }
}

// What a clause's other words mean for its cargo rates.
type Setting {
  does_count: Bool,
  has_gear: Bool,
  is_per_gear: Bool,
  // Where the second side of a pair starts, which counts as straight after the name.
  side_at: Int?,
}

// Gives the words of each tonnage a role of their own, so that no other amount can take them.
// Returns each by where it starts in the recap.
pub fn take_tonnages(edit phrases: List<Phrase>, clauses: [Clause]) -> Map<Int, Tonnage> {
  claim have_same_places(old phrases, phrases)

  var tonnages = Map<Int, Tonnage>()
  for index, clause in clauses {
    reach = reach_of(phrases, clauses, index)
    setting = setting_of(phrases, clause, clauses.get(index - 1))
    for at in clause.start..clause.finish {
      tonnage = tonnage_at(phrases[..reach], at, setting) else continue
      for taken in reverse tonnage.start..tonnage.finish { take_word(edit phrases, taken, at) }
      tonnages[phrases[tonnage.start].start] = tonnage
    }
  }

  tonnages
}

fn setting_of(phrases: [Phrase], clause: Clause, before: Clause?) -> Setting {
  words = phrases[clause.start..clause.finish]

  // What comes before a pair's first side is about the second too, as in "L/D PER HOOK".
  shared = if before is some(first) and first.first_side is some(side) {
    phrases[first.start..side.start]
  } else {
    words[..0]
  }

  Setting {
    does_count: clause.name is not none
      or has_bends(words)
      or words.any(word => word.role is :laytime),
    has_gear: words.any(is_gear) or shared.any(is_gear),
    is_per_gear: is_per_gear(words) or is_per_gear(shared),
    side_at: if clause.is_second_side { clause.start + skip_fillers(words, 1) } else { none },
  }
}

fn is_gear(phrase: Phrase) -> Bool { gear_words.has(phrase.spelling) }

// A rate's kind of day is for the end of its figure, even on a later line.
fn take_word(edit phrases: List<Phrase>, at: Int, figure_at: Int) {
  phrases[at].role = :tonnage
  phrases[at].marks.heading = none
  phrases[at].marks.owner = phrases[figure_at].marks.owner

  // The length of a day sets no kind of day.
  if at > figure_at and phrases[figure_at..at].any(is_word_for_day) { phrases[at].flags = [] }
}

fn tonnage_at(phrases: [Phrase], at: Int, setting: Setting) -> Tonnage? {
  (weight, unit_at) = try weight_at(phrases, at)
  finish = after_tonnes(phrases, unit_at) else {
    if not may_lack_unit(phrases, at, unit_at, setting) { return none }
    return cargo_rate_at(phrases, at, weight, try any_period(phrases, unit_at), setting)
  }

  // This is a price, as in "USD 25 MT".
  if phrases.get(at - 1)?.role is some(:currency(_)) and not phrases[at].starts_clause {
    return none
  }

  word_at = cargo_word_before(phrases, at)
  if setting.does_count and any_period(phrases, finish) is some(period) {
    is_plainly_cargo = word_at is not none
      and cargo_words.has(phrases[at - 1].spelling)
      and not phrases[at].starts_clause
    if not is_plainly_cargo or has_own_period(phrases, finish) {
      return cargo_rate_at(phrases, at, weight, period, setting)
    }
  }

  if has_own_period(phrases, finish) or (word_at is none and not is_tolerance_at(phrases, finish)) {
    return none
  }

  kilograms = kilograms_in(weight, CargoPeriod { finish }, is_broken(phrases, at))
  Tonnage { start: word_at else at, finish, is_rate: false, shares: [(none, kilograms)] }
}

// Whether the tonnes that start at this position are the cargo, whatever their clause is.
pub fn is_cargo_at(phrases: [Phrase], at: Int) -> Bool {
  setting = Setting { does_count: true, has_gear: false, is_per_gear: false, side_at: none }
  tonnage_at(phrases, at, setting)?.is_rate == false
}

fn any_period(phrases: [Phrase], at: Int) -> CargoPeriod? {
  period_at(phrases, at) else implied_period(phrases, at) else period_behind_gear(phrases, at)
}

// Whether the tonnes that end at this position are per day or hour in their own clause.
fn has_own_period(phrases: [Phrase], at: Int) -> Bool {
  period_at(phrases, at) is not none and phrases[at].clause == phrases[at - 1].clause
}

// Whether the figure at this position is straight after a name, and before PWWD or a day-counting
// term. That of "DEM LOAD 500 PWWD" is demurrage.
fn may_lack_unit(phrases: [Phrase], at: Int, unit_at: Int, setting: Setting) -> Bool {
  next = phrases.get(unit_at) else return false
  is_period = next.is_pwwd() and phrases[at].marks.heading is none
  if not is_period and not next.is_about(:day_counting) { return false }
  if at == setting.side_at { return true }

  name_at = name_or_word_before(phrases, at) else return false
  name = phrases[name_at]
  has_rate_heading = name_or_word_before(phrases, name_at) is some(before)
    and phrases[before].is_rate_heading()
    and phrases[before].clause == name.clause
  name.marks.name is not none and name.clause == phrases[at].clause and not has_rate_heading
}

fn cargo_rate_at(
  phrases: [Phrase],
  at: Int,
  weight: Weight,
  period: CargoPeriod,
  setting: Setting,
) -> Tonnage {
  fault = if setting.is_per_gear { some(Fault.wrong_unit) } else { period.fault }
  Tonnage {
    start: start_of_rate(phrases, at),
    finish: period.finish,
    is_rate: true,
    shares: shares_of(phrases[at], weight.is_thousands).map(((owner, share)) => {
      (owner, kilograms_in(share, CargoPeriod { ..period, fault }, is_broken(phrases, at)))
    }),
    has_gear: setting.has_gear,
  }
}

// A rate takes in a name or LAYTIME before its figure, or both, unless that LAYTIME is a time's.
fn start_of_rate(phrases: [Phrase], figure_at: Int) -> Int {
  var start = figure_at
  for _ in 0..2 {
    at = name_or_word_before(phrases, start) else break
    is_times = name_or_word_before(phrases, at) is some(before)
      and phrases[before].role is :time(_)
      and phrases[before].clause == phrases[at].clause
    if phrases[at].role is not :filler and (not phrases[at].heads_time() or is_times) { break }
    start = at
  }

  start
}

fn kilograms_in(weight: Weight, period: CargoPeriod, is_broken_figure: Bool) -> Weighed {
  words = "{weight.words()} / {period.length}{if period.is_hour { " hours" } else { "" }}"
  if is_broken_figure { return :faulty(:unreadable, words) }
  if period.fault is some(fault) { return :faulty(fault, words) }

  times = if period.is_hour { 24 } else { 1 }
  :exactly(weight.kilograms(times) catch fault { return :faulty(fault, words) })
}

// Returns where "CARGO" or "CARGO QUANTITY" starts, if it's straight before this position.
fn cargo_word_before(phrases: [Phrase], at: Int) -> Int? {
  word_at = try name_or_word_before(phrases, at)
  if not cargo_words.has(phrases[word_at].spelling) { return none }
  is_second = phrases.get(word_at - 1) is some(first)
    and first.role is :unknown(_)
    and cargo_words.has(first.spelling)
    and not phrases[word_at].starts_clause
  if is_second { word_at - 1 } else { word_at }
}

// Returns the position of the last phrase before this one that's a name or no linking word, unless
// a barrier comes between them.
fn name_or_word_before(phrases: [Phrase], at: Int) -> Int? {
  found = try phrases[..at].find_last_where(
    phrase => phrase.role is not :filler or phrase.marks.name is not none
  )

  if phrases[found + 1..at + 1].any(phrase => phrase.marks.is_barrier) { none } else { found }
}

// Whether "10 PCT MOLOO" starts at this position.
fn is_tolerance_at(phrases: [Phrase], at: Int) -> Bool {
  phrases[at..] is [figure, _, word, ..]
    and figure.role is :figure
    and is_percentage(phrases[at..])
    and tolerance_words.has(word.spelling)
}
