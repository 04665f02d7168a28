// Reads a number of tonnes, such as "50,000 MT" or "8K TONNES".

import ./arithmetic { Count, Fault }
import ./figures { is_worth, may_be_thousands, parse_scaled }
import ./phrases { Phrase }
import ./vocabulary { tonnes_words }

// A figure as it's written, and whether a K multiplies it.
pub data Weight { figure: Text, is_thousands: Bool }

// If a figure is at this position, returns it and the position after it and its K.
pub fn weight_at(phrases: [Phrase], at: Int) -> (Weight, Int)? {
  figure = try phrases.get(at)
  if figure.role is not :figure { return none }
  is_thousands =
    phrases.get(at + 1) is some(next) and next.role is :thousand and not next.starts_clause
  (Weight { figure: figure.spelling, is_thousands }, if is_thousands { at + 2 } else { at + 1 })
}

// If a word for tonnes is at this position, returns the position after it.
pub fn after_tonnes(phrases: [Phrase], at: Int) -> Int? {
  first = try phrases.get(at)
  unit_at = if first.spelling == "METRIC" { at + 1 } else { at }
  unit = try phrases.get(unit_at)
  if tonnes_words.has(unit.spelling) and not first.starts_clause { unit_at + 1 } else { none }
}

// `times` is 24 to turn an hour's tonnes into a day's, and otherwise 1.
pub fn Weight.kilograms(self, times: Int) -> Count fails Fault {
  require times == 1 or times == 24

  claim if succeeds {
    is_worth(@figure, (if @is_thousands { 1_000_000 } else { 1000 }) * times, result)
  }

  if may_be_thousands(@figure) and not @is_thousands { fail :unreadable }
  parse_scaled(@figure, (if @is_thousands { 1_000_000 } else { 1000 }) * times)
}

// The words that tell a weight that can't be used from another.
pub fn Weight.words(self) -> Text {
  if @is_thousands { "{@figure} K" } else { @figure }
}

// Whether the figure at this position may be the rest of one before it, as in "8, 500 MT", or the
// top of a range, as in "8,000 - 10,000 MT". A first figure with a subject of its own is neither.
pub fn is_broken(phrases: [Phrase], at: Int) -> Bool {
  link = phrases.get(at - 1)?.spelling
  first_at = if link is some("," | "/" | "TO") { at - 2 } else { at - 1 }
  first = phrases.get(first_at) else return false
  figure = phrases[at]
  if first.role is not :figure or first.line != figure.line { return false }

  has_subject = not first.starts_clause
    and phrases.get(first_at - 1)?.role
      is some(:currency(_) | :demurrage | :despatch | :figure | :unknown(_))
  is_group = first.spelling.size <= 3 and figure.spelling.cut('.').0.size == 3
  not has_subject and (is_group or link == "/" or first.clause == figure.clause)
}

// Whether tonnes start here. With `may_lack_unit`, that includes the figure of "8000 SHINC".
pub fn is_tonnes_at(phrases: [Phrase], at: Int, may_lack_unit: Bool) -> Bool {
  (_, unit_at) = weight_at(phrases, at) else return false
  next = phrases.get(unit_at) else return false
  after_tonnes(phrases, unit_at) is not none
    or (may_lack_unit and (next.is_pwwd() or next.is_about(:day_counting)))
}
