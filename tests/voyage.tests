// Helpers for the tests that read a recap for each end.

import recap { End, read_end }

import ./desk { Desk, Nothing, Settled, outcome, settled }

// Loading comes first.
pub fn ends(text: Str) -> (Settled, Settled) {
  (settled(text, :loading), settled(text, :discharging))
}

pub fn laytimes(text: Str) -> (Int?, Int?) {
  (settled(text, :loading).laytime, settled(text, :discharging).laytime)
}

pub fn unasked(text: Str, end: End) -> Text {
  read_end<Desk>(text, end).unasked.map(quote => quote.text).join("|")
}

// The unrecognised words, which have to be the same for each end.
pub fn listed(text: Str) -> Text {
  words = read_end<Nothing>(text, :loading).unrecognised
  if words != read_end<Nothing>(text, :discharging).unrecognised { panic("the ends' lists differ") }
  words.map(quote => quote.text).join("|")
}

// The record and its conflicts, or else which field is refused and why, for no end and for each.
pub fn outcomes(text: Str) -> (Text, Text, Text) {
  (outcome(text), outcome(text, :loading), outcome(text, :discharging))
}
