// Numbers the clauses afresh when punctuation turns out to be inside something, and so ends none:
// - the comma of "SATURDAYS, SUNDAYS AND HOLIDAYS EXCEPTED", as tokens are grouped,
// - a dot or a line break in the length of a day, as that's taken out,
// - the slash of "LOAD / DISCH" or "36 / 48 HRS", as names are joined.
//
// Each of those goes through the phrases in order. It gives every one to `renumber`, and the words
// that it finds to be in one clause to `join`.

import ./phrases { Phrase }

pub type Numbering { false_breaks: Int }

pub fn Numbering.new() -> Numbering { Numbering { false_breaks: 0 } }

// Returns the number that a clause has without the breaks that have been joined so far.
pub fn Numbering.renumber(self, clause: Int) -> Int { clause - @false_breaks }

// Leaves out the breaks from the start of `first` through `last`, and this many line breaks before
// them.
pub fn Numbering.join(edit self, first: Phrase, last: Phrase, lines_before: Int = 0) {
  @false_breaks += lines_before + last.clause + last.inner_breaks - first.clause
}
