// Finds a figure for each end after a name for both, as in "L/D 8,000/6,000 MT".

import ./phrases { Phrase, is_time_at, skip_fillers }
import ./rates { shares_thousand }
import ./terms { End }
import ./weights { Weight, is_tonnes_at, weight_at }

// The first figure is for `first_end`, and the second for the other. A K after the second is a
// phrase of its own, as it is after any figure.
pub data FigurePair { first_end: End, first: Weight, second: Text }

// The pair as the one figure that it is with no blanks, such as "36/48". Anything that looks for a
// single number then refuses it, and can't take one end's figure for both.
pub fn FigurePair.spelling(self) -> Text {
  "{@first.figure}{if @first.is_thousands { "K" } else { "" }}/{@second}"
}

// If these phrases start with two times or tonnages that share a unit, returns their figures, and
// how many phrases those take.
pub fn pair_at(phrases: [Phrase], first_end: End, is_after_name: Bool) -> (FigurePair, Int)? {
  (first, second, size) = try two_figures(phrases)

  // The hours of "2/3 DAYS 12 HRS" could be either end's.
  is_time =
    is_time_at(phrases, size - 1) and not is_time_at(phrases, skip_fillers(phrases, size + 1))
  if second.has('/') or not (is_time or is_tonnes_at(phrases, size - 1, is_after_name)) {
    return none
  }

  (FigurePair { first_end, first, second }, size)
}

// Returns the figures on each side of a slash, and how many phrases they take. They're one phrase
// unless a blank or a K comes between them.
fn two_figures(phrases: [Phrase]) -> (Weight, Text, Int)? {
  (first, slash_at) = try weight_at(phrases, 0)
  if first.figure.cut('/') is (before, some(after)) {
    return (Weight { figure: before, is_thousands: false }, after, 1)
  }

  [slash, second, ..] = phrases[slash_at..] else return none
  is_pair = slash.role is :slash and second.role is :figure and second.line == phrases[0].line
  if is_pair { (first, second.spelling, slash_at + 2) } else { none }
}

// Returns what a figure gives each end if it's a pair, and otherwise just itself. `is_thousands`
// says whether a K follows it.
pub fn shares_of(figure: Phrase, is_thousands: Bool) -> List<(End?, Weight)> {
  pair = figure.marks.pair
    else return [(figure.marks.owner, Weight { figure: figure.spelling, is_thousands })]
  has_thousand =
    pair.first.is_thousands or (is_thousands and shares_thousand(pair.first.figure, pair.second))
  [
    (pair.first_end, Weight { figure: pair.first.figure, is_thousands: has_thousand }),
    (pair.first_end.other(), Weight { figure: pair.second, is_thousands }),
  ]
}
