// Finds a figure for each end after a name for both, as in "L/D 8,000/6,000 MT".

import ./phrases { Phrase, is_time_at, skip_fillers }
import ./rates { shares_thousand }
import ./terms { End }
import ./weights { Weight, is_tonnes_at, weight_at }

// If these phrases start with two times or tonnages that share a unit, returns their figures as
// one, such as "36/48" or "8K/6", and how many phrases those take.
pub fn pair_at(phrases: [Phrase], is_after_name: Bool) -> (Text, Int)? {
  (first, slash_at) = try weight_at(phrases, 0)
  var figures = first.figure, size = 1
  if phrases[slash_at..] is [slash, second, ..]
      and slash.role is :slash
      and second.role is :figure
      and second.line == phrases[0].line
      and not first.figure.has('/') {
    figures = "{first.figure}{if first.is_thousands { "K" } else { "" }}/{second.spelling}"
    size = slash_at + 2
  }

  // The hours of "2/3 DAYS 12 HRS" could be either end's.
  is_time =
    is_time_at(phrases, size - 1) and not is_time_at(phrases, skip_fillers(phrases, size + 1))
  is_pair = figures.count("/") == 1 and (is_time or is_tonnes_at(phrases, size - 1, is_after_name))
  if is_pair { (figures, size) } else { none }
}

// Returns what a figure gives each end if it's a pair, and otherwise just itself, for `owner`.
pub fn shares_of(figure: Phrase, is_thousands: Bool, owner: End?) -> List<(End?, Weight)> {
  end = figure.marks.first_end
    else return [(owner, Weight { figure: figure.spelling, is_thousands })]
  (first, second) = figure.spelling.cut('/')
  last = second else panic("a pair has a slash")
  has_thousand = first.ends_with("K") or (is_thousands and shares_thousand(first, last))
  [
    (end, Weight { figure: first.trim_suffix("K"), is_thousands: has_thousand }),
    (end.other(), Weight { figure: last, is_thousands }),
  ]
}
