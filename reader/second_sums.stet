// Finds the rates that may be only the first end's, as in "DEM L/D USD 28,000 / USD 25,000". Sums
// of money don't pair, so such a rate is refused.

import ./clauses { Clause }
import ./measures { sum_size }
import ./own_headings { heads_sum_before }
import ./per_units { per_unit_at }
import ./phrases { Phrase, have_same_places, skip_fillers }
import ./strays { Stray }

pub fn mark_second_sums(edit phrases: List<Phrase>, clauses: [Clause]) {
  claim have_same_places(old phrases, phrases)

  for clause in clauses {
    var follows_both = clause.is_second_side
    for at in clause.start..clause.finish {
      if phrases[at].marks.name is some(name) { follows_both = name is :both(_) }
      phrases[at].marks.follows_both = follows_both
    }
  }

  // Where the words start that have no slash after them yet on their line.
  var start = 0
  for at in 1..phrases.size {
    if phrases[at].starts_line { start = at }
    if phrases[at].role is not :slash or per_unit_at(phrases, at) is not none { continue }

    if starts_unheaded_sum(phrases[at + 1..]) {
      for before in start..at { phrases[before].marks.precedes_second_sum = true }
    }

    start = at + 1
  }
}

fn starts_unheaded_sum(phrases: [Phrase]) -> Bool {
  size = sum_size(phrases) else return false
  after = phrases[skip_fillers(phrases, size)..]
  phrases[0].marks.heading is none and not heads_sum_before(after, :its_sentence)
}

// The first `size` phrases state a rate. If a second sum refuses it, returns the next figure to
// quote with it. That's no further, so that a line of many rates isn't quoted whole for each.
pub fn second_sum_after(phrases: [Phrase], size: Int) -> Stray? {
  last = phrases[size - 1]
  if not last.marks.precedes_second_sum { return none }
  figure_at = try phrases.find_where(phrase => phrase.role is :figure)
  if not phrases[..figure_at + 1].any(phrase => phrase.marks.follows_both) { return none }

  next = phrases[size..].first_where(phrase => phrase.role is :figure)
  Stray { phrase: next else last, fault: :unreadable }
}
