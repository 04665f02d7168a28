// Finds the slashes inside a pair of rates, as in "DEM/DESP USD 12,000 / USD 6,000 AT LOADPORT".
// They part no clauses, so the whole pair is for one end.
//
// The scanner reads such pairs later, from the same parts. But nothing has been read yet here, and
// only punctuation is at stake, so this differs from it in three ways:
// - It looks back in the clause for a subject or an earlier sum, where the scanner knows of them.
// - Any dot between the headings counts against them, since it ends a clause whatever they follow.
// - It needs two sums, but they needn't be rates that can be read.

import ./headings { heading_pair }
import ./measures { sum_size }
import ./own_headings { heads_sum_before, own_headings_after }
import ./phrases { Phrase, have_same_places, skip_fillers }
import ./rates { pair_size }

pub fn mark_rate_pairs(edit phrases: List<Phrase>) {
  claim have_same_places(old phrases, phrases)

  if not phrases.any(phrase => phrase.role is :despatch) { return }

  var at = 0, after_last_pair = 0, last_pair_line = 0
  while at < phrases.size {
    decreases phrases.size - at

    // The headings of one end's pair may cover the other's, after a slash.
    may_be_covered = phrases[at].role is :slash and phrases[at].line == last_pair_line
    start = if may_be_covered { skip_fillers(phrases, at + 1) } else { at }
    found = headings_first_size(phrases[after_last_pair..], start - after_last_pair)
      else rates_first_size(phrases, start)
      else if may_be_covered { sums_size(phrases[start..]) } else { none }
    size = found else {
      at += 1
      continue
    }

    at = start + size
    for edit phrase in phrases[start..at] { phrase.marks.is_in_pair = phrase.role is :slash }
    after_last_pair = at
    last_pair_line = phrases[at - 1].line
  }
}

// Returns the size of "DEM/DESP USD 12,000 / USD 6,000", if it starts at this position.
fn headings_first_size(phrases: [Phrase], start: Int) -> Int? {
  headings = try heading_pair(phrases[start..])
  sums_at = skip_fillers(phrases, start + headings.size)
  finish = sums_at + try sums_size(phrases[sums_at..])

  tie = headings.tie(phrases[start..], may_end_sentence: true)
  is_by_chance = tie is :broken
    or (tie is :dotted | :loose and heads_sum_before(phrases[finish..], :any_line))
    or follows_own_sum(phrases, start)
  if is_by_chance or is_for_each_end(phrases, start, finish) { return none }
  finish - start
}

// Returns the size of "USD 12,000 / USD 6,000 DEM/DESP", if it starts at this position.
fn rates_first_size(phrases: [Phrase], start: Int) -> Int? {
  rest = phrases[start..]
  (headings, at) = try own_headings_after(rest, try pair_size(rest, follows_headings: false))

  // The first amount may be another's, as in "FRT USD 21 / USD 500 DEM/DESP".
  has_subject = before_links_in_clause(phrases, start) is some(before)
    and phrases[before].clause == rest[0].clause
    and phrases[before].role is :unknown(_) | :currency(_) | :demurrage | :despatch
  if has_subject or sum_size(rest) is none { none } else { at + headings.size }
}

// Returns the size of two sums with a slash between them. The second needn't be one that's read, as
// it isn't in "USD 500 NET / USD 250 NET".
fn sums_size(phrases: [Phrase]) -> Int? {
  first_size = try sum_size(phrases)
  if pair_size(phrases, follows_headings: true) is some(size) { return size }

  for at in first_size..phrases.size {
    word = phrases[at]
    if word.role is :slash and sum_size(phrases[at + 1..]) is some(size) { return at + 1 + size }
    qualifies_sum = word.role is :unknown(_) | :slash or word.is_about(:pro_rata) or word.is_pwwd()
    if not qualifies_sum or word.clause != phrases[at - 1].clause { break }
  }

  none
}

// Whether the heading at this position ends a rate, as in "USD 500 DEM / DESP USD 250". The sum in
// "FRT USD 21 DEM" is another matter's.
fn follows_own_sum(phrases: [Phrase], at: Int) -> Bool {
  var has_currency = false
  for word in reverse phrases[..at] {
    if word.clause != phrases[at].clause { break }
    match word.role {
      :unknown(_) => return false
      :currency(_) => has_currency = true
      :laytime | :demurrage | :despatch | :flags_only => break
      else => {}
    }
  }

  has_currency
}

// Whether the headings and sums from `start` up to `finish` give each end a sum, as in "DEM/DESP AT
// LOADPORT USD 500 / USD 400 AT DISPORT". A second sum with no currency is always the pair's,
// since "500/400" is one figure.
fn is_for_each_end(phrases: [Phrase], start: Int, finish: Int) -> Bool {
  next = skip_fillers(phrases, finish)
  name = phrases[finish..next].first_where(word => word.marks.name is not none) else return false
  other = (name.marks.name?.owner() else return false).other()
  if name.clause != phrases[finish - 1].clause or phrases.get(next)?.clause == name.clause {
    return false
  }

  words = phrases[(before_links_in_clause(phrases, start) else -1) + 1..finish]
  currency_at = words.find_last_where(word => word.role is :currency(_)) else return false
  words.any(word => word.marks.name == :one(other)) and words[currency_at - 1].role is :slash
}

// Returns the position of the last phrase before this one that's no name or linking word of its
// clause.
fn before_links_in_clause(phrases: [Phrase], at: Int) -> Int? {
  phrases[..at].find_last_where(
    word => word.role is not :filler or word.clause != phrases[at].clause
  )
}
