// Decides when a heading leaves an amount in a later line or sentence alone, as the DEM of
// "ADDCOM ON FRT/DEM" does above "72 HRS SHINC".

import ./headings { heading_of, heading_pair, is_abbreviated }
import ./measures { may_be_sum_at, measures_something_else, sum_size }
import ./phrases { Phrase, is_time_at, skip_fillers }
import ./rates { pair_size, rate_size }
import ./terms { Statement, Term }
import ./times { time_amount }

// What has been read of one clause.
pub data ClauseSoFar {
  clause: Int = 0,
  has_unknown: Bool = false,
  // The headings that have an amount.
  headings: List<Term> = [],
}

// Takes in the first `size` phrases, which were just read and made these statements.
pub fn ClauseSoFar.add(
  edit self,
  phrases: [Phrase],
  size: Int,
  is_known: Bool,
  statements: [Statement],
) {
  last = phrases[size - 1]
  if last.clause != @clause { self = ClauseSoFar { clause: last.clause } }
  if not is_known { @has_unknown = true }
  for stated in statements {
    if stated.value is :flag(_) { continue }
    @headings.push_unique(if stated.term is :cargo_rate { :laytime } else { stated.term })

    // The rate of "USD 500 DEM/DESP" is for both headings.
    if heading_pair(phrases[size - 1..]) is some(pair) and pair.size > 2 {
      @headings.push_unique(pair.second)
    }
  }
}

// Whether a heading that comes next has an amount already, or follows an unrecognised word.
pub fn ClauseSoFar.satisfies(self, heading: Phrase) -> Bool {
  heading.clause == @clause
    and (@has_unknown or (heading_of(heading) is some(term) and @headings.has(term)))
}

// Whether these phrases start with a rate's heading that has no sum of its own after it. It's taken
// to have one before it. A figure that starts a later line is more likely to be a clause's number.
pub fn is_spare_heading(phrases: [Phrase], ends_pair: Bool = false) -> Bool {
  heading = phrases.first() else return false
  next = skip_fillers(phrases, 1)
  has_sum = may_be_sum_at(phrases, next)
    and (phrases[next].line == heading.line or phrases[next].role is not :figure)
  heading.is_rate_heading() and (not has_sum or leaves_amount(phrases, ends_pair))
}

// Whether these phrases start with such a heading, in the sentence of the sum before them.
pub fn heads_sum_before(phrases: [Phrase]) -> Bool {
  is_spare_heading(phrases) and not phrases[0].starts_clause
}

// These phrases start with a heading that needs no amount. Returns whether the next amount is in a
// later line or sentence, and is plainly another's. After a pair of headings, it may be two rates.
pub fn leaves_amount(phrases: [Phrase], ends_pair: Bool = false) -> Bool {
  if not is_parted(phrases) { return false }

  rest = phrases[skip_fillers(phrases, 1)..]
  single = amount_size(rest) else return false
  size = if ends_pair { pair_size(rest, follows_headings: true) else single } else { single }
  has_subject = rest.get(size) is some(next)
    and next.role is :unknown | :negation | :defence_cover
    and not next.starts_clause
  has_subject or measures_something_else(phrases[0], rest[..size]) or has_own_heading(rest)
}

// Whether a line or a sentence ends between the heading that these phrases start with and the next
// word that isn't a linking word. A colon ties the two together, and so does the dot of "DEM." for
// a sum on its line.
fn is_parted(phrases: [Phrase]) -> Bool {
  at = skip_fillers(phrases, 1)
  if at == phrases.size { return false }

  gap = phrases[1..at + 1]
  var end = gap.find_where(phrase => phrase.starts_clause) else return false
  if is_abbreviated(phrases[0]) {
    if phrases[at].line == phrases[0].line and sum_size(phrases[at..]) is not none { return false }
    end = gap.find_where(phrase => phrase.line != phrases[0].line) else gap.size - 1
  }

  not gap[..end + 1].any(phrase => phrase.follows_colon or phrase.is_under_colon)
}

fn amount_size(phrases: [Phrase]) -> Int? {
  if is_time_at(phrases, 0) { time_amount(phrases)?.size } else { rate_size(phrases) }
}

// Whether the amount that these phrases start with has a heading after it. The DESP of "USD 500
// DESP USD 250" is the second sum's, unless that has its own in turn.
pub fn has_own_heading(phrases: [Phrase]) -> Bool {
  var at = 0
  while heading_after_amount(phrases[at..]) is some(offset) {
    decreases phrases.size - at

    if not has_amount_after(phrases[at + offset..]) { return true }
    at = skip_fillers(phrases, at + offset + 1)
  }

  false
}

// If the amount that these phrases start with has a heading of its kind after it in its clause,
// returns that heading's position. For a pair, it's the second's.
fn heading_after_amount(phrases: [Phrase]) -> Int? {
  if pair_size(phrases, follows_headings: false) is some(size) {
    at = skip_fillers(phrases, size)
    if heading_pair(phrases[at..]) is some(pair) and not phrases[at].starts_clause {
      return at + pair.size - 1
    }
  }

  size = try amount_size(phrases)
  at = size + try phrases[size..].find_where(phrase => {
    phrase.starts_clause or phrase.role is not :filler | :flags_only
  })

  heading = phrases[at]
  term = try heading_of(heading)
  if heading.starts_clause or is_time_at(phrases, 0) != (term is :laytime) { return none }

  // The rate in "USD 10,000 HD" could be either one. After other terms, as in "USD 500 PRO RATA
  // DESP WTS", a rate's heading may only introduce more of them.
  is_own = if term is :laytime or at == skip_fillers(phrases, size) {
    term is not :despatch or heading.flags.is_empty()
  } else {
    heading.flags.is_empty() and not (phrases.get(at + 1) is some(next) and not next.starts_clause)
  }

  if is_own { at } else { none }
}

// Whether these phrases start with a plain heading, and an amount of its kind that goes with it.
fn has_amount_after(phrases: [Phrase]) -> Bool {
  if not phrases[0].flags.is_empty() or is_parted(phrases) { return false }

  rest = phrases[skip_fillers(phrases, 1)..]
  if phrases[0].role is :laytime { return is_time_at(rest, 0) }
  sum_size(rest) is some(size) and not measures_something_else(phrases[0], rest[..size])
}
