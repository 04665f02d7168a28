// Decides when a heading leaves an amount in a later line or sentence alone, as the DEM of
// "ADDCOM ON FRT/DEM" does above "72 HRS SHINC".

import ./headings { heading_of, heading_pair, is_abbreviated }
import ./measures { measures_something_else, sum_size }
import ./own_headings { has_own_heading }
import ./phrases { Phrase, is_time_at, skip_fillers }
import ./rates { pair_size, rate_size }
import ./terms { Statement, Term }
import ./times { time_amount }

// What has been read of one clause.
pub data ClauseSoFar {
  clause: Int = 0,
  has_unknown: Bool = false,
  // The headings that have an amount.
  headings: List<Term> = [],
}

// Takes in the first `size` phrases, which were just read and made these statements.
pub fn ClauseSoFar.add(
  edit self,
  phrases: [Phrase],
  size: Int,
  is_known: Bool,
  statements: [Statement],
) {
  last = phrases[size - 1]
  if last.clause != @clause { self = ClauseSoFar { clause: last.clause } }
  if not is_known { @has_unknown = true }
  for stated in statements {
    if stated.value is :flag(_) { continue }
    @headings.push_unique(if stated.term is :cargo_rate { :laytime } else { stated.term })

    // The rate of "USD 500 DEM/DESP" is for both headings.
    if heading_pair(phrases[size - 1..]) is some(pair) and pair.size > 2 {
      @headings.push_unique(pair.second)
    }
  }
}

// Whether a heading that comes next has an amount already, or follows an unrecognised word.
pub fn ClauseSoFar.satisfies(self, heading: Phrase) -> Bool {
  heading.clause == @clause
    and (@has_unknown or (heading_of(heading) is some(term) and @headings.has(term)))
}

// These phrases start with a heading that needs no amount. Returns whether the next amount is in a
// later line or sentence, and is plainly another's. After a pair of headings, it may be two rates.
pub fn leaves_amount(phrases: [Phrase], closes_pair: Bool = false) -> Bool {
  if not is_parted(phrases) { return false }

  rest = phrases[skip_fillers(phrases, 1)..]
  single = amount_size(rest) else return false
  size = if closes_pair { pair_size(rest, follows_headings: true) else single } else { single }
  has_subject = rest.get(size) is some(next)
    and next.role is :unknown(_) | :negation(_) | :defence_cover
    and not next.starts_clause
  has_subject or measures_something_else(phrases[0], rest[..size]) or has_own_heading(rest)
}

// Whether a line or a sentence ends between the heading that these phrases start with and the next
// word that isn't a linking word. A colon ties the two together, and so does the dot of "DEM." for
// a sum on its line.
pub fn is_parted(phrases: [Phrase]) -> Bool {
  at = skip_fillers(phrases, 1)
  if at == phrases.size { return false }

  gap = phrases[1..at + 1]
  var finish = gap.find_where(phrase => phrase.starts_clause) else return false
  if is_abbreviated(phrases[0]) {
    if phrases[at].line == phrases[0].line and sum_size(phrases[at..]) is not none { return false }
    finish = gap.find_where(phrase => phrase.line != phrases[0].line) else gap.size - 1
  }

  not gap[..finish + 1].any(phrase => phrase.follows_colon or phrase.is_under_colon)
}

// Returns the size of the time or the rate that these phrases start with.
pub fn amount_size(phrases: [Phrase]) -> Int? {
  if is_time_at(phrases, 0) { time_amount(phrases)?.size } else { rate_size(phrases) }
}
