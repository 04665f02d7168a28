// Finds the heading that follows its amount, as in "USD 500 DEM", and decides whose a heading is
// when it stands between two amounts, as the DESP of "USD 500 DESP USD 250" does.

import ./amounts { Amount }
import ./headings { HeadingPair, heading_of, heading_pair, is_commission, is_displacement }
import ./later_amounts { amount_size, is_parted, leaves_amount }
import ./measures { has_foreign_unit, may_be_sum_at, measures_something_else, sum_size }
import ./phrases { Phrase, is_time_at, skip_fillers }
import ./rates { is_rate_in, pair_size, rate_amount }
import ./terms { Currency, Term }
import ./times { time_amount }

// What may come between an amount and its own heading.
type Between =
  // Only these, if the amount is to be read for that heading.
  | linking_words
  // Other terms too, as in "USD 250 PRO RATA DESPATCH", but no end of a line or a sentence. That
  // amount isn't read, but it's plainly no earlier heading's.
  | terms

// The first `size` phrases are an amount. If it has a heading of its kind after it, returns that
// heading's position.
fn own_heading_at(phrases: [Phrase], size: Int, between: Between) -> Int? {
  next = skip_fillers(phrases, size)
  at = match between {
    :linking_words => next
    :terms => size + try phrases[size..].find_where(phrase => {
      phrase.starts_clause or phrase.role is not :filler | :flags_only
    })
  }

  heading = try phrases.get(at)
  term = try heading_of(heading)
  if heading.starts_clause or is_time_at(phrases, 0) != (term is :laytime) { return none }

  // The rate in "USD 10,000 HD" could be either one. After other terms, as in "USD 500 PRO RATA
  // DESP WTS", a rate's heading may only introduce more of them.
  is_own = if term is :laytime or at == next {
    term is not :despatch or heading.flags.is_empty()
  } else {
    heading.flags.is_empty() and not (phrases.get(at + 1) is some(word) and not word.starts_clause)
  }

  if is_own { at } else { none }
}

// Reads the amount that these phrases start with, if it's for a heading after it. Returns the
// heading's term, the amount and the heading's position.
pub fn amount_before_heading(phrases: [Phrase], currency: Currency) -> (Term, Amount, Int)? {
  claim if result is some((term, amount, at)) {
    amount.fits(phrases)
      and amount.size <= at < phrases.size
      and (every link in amount.size..at { phrases[link].role is :filler })
      and heading_of(phrases[at]) == term
      and if term is :laytime {
        amount.value is :minutes(_) | :faulty(_, _)
      } else {
        is_rate_in(phrases, amount)
      }
  }

  // This leaves out "PER DAY USD 500 DEM", since those first words may end the rate before it.
  is_time = phrases.get(1)?.role is some(:time(_))
  amount = try if is_time { time_amount(phrases) } else { rate_amount(phrases, currency) }
  at = try own_heading_at(phrases, amount.size, :linking_words)
  heading = phrases[at]
  if amount.is_bare or is_commission(phrases, phrases[at..]) or is_displacement(heading, phrases) {
    return none
  }

  // These are two of the ship's particulars, as in "50,000 DWT DISP 61,250 MT".
  rest = phrases[skip_fillers(phrases, at + 1)..]
  if has_foreign_unit(heading, phrases[..amount.size]) and is_displacement(heading, rest) {
    return none
  }

  (try heading_of(heading), amount, at)
}

// Whether the amount that these phrases start with has a heading after it, even if it won't be read
// for that heading. The DESP of "USD 500 DESP USD 250" is the second sum's, unless that has its own
// in turn.
pub fn has_own_heading(phrases: [Phrase]) -> Bool {
  var at = 0
  while last_heading_at(phrases[at..]) is some(offset) {
    decreases phrases.size - at

    if not has_amount_after(phrases[at + offset..]) { return true }
    at = skip_fillers(phrases, at + offset + 1)
  }

  false
}

// Returns the position of the heading of the amount that these phrases start with. For a pair of
// rates, it's the second's.
fn last_heading_at(phrases: [Phrase]) -> Int? {
  if pair_size(phrases, follows_headings: false) is some(size)
      and headings_after(phrases, size) is some((pair, at)) {
    return at + pair.size - 1
  }

  own_heading_at(phrases, try amount_size(phrases), :terms)
}

// The first `size` phrases are two rates. Returns the pair of headings that follows them in their
// sentence, and its position.
fn headings_after(phrases: [Phrase], size: Int) -> (HeadingPair, Int)? {
  at = skip_fillers(phrases, size)
  pair = try heading_pair(phrases[at..])
  if phrases[at].starts_clause { none } else { (pair, at) }
}

// The same, if they have no sums of their own after them, as in "USD 500 / USD 250 DEM/DESP".
pub fn own_headings_after(phrases: [Phrase], size: Int) -> (HeadingPair, Int)? {
  claim if result is some((pair, at)) {
    size <= at < at + pair.size <= phrases.size
      and pair.first is :demurrage | :despatch
      and pair.second is :demurrage | :despatch
      and every word in size..at + pair.size { not phrases[word].stands_apart() }
  }

  (pair, at) = try headings_after(phrases, size)
  is_spare = is_spare_heading(phrases[at + pair.size - 1..], :any_line, closes_pair: true)
  if is_spare { (pair, at) } else { none }
}

// Whether these phrases start with a plain heading, and an amount of its kind that goes with it.
// `is_spare_heading` asks more of a later amount, but does so through `has_own_heading`. So this
// stops at the sentence, or the two would call each other down a whole column of rates.
fn has_amount_after(phrases: [Phrase]) -> Bool {
  if not phrases[0].flags.is_empty() or is_parted(phrases) { return false }

  rest = phrases[skip_fillers(phrases, 1)..]
  if phrases[0].heads_time() { return is_time_at(rest, 0) }
  sum_size(rest) is some(size) and not measures_something_else(phrases[0], rest[..size])
}

// Where a heading between two sums may find the second as its own.
pub type Lookahead =
  // Wherever the scanner would read one for it. This is for choosing how words are read.
  | any_line
  // Only a real sum in its sentence. This is for choosing whether to refuse a rate, and the DESP of
  // "DEM L/D USD 500 / USD 250 DESP" shows what the 250 is, whatever the next line holds.
  | its_sentence

// Whether these phrases start with a rate's heading that has no sum of its own after it.
pub fn is_spare_heading(
  phrases: [Phrase],
  lookahead: Lookahead,
  closes_pair: Bool = false,
) -> Bool {
  heading = phrases.first() else return false
  if not heading.is_rate_heading() { return false }

  next = skip_fillers(phrases, 1)
  match lookahead {
    :its_sentence => sum_size(phrases[next..]) is none or phrases[next].starts_clause
    :any_line => {
      // A figure that starts a later line is more likely to be a clause's number.
      has_sum = may_be_sum_at(phrases, next)
        and (phrases[next].line == heading.line or phrases[next].role is not :figure)
      not has_sum or leaves_amount(phrases, closes_pair)
    }
  }
}

// Whether these phrases start with such a heading, in the sentence of the sum before them.
pub fn heads_sum_before(phrases: [Phrase], lookahead: Lookahead) -> Bool {
  is_spare_heading(phrases, lookahead) and not phrases[0].starts_clause
}
