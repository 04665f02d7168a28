// Goes through a recap's phrases from first to last, and reads or lists each.

part scanner/headed, scanner/statements, scanner/unheaded, proofs/scanner

import ./amounts { Amount, faulty }
import ./arithmetic { Fault }
import ./day_lengths { DayLength }
import ./denials { size_with_negated }
import ./headings { heading_of, heading_pair, is_commission, is_displacement }
import ./later_amounts { ClauseSoFar, leaves_amount }
import ./laytime_days { laytime_value, lengths_before, lengths_of_laytime, lengths_with }
import ./listing { Span, add_to_list, is_listed, lists_all_of, quote_of, span_of }
import ./measures { currency_sum_size, has_foreign_unit, is_percentage }
import ./own_headings {
  amount_before_heading, heads_sum_before, is_spare_heading, own_headings_after,
}
import ./pairs { shares_of }
import ./periods { names_rate, period_words }
import ./phrases { Phrase, are_in_order, have_no_end, is_unknown_at, skip_fillers }
import ./rates { rate_amount, rate_pair }
import ./second_sums { second_sum_after }
import ./strays { is_period_word, stray_of }
import ./terms { Currency, End, Flag, Statement, Term, Value, are_for_no_end }
import ./times { time_amount }
import ./tonnages { Tonnage }

// What one reading of the phrases found. The fields are those of Scanner.
pub data Findings {
  statements: List<Statement>,
  unrecognised: List<Span>,
  laytime_clauses: Set<Int>,
  laytime_lengths: Set<Int>,
  set_aside: Set<Int>,
  negated: List<Phrase>,
}

type Scanner {
  recap: Str,
  currency: Currency,
  // The clauses that name demurrage or despatch.
  rate_clauses: Set<Int>,
  day_lengths: [DayLength],
  tonnages: read Map<Int, Tonnage>,
  // Where the next barrier is in the recap.
  reach: Int = 0,
  statements: List<Statement> = [],
  unrecognised: List<Span> = [],
  // An unrecognised word may be the subject of what follows it in its clause, as in "TT 12 HRS".
  follows_unknown: Bool = false,
  // A period that belongs to nothing earlier, and has only unrecognised words after it so far, as
  // in "HOURLY DEM" and "HOURLY NET DEM".
  period_before: Phrase? = none,
  so_far: ClauseSoFar = ClauseSoFar {},
  // The clauses that laytime has been read from.
  laytime_clauses: Set<Int> = Set(),
  // Where each length starts that's of a laytime's own days.
  laytime_lengths: Set<Int> = Set(),
  // Where each phrase starts that looks like a term, but is about something else.
  set_aside: Set<Int> = Set(),
  // The phrases that a NO, NON or NOT negates.
  negated: List<Phrase> = [],
}

// Whether a statement's value measures what its term does, and a flag is from a phrase that counts,
// and is for that phrase's end.
pub spec fn is_sound(stated: Statement, phrases: [Phrase], set_aside: Set<Int>) -> Bool {
  match stated.value {
    :minutes(_) => stated.term is :laytime
    :cents_per_day(_) => stated.term is :demurrage | :despatch
    :kilograms(_) => stated.term is :cargo
    :kilograms_per_day(_) => stated.term is :cargo_rate
    :faulty(_, _) => stated.term is :laytime | :demurrage | :despatch | :cargo | :cargo_rate
    :flag(flag) => stated.term == flag.term and any phrase in phrases {
      phrase.flags.has(flag)
        and not is_left_out(phrase, set_aside)
        and stated.owner == phrase.flags_owner()
    }
  }
}

// Whether this is an unknown word, the ship's cover, a clause's number, or a term that's denied or
// set aside.
pub spec fn is_left_out(phrase: Phrase, set_aside: Set<Int>) -> Bool {
  phrase.stands_apart() and (phrase.role is not :flags_only or set_aside.has(phrase.start))
}

pub fn read_through(
  recap: Str,
  currency: Currency,
  phrases: [Phrase],
  day_lengths: [DayLength],
  tonnages: Map<Int, Tonnage>,
  take set_aside: Set<Int>,
) -> Findings {
  claim if are_in_order(phrases) {
    (every stated in result.statements { is_sound(stated, phrases, old set_aside) })
      and every phrase in phrases {
        if is_left_out(phrase, old set_aside) {
          is_listed(result.unrecognised, phrase.start, phrase.finish)
        }
      }
  }

  claim if have_no_end(phrases) and tonnages.is_empty() { are_for_no_end(result.statements) }

  rate_clauses =
    Set.of(phrases.filter_map(phrase => if names_rate(phrase) { phrase.clause } else { none }))
  var scanner = Scanner { recap, currency, rate_clauses, day_lengths, tonnages, set_aside }
  scanner.read_all(phrases)
  Findings {
    statements: take scanner.statements,
    unrecognised: take scanner.unrecognised,
    laytime_clauses: take scanner.laytime_clauses,
    laytime_lengths: take scanner.laytime_lengths,
    set_aside: take scanner.set_aside,
    negated: take scanner.negated,
  }
}

fn Scanner.read_all(edit self, phrases: [Phrase]) {
  spec before = old self

  claim if are_in_order(phrases) { @has_read(before, phrases, phrases.size) }
  claim @adds_no_end(before, phrases)

  var at = 0, barrier = 0
  while at < phrases.size {
    // Each step accounts for the phrases that it takes, and keeps what the earlier steps listed.
    invariant if are_in_order(phrases) { @has_read(before, phrases, at) }

    // A statement's end can only come from a phrase or a tonnage.
    invariant @adds_no_end(before, phrases)

    if at >= barrier {
      barrier = next_barrier(phrases, at)
      @reach = phrases.get(barrier)?.start else @recap.size
    }

    at += @read_next(phrases[at..barrier])
  }
}

// Returns the position of the first barrier after this one, or else the end.
fn next_barrier(phrases: [Phrase], at: Int) -> Int {
  after = phrases[at + 1..]
  at + 1 + (after.find_where(phrase => phrase.marks.is_barrier) else after.size)
}

// Reads whatever these phrases start with, and returns how many of them that took. The first reader
// that takes them wins.
fn Scanner.read_next(edit self, phrases: [Phrase]) -> Int {
  claim 1 <= result <= phrases.size
  claim if are_in_order(phrases) { @has_read(old self, phrases, result) }
  claim @adds_no_end(old self, phrases)

  first = phrases[0]
  if first.starts_clause { @so_far = ClauseSoFar {} }
  if first.starts_clause or first.is_separator() { @forget_unknown() }
  if first.role is :clause_number { @list(first) }
  if first.is_separator() or first.role is :filler | :clause_number { return 1 }

  if first.marks.is_other_matters { @follows_unknown = true }
  stated_before = @statements.size
  known = @read_tonnage(phrases)
    else @list_period_length(phrases)
    else @read_both_rates(phrases)
    else @read_both_rates_first(phrases)
    else @read_covered(phrases)
    else @read_heading_first(phrases)
    else @read_heading_last(phrases)
    else @read_unheaded_laytime(phrases)
    else @read_flags(phrases)
  size = known else @read_unrecognised(phrases)
  if @size_about_rate(phrases, size) is some(rate) {
    @set_aside.extend(period_words(phrases, rate))
  }

  if known is none { @pass_unknown(phrases[..size]) } else { @forget_unknown() }
  @so_far.add(phrases, size, known is not none, @statements[stated_before..])
  size
}

// Reports the phrase that these start with, and what it negates. They're quoted together, unless a
// clause's number comes between them. Returns how many phrases that took.
fn Scanner.read_unrecognised(edit self, phrases: [Phrase]) -> Int {
  spec before = old self

  claim 1 <= result <= phrases.size
  claim if are_in_order(phrases) { @has_read(before, phrases, result) }

  size = size_with_negated(phrases)
  if size > 1 { @negated.push(phrases[size - 1]) }
  if not phrases[..size].any(phrase => phrase.role is :clause_number) {
    add_to_list(edit @unrecognised, span_of(phrases[0], phrases[size - 1]))
    return size
  }

  for at, phrase in phrases[..size] {
    invariant @has_read(before, phrases, at)

    if phrase.role is not :filler { @list(phrase) }
  }

  size
}

fn Scanner.list(edit self, phrase: Phrase) {
  add_to_list(edit @unrecognised, span_of(phrase, phrase))
}

// Keeps what these unrecognised phrases mean for the rest of their clause.
fn Scanner.pass_unknown(edit self, phrases: [Phrase]) {
  if phrases.any(phrase => phrase.role is :figure) {
    @period_before = none
  } else if not @follows_unknown and is_period_word(phrases[0]) {
    @period_before = phrases[0]
  }

  @follows_unknown = true
}

fn Scanner.forget_unknown(edit self) {
  @follows_unknown = false
  @period_before = none
}

// If the `size` phrases that were just taken start a rate or name one, returns its size. It needn't
// have been read, since the period in "USD 500 PWWD DEM" is still no term of laytime.
fn Scanner.size_about_rate(self, phrases: [Phrase], size: Int) -> Int? {
  if phrases[..size].any(names_rate) { return size }

  // Money with no subject goes with the clause before, as in "DEM/DESP $500 PWWD / $250 PWWD".
  clause = phrases[0].clause
  has_heading =
    @rate_clauses.has(clause) or (not @follows_unknown and @rate_clauses.has(clause - 1))
  if has_heading { currency_sum_size(phrases) } else { none }
}
