// Finds what a recap states, and what in it isn't recognised.

part proofs/scan

import ./amounts { Amount, faulty }
import ./arithmetic { Fault }
import ./day_lengths { DayLength, laytime_value, lengths_before, lengths_of_laytime, lengths_with }
import ./denials { denials_in, size_with_negated }
import ./headings { heading_of, heading_pair, is_commission, is_displacement }
import ./later_amounts { ClauseSoFar, leaves_amount }
import ./listing {
  Span, add_to_list, is_listed, is_quoted, list_day_lengths, listed_phrases_are_quoted,
  lists_all_of, quote_of, span_of,
}
import ./measures { currency_sum_size, has_foreign_unit, is_percentage }
import ./notices { terms_of_other_matters }
import ./own_headings {
  amount_before_heading, heads_sum_before, is_spare_heading, own_headings_after,
}
import ./pairs { shares_of }
import ./passes { Prepared, phrases_to_read }
import ./periods { names_rate, period_words }
import ./phrases { Phrase, are_in_order, have_no_end, is_unknown_at, skip_fillers }
import ./rates { rate_amount, rate_pair }
import ./second_sums { second_sum_after }
import ./strays { is_period_word, stray_of }
import ./terms { Currency, Denial, End, Flag, Quote, Statement, Term, Value, are_for_no_end }
import ./times { time_amount }
import ./tonnages { Tonnage }

// Both lists are in the recap's order.
pub data Scan {
  statements: List<Statement>,
  unrecognised: List<Quote>,
  // The positions in that list of the words that set no flag of the caller's own, such as those
  // that are answered with a NO, as in "WIBON: NO".
  denied: Set<Int> = Set(),
  // The words in that list that are in one end's clause.
  owned: List<OwnedWords> = [],
  denials: List<Denial> = [],
}

// `at` is a position among the unrecognised words, and `start` is one in the recap.
pub data OwnedWords { at: Int, start: Int, owner: End }

type Scanner {
  recap: Str,
  currency: Currency,
  // The clauses that name demurrage or despatch.
  rate_clauses: Set<Int>,
  day_lengths: [DayLength],
  tonnages: read Map<Int, Tonnage>,
  // Where the next barrier is in the recap.
  reach: Int = 0,
  statements: List<Statement> = [],
  unrecognised: List<Span> = [],
  // An unrecognised word may be the subject of what follows it in its clause, as in "TT 12 HRS".
  follows_unknown: Bool = false,
  // A period that belongs to nothing earlier, and has only unrecognised words after it so far, as
  // in "HOURLY DEM" and "HOURLY NET DEM".
  period_before: Phrase? = none,
  so_far: ClauseSoFar = ClauseSoFar {},
  // The clauses that laytime has been read from.
  laytime_clauses: Set<Int> = Set(),
  // Where each length starts that's of a laytime's own days.
  laytime_lengths: Set<Int> = Set(),
  // Where each phrase starts that looks like a term, but is about something else.
  set_aside: Set<Int> = Set(),
  // The phrases that a NO, NON or NOT negates.
  negated: List<Phrase> = [],
}

// With `is_by_end`, it knows the ends' names, and says whose each statement is.
pub fn scan(recap: Str, currency: Currency = :usd, is_by_end: Bool = false) -> Scan {
  spec found = phrases_to_read(recap, is_by_end)
  spec others = terms_of_other_matters(
    found.phrases,
    read_through(
      recap,
      currency,
      found.phrases,
      found.day_lengths,
      found.tonnages,
      Set(),
    ).laytime_clauses,
  )

  // Whatever is left out states nothing, and is listed.
  claim every stated in result.statements { is_sound(stated, found.phrases, others) }
  claim every phrase in found.phrases {
    if is_left_out(phrase, others) {
      any quote in result.unrecognised { is_quoted(phrase, quote, recap) }
    }
  }

  // A reading for no end gives no statement to an end, so none is kept over an earlier one.
  claim is_by_end or are_for_no_end(result.statements)

  Prepared { phrases, day_lengths, answered, tonnages } = phrases_to_read(recap, is_by_end)
  var scanner = read_through(recap, currency, phrases, day_lengths, tonnages, Set())

  // Laytime may come at the end of a clause, so only now is it known which terms aren't its own.
  set_aside = terms_of_other_matters(phrases, scanner.laytime_clauses)
  if not set_aside.is_empty() {
    _ = take scanner  // This frees the first reading before the second is made.
    scanner = read_through(recap, currency, phrases, day_lengths, tonnages, set_aside)
  }

  // This comes first, since a day's length may be listed inside other words.
  denials =
    denials_in(recap, phrases, answered, scanner.negated, scanner.unrecognised, scanner.set_aside)
  list_day_lengths(edit scanner.unrecognised, day_lengths, scanner.laytime_lengths)
  unrecognised = scanner.unrecognised.map(span => quote_of(recap, span))
  proof listed_phrases_are_quoted(phrases, scanner.unrecognised, unrecognised, recap)
  denied = positions_ending_at(scanner.unrecognised, answered)
  owned = owned_words(scanner.unrecognised)
  Scan { statements: scanner.statements, unrecognised, denied, owned, denials }
}

fn positions_ending_at(spans: [Span], ends: Set<Int>) -> Set<Int> {
  var positions = Set<Int>()
  for at, span in spans {
    if ends.has(span.end) { positions.add(at) }
  }

  positions
}

fn owned_words(spans: [Span]) -> List<OwnedWords> {
  var owned = List<OwnedWords>()
  for at, span in spans {
    if span.owner is some(owner) { owned.push(OwnedWords { at, start: span.start, owner }) }
  }

  owned
}

// Whether a statement's value measures what its term does, and a flag is from a phrase that counts,
// and is for that phrase's end.
spec fn is_sound(stated: Statement, phrases: [Phrase], set_aside: Set<Int>) -> Bool {
  match stated.value {
    :minutes(_) => stated.term is :laytime
    :cents_per_day(_) => stated.term is :demurrage | :despatch
    :kilograms(_) => stated.term is :cargo
    :kilograms_per_day(_) => stated.term is :cargo_rate
    :faulty(_, _) => stated.term is :laytime | :demurrage | :despatch | :cargo | :cargo_rate
    :flag(flag) => stated.term == flag.term and any phrase in phrases {
      phrase.flags.has(flag)
        and not is_left_out(phrase, set_aside)
        and stated.owner == phrase.flags_owner()
    }
  }
}

// Whether this is an unknown word, the ship's cover, a clause's number, or a term that's denied or
// set aside.
spec fn is_left_out(phrase: Phrase, set_aside: Set<Int>) -> Bool {
  phrase.stands_apart() and (phrase.role is not :flags_only or set_aside.has(phrase.start))
}

fn read_through(
  recap: Str,
  currency: Currency,
  phrases: [Phrase],
  day_lengths: [DayLength],
  tonnages: Map<Int, Tonnage>,
  take set_aside: Set<Int>,
) -> Scanner {
  claim if are_in_order(phrases) {
    (every stated in result.statements { is_sound(stated, phrases, old set_aside) })
      and every phrase in phrases {
        if is_left_out(phrase, old set_aside) {
          is_listed(result.unrecognised, phrase.start, phrase.end)
        }
      }
  }

  claim if have_no_end(phrases) and tonnages.is_empty() { are_for_no_end(result.statements) }

  rate_clauses =
    Set.of(phrases.filter_map(phrase => if names_rate(phrase) { phrase.clause } else { none }))
  var scanner = Scanner { recap, currency, rate_clauses, day_lengths, tonnages, set_aside }
  scanner.read_all(phrases)
  scanner
}

fn Scanner.read_all(edit self, phrases: [Phrase]) {
  spec before = old self

  claim if are_in_order(phrases) { @has_read(before, phrases, phrases.size) }
  claim @adds_no_end(before, phrases)

  var at = 0, barrier = 0
  while at < phrases.size {
    // Each step accounts for the phrases that it takes, and keeps what the earlier steps listed.
    invariant if are_in_order(phrases) { @has_read(before, phrases, at) }

    // A statement's end can only come from a phrase or a tonnage.
    invariant @adds_no_end(before, phrases)

    if at >= barrier {
      barrier = next_barrier(phrases, at)
      @reach = phrases.get(barrier)?.start else @recap.size
    }

    at += @read_next(phrases[at..barrier])
  }
}

// Returns the position of the first barrier after this one, or else the end.
fn next_barrier(phrases: [Phrase], at: Int) -> Int {
  after = phrases[at + 1..]
  at + 1 + (after.find_where(phrase => phrase.is_barrier) else after.size)
}

// Reads whatever these phrases start with, and returns how many of them that took.
fn Scanner.read_next(edit self, phrases: [Phrase]) -> Int {
  claim 1 <= result <= phrases.size
  claim if are_in_order(phrases) { @has_read(old self, phrases, result) }
  claim @adds_no_end(old self, phrases)

  first = phrases[0]
  if first.starts_clause { @so_far = ClauseSoFar {} }
  if first.starts_clause or first.is_separator() { @forget_unknown() }
  if first.role is :clause_number { @list(first) }
  if first.is_separator() or first.role is :filler | :clause_number { return 1 }

  if first.is_other_matters { @follows_unknown = true }
  stated_before = @statements.size
  known = @read_tonnage(phrases)
    else @read_period_length(phrases)
    else @read_both_rates(phrases)
    else @read_both_rates_first(phrases)
    else @read_covered(phrases)
    else @read_heading_first(phrases)
    else @read_heading_last(phrases)
    else @read_unheaded_laytime(phrases)
    else @read_flags(phrases)
  size = known else @read_unrecognised(phrases)
  if @rate_size(phrases, size) is some(rate) { @set_aside.extend(period_words(phrases, rate)) }
  if known is none { @pass_unknown(phrases[..size]) } else { @forget_unknown() }
  @so_far.add(phrases, size, known is not none, @statements[stated_before..])
  size
}

// Reports the phrase that these start with, and what it negates. They're quoted together, unless a
// clause's number comes between them. Returns how many phrases that took.
fn Scanner.read_unrecognised(edit self, phrases: [Phrase]) -> Int {
  spec before = old self

  claim 1 <= result <= phrases.size
  claim if are_in_order(phrases) { @has_read(before, phrases, result) }

  size = size_with_negated(phrases)
  if size > 1 { @negated.push(phrases[size - 1]) }
  if not phrases[..size].any(phrase => phrase.role is :clause_number) {
    add_to_list(edit @unrecognised, span_of(phrases[0], phrases[size - 1]))
    return size
  }

  for at, phrase in phrases[..size] {
    invariant @has_read(before, phrases, at)

    if phrase.role is not :filler { @list(phrase) }
  }

  size
}

// Keeps what these unrecognised phrases mean for the rest of their clause.
fn Scanner.pass_unknown(edit self, phrases: [Phrase]) {
  if phrases.any(phrase => phrase.role is :figure) {
    @period_before = none
  } else if not @follows_unknown and is_period_word(phrases[0]) {
    @period_before = phrases[0]
  }

  @follows_unknown = true
}

fn Scanner.forget_unknown(edit self) {
  @follows_unknown = false
  @period_before = none
}

// If the `size` phrases that were just taken start a rate or name one, returns its size. It needn't
// have been read, since the period in "USD 500 PWWD DEM" is still no term of laytime.
fn Scanner.rate_size(self, phrases: [Phrase], size: Int) -> Int? {
  if phrases[..size].any(names_rate) { return size }

  // Money with no subject goes with the clause before, as in "DEM/DESP $500 PWWD / $250 PWWD".
  clause = phrases[0].clause
  has_heading =
    @rate_clauses.has(clause) or (not @follows_unknown and @rate_clauses.has(clause - 1))
  if has_heading { currency_sum_size(phrases) } else { none }
}

// Reads "CARGO 50,000 MT" or "LOAD 8,000 MT PWWD", whose words have been found already.
fn Scanner.read_tonnage(edit self, phrases: [Phrase]) -> Int? {
  claim @has_tried(old self, phrases, result)
  claim @adds_no_end(old self, phrases)

  if phrases[0].role is not :tonnage { return none }

  // If its first word was negated, the rest are listed, apart from a name.
  tonnage = @tonnages.get(phrases[0].start)
    else return if phrases[0].name is none { none } else { 1 }
  size = 1
    + (phrases[1..].find_where(next => next.role is not :tonnage or @tonnages.has(next.start))
      else phrases.size - 1)
  if tonnage.is_rate {
    @state_cargo_rate(tonnage, phrases, size)
  } else {
    for (owner, weight) in tonnage.shares {
      @add(:cargo, weight.value(is_rate: false), span_of(phrases[0], phrases[size - 1]), owner)
    }
  }

  size
}

// The length of its day is quoted with a cargo rate. Laytime is read from its clause, so the terms
// there are no other matter's.
fn Scanner.state_cargo_rate(edit self, tonnage: Tonnage, phrases: [Phrase], size: Int) {
  var span = span_of(phrases[0], phrases[size - 1])
  var obstacle: Fault? = if tonnage.has_gear { :wrong_unit } else { none }
  for length in lengths_with(lengths_before(@day_lengths, @reach), phrases, size) {
    if length.is_whole_day() {
      @laytime_lengths.add(length.start())
    } else {
      obstacle = :unreadable
    }

    span.end = max(span.end, length.end())
  }

  for (owner, weight) in tonnage.shares {
    @add(:cargo_rate, weight.value(is_rate: true), span, owner, obstacle)
  }

  @state_laytime_flags(phrases[..size])
}

// Reports the "24 RUNNING HOURS" of "DEM USD 500 PER 24 RUNNING HOURS", which isn't laytime.
fn Scanner.read_period_length(edit self, phrases: [Phrase]) -> Int? {
  claim @has_tried(old self, phrases, result)
  claim @adds_no_end(old self, phrases)

  first = phrases[0]
  if @follows_unknown or first.role is not :figure or not @set_aside.has(first.start) {
    return none
  }

  for phrase in phrases[..2] { @list(phrase) }
  2
}

// Reads "DEM/DESP USD 10,000/5,000". After just those headings, the second rate may be left out.
fn Scanner.read_both_rates(edit self, phrases: [Phrase]) -> Int? {
  claim @has_tried(old self, phrases, result)
  claim @adds_no_end(old self, phrases)

  headings = try heading_pair(phrases)
  at = skip_fillers(phrases, headings.size)
  (first, second) = try rate_pair(phrases[at..], @currency, follows_headings: true)

  if is_displacement(phrases[headings.size - 1], phrases[at..]) { return none }

  is_satisfied = @so_far.satisfies(phrases[0])
  tie = headings.tie(phrases, may_end_sentence: is_satisfied)
  if tie is :broken { return none }

  // A percentage is the commission in "ADDCOM ON FRT/DEM/DESP 3.75%".
  if is_percentage(phrases[at..])
      or (is_satisfied and leaves_amount(phrases[headings.size - 1..], ends_pair: true)) {
    @list(phrases[0])
    @list(phrases[headings.size - 1])
    return headings.size
  }

  if @is_unrelated(headings.first, first, phrases, at) { return none }

  size = at + first.size
  if tie is :loose and (second is none or heads_sum_before(phrases[size..], :any_line)) {
    return none
  }

  if second is none and not gives_despatch(phrases[size..]) { @list(phrases[headings.size - 1]) }

  _ = @state(headings.first, first, phrases, size)
  if second is some(rate) { @add_rate(headings.second, rate, phrases, size) }
  size
}

// Reads "USD 10,000/5,000 DEM/DESP".
fn Scanner.read_both_rates_first(edit self, phrases: [Phrase]) -> Int? {
  claim @has_tried(old self, phrases, result)
  claim @adds_no_end(old self, phrases)

  if @follows_unknown { return none }
  (first, other) = try rate_pair(phrases, @currency, follows_headings: false)
  second = try other
  (headings, at) = try own_headings_after(phrases, first.size)
  if first.is_bare or is_commission(phrases, phrases[at..]) { return none }

  size = at + headings.size
  _ = @state(headings.first, first, phrases, size)
  @add_rate(headings.second, second, phrases, size)
  size
}

// Whether these phrases start with terms that give despatch, as "PRO RATA / HD" does.
fn gives_despatch(phrases: [Phrase]) -> Bool {
  last = phrases.first_where(phrase => {
    phrase.is_about(:despatch) or phrase.role is not :flags_only | :filler | :slash | :stop
  })

  last is some(phrase) and phrase.is_about(:despatch)
}

// Reads the second amount of "DEM LOAD USD 500 / DISCH USD 400", unless it has its own heading.
fn Scanner.read_covered(edit self, phrases: [Phrase]) -> Int? {
  claim @has_tried(old self, phrases, result)
  claim @adds_no_end(old self, phrases)

  term = try phrases[0].heading
  if not @follows_unknown
      and amount_before_heading(phrases, @currency) is some((_, _, at))
      and (not phrases[at].flags.is_empty()
        or term is :laytime
        or is_spare_heading(phrases[at..], :any_line)) {
    return none
  }

  if term is not :laytime
      and phrases[0].second_heading is some(other)
      and other is not :laytime
      and rate_pair(phrases, @currency, follows_headings: true) is some((first, some(second))) {
    _ = @state(term, first, phrases, first.size)
    @add_rate(other, second, phrases, first.size)
    return first.size
  }

  amount = try @amount_of(term, phrases)
  @state(term, amount, phrases, amount.size)
}

// Reads "LAYTIME 72 HRS" or "DEM USD 10,000".
fn Scanner.read_heading_first(edit self, phrases: [Phrase]) -> Int? {
  claim @has_tried(old self, phrases, result)
  claim @adds_no_end(old self, phrases)

  heading = phrases[0]
  term = try heading_of(heading)
  at = skip_fillers(phrases, 1)
  amount = @amount_of(term, phrases[at..]) else {
    // A heading may just introduce flags, as in "LAYTIME REVERSIBLE" or "DEM AND DESP HALF".
    next = try phrases.get(at)
    if next.flags.is_empty() or not heading.flags.is_empty() { return none }
    if @set_aside.has(next.start) or not next.flags.any(flag => introduces(term, flag)) {
      @list(heading)
    }

    return 1
  }

  if @is_unrelated(term, amount, phrases, at) { return none }
  @state(term, amount, phrases, at + amount.size)
}

// Whether this heading is the one for a flag that's read with no amount.
fn introduces(heading: Term, flag: Flag) -> Bool {
  match flag.term {
    :day_counting | :excepted_time | :reversibility => heading is :laytime
    :kind_of_day => heading is :laytime and flag is :weather_working_days
    :despatch | :despatch_basis | :pro_rata => heading is not :laytime
    :both_ends => true
    :laytime | :demurrage | :total_laytime | :cargo | :cargo_rate => false
  }
}

// Whether the amount at this position belongs to something other than the heading before it.
fn Scanner.is_unrelated(self, term: Term, amount: Amount, phrases: [Phrase], at: Int) -> Bool {
  heading = phrases[0]

  // A number alone on a later line is more likely to be a clause's.
  if amount.is_bare and phrases[at].line != heading.line { return true }

  if @so_far.satisfies(heading) and leaves_amount(phrases) { return true }
  if is_displacement(heading, phrases[at..]) { return true }

  // "DHD" and "HD" need no amount, so they only take one that's plainly a rate, and theirs.
  if not heading.flags.is_empty() {
    return amount.is_bare
      or amount.value is :faulty(_, _)
      or phrases[at].starts_clause
      or amount_before_heading(phrases[at..], @currency) is not none
  }

  // This is the commission in "ADDCOM ON FRT/DEM 3.75%".
  term is :demurrage and is_percentage(phrases[at..])
}

// Reads "72 HRS LAYTIME" or "USD 10,000 DEM".
fn Scanner.read_heading_last(edit self, phrases: [Phrase]) -> Int? {
  claim @has_tried(old self, phrases, result)
  claim @adds_no_end(old self, phrases)

  if @follows_unknown { return none }
  (term, amount, heading_at) = try amount_before_heading(phrases, @currency)

  // If the heading has an amount on each side, it's left for the second too. That makes a conflict.
  rest = phrases[skip_fillers(phrases, heading_at + 1)..]
  is_shared = @amount_of(term, rest) is some(other)
    and not other.is_bare
    and not has_foreign_unit(phrases[heading_at], rest[..other.size])
    and amount_before_heading(rest, @currency) is none
    and not leaves_amount(phrases[heading_at..])
  @state(term, amount, phrases, if is_shared { amount.size } else { heading_at + 1 })
}

// Reads a length of time that can only be laytime, as in "72 HRS SHINC" or "3 WWD".
fn Scanner.read_unheaded_laytime(edit self, phrases: [Phrase]) -> Int? {
  claim @has_tried(old self, phrases, result)
  claim @adds_no_end(old self, phrases)

  if @follows_unknown or phrases.get(1)?.role is not some(:time(_)) { return none }

  amount = try time_amount(phrases)
  at = skip_fillers(phrases, amount.size)
  has_laytime_flag = phrases.get(at) is some(next)
    and not next.starts_clause
    and next.flags.any(flag => flag.term is :day_counting | :kind_of_day | :reversibility)

  // Only laytime is counted in these, unless the clause says otherwise, as in "24 RH NOTICE".
  is_qualified = is_unknown_at(phrases, at)
    or (phrases.get(at) is some(word) and word.needs_rate_before() and not word.starts_clause)
  has_laytime_unit =
    not is_qualified and phrases[1].flags.any(flag => flag is :running_days | :weather_working_days)
  if not has_laytime_flag and not has_laytime_unit { return none }
  @state(:laytime, amount, phrases, amount.size)
}

fn Scanner.amount_of(self, term: Term, phrases: [Phrase]) -> Amount? {
  if term is :laytime { time_amount(phrases) } else { rate_amount(phrases, @currency) }
}

// States an amount, and any flags in the first `size` phrases, which gave it. Returns that size.
fn Scanner.state(edit self, term: Term, amount: Amount, phrases: [Phrase], size: Int) -> Int {
  // A rate's period is never the laytime's kind of day.
  claim if term is :demurrage | :despatch {
    every stated in @statements { stated.term != :kind_of_day or (old @statements).has(stated) }
  }

  claim @adds_no_end(old self, phrases)

  if term is :laytime {
    @state_laytime(amount, phrases, size)
    @state_laytime_flags(phrases[..size])
  } else {
    @add_rate(term, amount, phrases, size)
    @state_rate_flags(phrases[..size])
  }

  size
}

// A stray unit or figure, or a second sum, refuses a rate, and is quoted with it.
fn Scanner.add_rate(edit self, term: Term, amount: Amount, phrases: [Phrase], size: Int) {
  // It may be refused, but it never becomes another number.
  claim @statements.size == (old @statements).size + 1
    and @statements[..@statements.size - 1] == old @statements
    and @statements.last() is some(stated)
    and stated.term == term
    and (stated.value == amount.value or stated.value is :faulty(_, _))

  claim @adds_no_end(old self, phrases)

  var value = amount.value, span = span_of(phrases[0], phrases[size - 1])
  if value is :cents_per_day(_)
      and (stray_of(@period_before, phrases, size, @currency) else second_sum_after(phrases, size))
        is some(stray) {
    value = faulty(stray.fault, phrases[..size] + [stray.phrase]).value
    span = Span {
      ..span,
      start: min(span.start, stray.phrase.start),
      end: max(span.end, stray.phrase.end),
    }
  }

  @add(term, value, span, owner_of(phrases[..size]))
}

// The length of its days is part of a laytime, and is quoted with it.
fn Scanner.state_laytime(edit self, amount: Amount, phrases: [Phrase], size: Int) {
  claim @unrecognised == old @unrecognised and identical(@set_aside, old @set_aside)
  claim if amount.value is :minutes(_) | :faulty(_, _) {
    every stated in @statements {
      (old @statements).has(stated)
        or (stated.term is :laytime and stated.value is :minutes(_) | :faulty(_, _))
    }
  }

  claim @adds_no_end(old self, phrases)

  lengths = lengths_of_laytime(lengths_before(@day_lengths, @reach), phrases, size)
  var span = span_of(phrases[0], phrases[size - 1])
  for length in lengths {
    @laytime_lengths.add(length.start())
    span.end = max(span.end, length.end())
  }

  words = phrases[..size]
  at = words.find_where(phrase => phrase.first_end is not none) else {
    @add(:laytime, laytime_value(amount, words, lengths), span, owner_of(words))
    return
  }

  // Each figure of "L/D 36/48 HRS" is read with the unit.
  var side = copy words[at..]
  for (owner, share) in shares_of(words[at], false, none) {
    side[0].spelling = share.words()
    time = time_amount(side) else panic("a figure is always an amount")
    @add(:laytime, laytime_value(time, side, lengths), span, owner)
  }
}

// An amount is for the end of its figure's clause, or else of its heading's.
fn owner_of(phrases: [Phrase]) -> End? {
  figure = try phrases.first_where(phrase => phrase.role is :figure)
  figure.owner else (try phrases.first_where(phrase => heading_of(phrase) is not none)).owner
}

fn Scanner.state_laytime_flags(edit self, phrases: [Phrase]) {
  claim if phrases.all(phrase => not phrase.stands_apart()) { @has_added_to(old self, phrases) }
  claim @adds_no_end(old self, phrases)

  // Only the first unit counts, since "3 WWD 12 RUNNING HOURS" are still weather working days.
  first_unit = phrases.find_where(phrase => phrase.role is :time(_))
  for at, phrase in phrases {
    @laytime_clauses.add(phrase.clause)
    if phrase.role is not :time(_) or at == first_unit { @state_flags(phrase) }
  }
}

// A rate per running day is just per day. The record has no place for a rate's other kinds of day.
fn Scanner.state_rate_flags(edit self, phrases: [Phrase]) {
  claim every stated in @statements { stated.term != :kind_of_day or (old @statements).has(stated) }
  claim if phrases.all(phrase => not phrase.stands_apart()) { @has_added_to(old self, phrases) }
  claim @adds_no_end(old self, phrases)

  figure = phrases.last_where(phrase => phrase.role is :figure)
  for at, phrase in phrases {
    is_after_per = phrases.get(at - 1)?.role is some(:per | :slash)
    if figure is some(last) and phrase.clause > last.clause and @is_assumed(phrase) {
      // It may be the start of something else, as in "DAILY HIRE" on the next line.
      @list(phrase)
    } else if not phrase.is_about(:kind_of_day) {
      @state_flags(phrase)
    } else if not (is_after_per and phrase.flags == [:running_days]) {
      @list(phrase)
    }
  }
}

// Whether this only says of a rate what would be assumed without it.
fn Scanner.is_assumed(self, phrase: Phrase) -> Bool {
  phrase.role == :currency(@currency) or (phrase.role is :per_day and phrase.flags.is_empty())
}

fn Scanner.read_flags(edit self, phrases: [Phrase]) -> Int? {
  claim @has_tried(old self, phrases, result)
  claim @adds_no_end(old self, phrases)

  first = phrases[0]
  stands_alone = match first.flags.first() {
    // These say nothing of laytime in "PAYABLE IN 3 WORKING DAYS".
    none | some(:running_days) | some(:working_days) => false
    // Freight and hire are pro rata too, and berths are at both ends.
    some(:pro_rata) | some(:both_ends) => not @follows_unknown
    some(_) => true
  }

  if not stands_alone { return none }
  if @set_aside.has(first.start) { @list(first) } else { @state_flags(first) }
  1
}

fn Scanner.state_flags(edit self, phrase: Phrase) {
  claim @unrecognised == old @unrecognised and identical(@set_aside, old @set_aside)
  claim every stated in @statements {
    (old @statements).has(stated)
      or stated.value is :flag(flag)
        and stated.term == flag.term
        and phrase.flags.has(flag)
        and stated.owner == phrase.flags_owner()
  }

  for flag in phrase.flags {
    @add(flag.term, :flag(flag), span_of(phrase, phrase), phrase.flags_owner())
  }
}

fn Scanner.add(
  edit self,
  term: Term,
  value: Value,
  span: Span,
  owner: End?,
  obstacle: Fault? = none,
) {
  quote = quote_of(@recap, span)
  @statements.push(Statement { term, value, quote, start: span.start, owner, obstacle })
}

fn Scanner.list(edit self, phrase: Phrase) {
  add_to_list(edit @unrecognised, span_of(phrase, phrase))
}
