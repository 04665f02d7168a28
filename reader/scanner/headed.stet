// The readers of an amount that has a heading, before it or after it.

part of scanner

// Reads "DEM/DESP USD 10,000/5,000". After just those headings, the second rate may be left out.
fn Scanner.read_both_rates(edit self, phrases: [Phrase]) -> Int? {
  claim @has_tried(old self, phrases, result)
  claim @adds_no_end(old self, phrases)

  headings = try heading_pair(phrases)
  at = skip_fillers(phrases, headings.size)
  (first, second) = try rate_pair(phrases[at..], @currency, follows_headings: true)

  if is_displacement(phrases[headings.size - 1], phrases[at..]) { return none }

  is_satisfied = @so_far.satisfies(phrases[0])
  tie = headings.tie(phrases, may_end_sentence: is_satisfied)
  if tie is :broken { return none }

  // A percentage is the commission in "ADDCOM ON FRT/DEM/DESP 3.75%".
  if is_percentage(phrases[at..])
      or (is_satisfied and leaves_amount(phrases[headings.size - 1..], closes_pair: true)) {
    @list(phrases[0])
    @list(phrases[headings.size - 1])
    return headings.size
  }

  if @is_unrelated(headings.first, first, phrases, at) { return none }

  size = at + first.size
  if tie is :loose and (second is none or heads_sum_before(phrases[size..], :any_line)) {
    return none
  }

  if second is none and not gives_despatch(phrases[size..]) { @list(phrases[headings.size - 1]) }

  _ = @state(headings.first, first, phrases, size)
  if second is some(rate) { @add_rate(headings.second, rate, phrases, size) }
  size
}

// Reads "USD 10,000/5,000 DEM/DESP".
fn Scanner.read_both_rates_first(edit self, phrases: [Phrase]) -> Int? {
  claim @has_tried(old self, phrases, result)
  claim @adds_no_end(old self, phrases)

  if @follows_unknown { return none }
  (first, other) = try rate_pair(phrases, @currency, follows_headings: false)
  second = try other
  (headings, at) = try own_headings_after(phrases, first.size)
  if first.is_bare or is_commission(phrases, phrases[at..]) { return none }

  size = at + headings.size
  _ = @state(headings.first, first, phrases, size)
  @add_rate(headings.second, second, phrases, size)
  size
}

// Whether these phrases start with terms that give despatch, as "PRO RATA / HD" does.
fn gives_despatch(phrases: [Phrase]) -> Bool {
  last = phrases.first_where(phrase => {
    phrase.is_about(:despatch) or phrase.role is not :flags_only | :filler | :slash | :stop
  })

  last is some(phrase) and phrase.is_about(:despatch)
}

// Reads the second amount of "DEM LOAD USD 500 / DISCH USD 400", unless it has its own heading.
fn Scanner.read_covered(edit self, phrases: [Phrase]) -> Int? {
  claim @has_tried(old self, phrases, result)
  claim @adds_no_end(old self, phrases)

  term = try phrases[0].marks.heading
  if not @follows_unknown
      and amount_before_heading(phrases, @currency) is some((_, _, at))
      and (not phrases[at].flags.is_empty()
        or term is :laytime
        or is_spare_heading(phrases[at..], :any_line)) {
    return none
  }

  if term is not :laytime
      and phrases[0].marks.second_heading is some(other)
      and other is not :laytime
      and rate_pair(phrases, @currency, follows_headings: true) is some((first, some(second))) {
    _ = @state(term, first, phrases, first.size)
    @add_rate(other, second, phrases, first.size)
    return first.size
  }

  amount = try @amount_of(term, phrases)
  @state(term, amount, phrases, amount.size)
}

// Reads "LAYTIME 72 HRS" or "DEM USD 10,000".
fn Scanner.read_heading_first(edit self, phrases: [Phrase]) -> Int? {
  claim @has_tried(old self, phrases, result)
  claim @adds_no_end(old self, phrases)

  heading = phrases[0]
  term = try heading_of(heading)
  at = skip_fillers(phrases, 1)
  amount = @amount_of(term, phrases[at..]) else {
    // A heading may just introduce flags, as in "LAYTIME REVERSIBLE" or "DEM AND DESP HALF".
    next = try phrases.get(at)
    if next.flags.is_empty() or not heading.flags.is_empty() { return none }
    if @set_aside.has(next.start) or not next.flags.any(flag => introduces(term, flag)) {
      @list(heading)
    }

    return 1
  }

  if @is_unrelated(term, amount, phrases, at) { return none }
  @state(term, amount, phrases, at + amount.size)
}

// Whether this heading is the one for a flag that's read with no amount.
fn introduces(heading: Term, flag: Flag) -> Bool {
  match flag.term {
    :day_counting | :excepted_time | :reversibility => heading is :laytime
    :kind_of_day => heading is :laytime and flag is :weather_working_days
    :despatch | :despatch_basis | :pro_rata => heading is not :laytime
    :both_ends => true
    :laytime | :demurrage | :total_laytime | :cargo | :cargo_rate => false
  }
}

// Whether the amount at this position belongs to something other than the heading before it.
fn Scanner.is_unrelated(self, term: Term, amount: Amount, phrases: [Phrase], at: Int) -> Bool {
  heading = phrases[0]

  // A number alone on a later line is more likely to be a clause's.
  if amount.is_bare and phrases[at].line != heading.line { return true }

  if @so_far.satisfies(heading) and leaves_amount(phrases) { return true }
  if is_displacement(heading, phrases[at..]) { return true }

  // "DHD" and "HD" need no amount, so they only take one that's plainly a rate, and theirs.
  if not heading.flags.is_empty() {
    return amount.is_bare
      or amount.value is :faulty(_, _)
      or phrases[at].starts_clause
      or amount_before_heading(phrases[at..], @currency) is not none
  }

  // This is the commission in "ADDCOM ON FRT/DEM 3.75%".
  term is :demurrage and is_percentage(phrases[at..])
}

// Reads "72 HRS LAYTIME" or "USD 10,000 DEM".
fn Scanner.read_heading_last(edit self, phrases: [Phrase]) -> Int? {
  claim @has_tried(old self, phrases, result)
  claim @adds_no_end(old self, phrases)

  if @follows_unknown { return none }
  (term, amount, heading_at) = try amount_before_heading(phrases, @currency)

  // If the heading has an amount on each side, it's left for the second too. That makes a conflict.
  rest = phrases[skip_fillers(phrases, heading_at + 1)..]
  is_shared = @amount_of(term, rest) is some(other)
    and not other.is_bare
    and not has_foreign_unit(phrases[heading_at], rest[..other.size])
    and amount_before_heading(rest, @currency) is none
    and not leaves_amount(phrases[heading_at..])
  @state(term, amount, phrases, if is_shared { amount.size } else { heading_at + 1 })
}

fn Scanner.amount_of(self, term: Term, phrases: [Phrase]) -> Amount? {
  if term is :laytime { time_amount(phrases) } else { rate_amount(phrases, @currency) }
}
