// Turns the phrases that a reader took into statements.

part of scanner

// States an amount, and any flags in the first `size` phrases, which gave it. Returns that size.
fn Scanner.state(edit self, term: Term, amount: Amount, phrases: [Phrase], size: Int) -> Int {
  // A rate's period is never the laytime's kind of day.
  claim if term is :demurrage | :despatch {
    every stated in @statements { stated.term != :kind_of_day or (old @statements).has(stated) }
  }

  claim @adds_no_end(old self, phrases)

  if term is :laytime {
    @state_laytime(amount, phrases, size)
    @state_laytime_flags(phrases[..size])
  } else {
    @add_rate(term, amount, phrases, size)
    @state_rate_flags(phrases[..size])
  }

  size
}

// A stray unit or figure, or a second sum, refuses a rate, and is quoted with it.
fn Scanner.add_rate(edit self, term: Term, amount: Amount, phrases: [Phrase], size: Int) {
  // It may be refused, but it never becomes another number.
  claim @statements.size == (old @statements).size + 1
    and @statements[..@statements.size - 1] == old @statements
    and @statements.last() is some(stated)
    and stated.term == term
    and (stated.value == amount.value or stated.value is :faulty(_, _))

  claim @adds_no_end(old self, phrases)

  var value = amount.value, span = span_of(phrases[0], phrases[size - 1])
  if value is :cents_per_day(_)
      and (stray_of(@period_before, phrases, size, @currency) else second_sum_after(phrases, size))
        is some(stray) {
    value = faulty(stray.fault, phrases[..size] + [stray.phrase]).value
    span = Span {
      ..span,
      start: min(span.start, stray.phrase.start),
      finish: max(span.finish, stray.phrase.finish),
    }
  }

  @add(term, value, span, owner_of(phrases[..size]))
}

// The length of its days is part of a laytime, and is quoted with it.
fn Scanner.state_laytime(edit self, amount: Amount, phrases: [Phrase], size: Int) {
  claim @unrecognised == old @unrecognised and identical(@set_aside, old @set_aside)
  claim if amount.value is :minutes(_) | :faulty(_, _) {
    every stated in @statements {
      (old @statements).has(stated)
        or (stated.term is :laytime and stated.value is :minutes(_) | :faulty(_, _))
    }
  }

  claim @adds_no_end(old self, phrases)

  lengths = lengths_of_laytime(lengths_before(@day_lengths, @reach), phrases, size)
  var span = span_of(phrases[0], phrases[size - 1])
  for length in lengths {
    @laytime_lengths.add(length.start())
    span.finish = max(span.finish, length.finish())
  }

  words = phrases[..size]
  at = words.find_where(phrase => phrase.marks.pair is not none) else {
    @add(:laytime, laytime_value(amount, words, lengths), span, owner_of(words))
    return
  }

  // Each figure of "L/D 36/48 HRS" is read with the unit.
  var side = copy words[at..]
  for (owner, share) in shares_of(words[at], is_thousands: false) {
    side[0].spelling = share.words()
    time = time_amount(side) else panic("a figure is always an amount")
    @add(:laytime, laytime_value(time, side, lengths), span, owner)
  }
}

// The length of its day is quoted with a cargo rate. Laytime is read from its clause, so the terms
// there are no other matter's.
fn Scanner.state_cargo_rate(edit self, tonnage: Tonnage, phrases: [Phrase], size: Int) {
  var span = span_of(phrases[0], phrases[size - 1])
  var obstacle: Fault? = if tonnage.has_gear { :wrong_unit } else { none }
  for length in lengths_with(lengths_before(@day_lengths, @reach), phrases, size) {
    if length.is_whole_day() {
      @laytime_lengths.add(length.start())
    } else {
      obstacle = :unreadable
    }

    span.finish = max(span.finish, length.finish())
  }

  for (owner, weight) in tonnage.shares {
    @add(:cargo_rate, weight.value(is_rate: true), span, owner, obstacle)
  }

  @state_laytime_flags(phrases[..size])
}

// An amount is for the end of its figure's clause, or else of its heading's.
fn owner_of(phrases: [Phrase]) -> End? {
  figure = try phrases.first_where(phrase => phrase.role is :figure)
  figure.marks.owner
    else (try phrases.first_where(phrase => heading_of(phrase) is not none)).marks.owner
}

fn Scanner.state_laytime_flags(edit self, phrases: [Phrase]) {
  claim if phrases.all(phrase => not phrase.stands_apart()) { @has_added_to(old self, phrases) }
  claim @adds_no_end(old self, phrases)

  // Only the first unit counts, since "3 WWD 12 RUNNING HOURS" are still weather working days.
  first_unit = phrases.find_where(phrase => phrase.role is :time(_))
  for at, phrase in phrases {
    @laytime_clauses.add(phrase.clause)
    if phrase.role is not :time(_) or at == first_unit { @state_flags(phrase) }
  }
}

// A rate per running day is just per day. The record has no place for a rate's other kinds of day.
fn Scanner.state_rate_flags(edit self, phrases: [Phrase]) {
  claim every stated in @statements { stated.term != :kind_of_day or (old @statements).has(stated) }
  claim if phrases.all(phrase => not phrase.stands_apart()) { @has_added_to(old self, phrases) }
  claim @adds_no_end(old self, phrases)

  figure = phrases.last_where(phrase => phrase.role is :figure)
  for at, phrase in phrases {
    is_after_per = phrases.get(at - 1)?.role is some(:per | :slash)
    if figure is some(last) and phrase.clause > last.clause and @is_assumed(phrase) {
      // It may be the start of something else, as in "DAILY HIRE" on the next line.
      @list(phrase)
    } else if not phrase.is_about(:kind_of_day) {
      @state_flags(phrase)
    } else if not (is_after_per and phrase.flags == [:running_days]) {
      @list(phrase)
    }
  }
}

// Whether this only says of a rate what would be assumed without it.
fn Scanner.is_assumed(self, phrase: Phrase) -> Bool {
  phrase.role == :currency(@currency) or (phrase.role is :per_day and phrase.flags.is_empty())
}

fn Scanner.state_flags(edit self, phrase: Phrase) {
  claim @unrecognised == old @unrecognised and identical(@set_aside, old @set_aside)
  claim every stated in @statements {
    (old @statements).has(stated)
      or stated.value is :flag(flag)
        and stated.term == flag.term
        and phrase.flags.has(flag)
        and stated.owner == phrase.flags_owner()
  }

  for flag in phrase.flags {
    @add(flag.term, :flag(flag), span_of(phrase, phrase), phrase.flags_owner())
  }
}

fn Scanner.add(
  edit self,
  term: Term,
  value: Value,
  span: Span,
  owner: End?,
  obstacle: Fault? = none,
) {
  quote = quote_of(@recap, span)
  @statements.push(Statement { term, value, quote, start: span.start, owner, obstacle })
}
