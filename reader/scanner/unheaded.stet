// The readers of words that need no heading.

part of scanner

// Reads "CARGO 50,000 MT" or "LOAD 8,000 MT PWWD", whose words have been found already.
fn Scanner.read_tonnage(edit self, phrases: [Phrase]) -> Int? {
  claim @has_tried(old self, phrases, result)
  claim @adds_no_end(old self, phrases)

  if phrases[0].role is not :tonnage { return none }

  // If its first word was negated, the rest are listed, apart from a name.
  tonnage = @tonnages.get(phrases[0].start)
    else return if phrases[0].marks.name is none { none } else { 1 }
  size = 1
    + (phrases[1..].find_where(next => next.role is not :tonnage or @tonnages.has(next.start))
      else phrases.size - 1)
  if tonnage.is_rate {
    @state_cargo_rate(tonnage, phrases, size)
  } else {
    for (owner, weight) in tonnage.shares {
      @add(:cargo, weight.value(is_rate: false), span_of(phrases[0], phrases[size - 1]), owner)
    }
  }

  size
}

// Lists the "24 RUNNING HOURS" of "DEM USD 500 PER 24 RUNNING HOURS". It was found and set aside
// with the rate, so that it isn't read as laytime.
fn Scanner.list_period_length(edit self, phrases: [Phrase]) -> Int? {
  claim @has_tried(old self, phrases, result)
  claim @adds_no_end(old self, phrases)

  first = phrases[0]
  if @follows_unknown or first.role is not :figure or not @set_aside.has(first.start) {
    return none
  }

  for phrase in phrases[..2] { @list(phrase) }
  2
}

// Reads a length of time that can only be laytime, as in "72 HRS SHINC" or "3 WWD".
fn Scanner.read_unheaded_laytime(edit self, phrases: [Phrase]) -> Int? {
  claim @has_tried(old self, phrases, result)
  claim @adds_no_end(old self, phrases)

  if @follows_unknown or phrases.get(1)?.role is not some(:time(_)) { return none }

  amount = try time_amount(phrases)
  at = skip_fillers(phrases, amount.size)
  has_laytime_flag = phrases.get(at) is some(next)
    and not next.starts_clause
    and next.flags.any(flag => flag.term is :day_counting | :kind_of_day | :reversibility)

  // Only laytime is counted in these, unless the clause says otherwise, as in "24 RH NOTICE".
  is_qualified = is_unknown_at(phrases, at)
    or (phrases.get(at) is some(word) and word.needs_rate_before() and not word.starts_clause)
  has_laytime_unit =
    not is_qualified and phrases[1].flags.any(flag => flag is :running_days | :weather_working_days)
  if not has_laytime_flag and not has_laytime_unit { return none }
  @state(:laytime, amount, phrases, amount.size)
}

fn Scanner.read_flags(edit self, phrases: [Phrase]) -> Int? {
  claim @has_tried(old self, phrases, result)
  claim @adds_no_end(old self, phrases)

  first = phrases[0]
  stands_alone = match first.flags.first() {
    // These say nothing of laytime in "PAYABLE IN 3 WORKING DAYS".
    none | some(:running_days) | some(:working_days) => false
    // Freight and hire are pro rata too, and berths are at both ends.
    some(:pro_rata) | some(:both_ends) => not @follows_unknown
    some(_) => true
  }

  if not stands_alone { return none }
  if @set_aside.has(first.start) { @list(first) } else { @state_flags(first) }
  1
}
