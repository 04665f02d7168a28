// Reads a rate, such as "USD 12,500 PDPR".

import ./amounts { Amount, faulty }
import ./arithmetic { Count, Fault }
import ./figures { is_short_figure, is_worth, may_be_thousands, parse_scaled }
import ./measures { may_be_sum_at }
import ./per_units { is_per_something }
import ./phrases { Phrase, is_unknown_at, skip_fillers }
import ./terms { Currency }

// A period is unclear if its word may just as well belong to the next clause.
pub type RatePeriod = day | hour | other | unclear

// A rate as it's written, before it's worked out.
pub data Rate {
  figure: Str,
  is_thousands: Bool,
  currencies: List<Currency?>,
  period: RatePeriod?,
  // Whether the next word may be its unit or a part of its figure, or makes it a share of
  // something.
  is_doubtful: Bool,
  size: Int,
}

// Reads the rate that these phrases start with. Returns none if they start with no figure, and a
// faulty value if the figure isn't a rate in this currency.
pub fn rate_amount(phrases: [Phrase], currency: Currency) -> Amount? {
  claim if result is some(amount) { is_rate_in(phrases, amount) }
  claim if result is some(amount) and amount.value is :cents_per_day(cents) {
    amount.size <= phrases.size
      and figure_in(phrases, amount.size) is some(at)
      and is_in_currency(phrases, at, amount.size, currency)
      and is_worth(
        phrases[at].spelling,
        cents_in_figure(
          has_thousand(phrases, at, amount.size),
          is_hourly(phrases, at, amount.size),
        ),
        cents,
      )
  }

  (try written_rate(phrases)).amount(phrases, currency)
}

pub spec fn is_rate_in(phrases: [Phrase], amount: Amount) -> Bool {
  amount.fits(phrases) and amount.value is :cents_per_day(_) | :faulty(_, _)
}

// These say what the first `size` phrases mean as a rate, whose figure is at `figure_at`.

spec fn figure_in(phrases: [Phrase], size: Int) -> Int? {
  if 0 <= size <= phrases.size {
    phrases[..size].find_last_where(phrase => phrase.role is :figure)
  } else {
    none
  }
}

spec fn is_in_currency(phrases: [Phrase], figure_at: Int, size: Int, currency: Currency) -> Bool {
  every at in figure_at - 1..size {
    if phrases.get(at) is some(phrase)
        and phrase.role is :currency(stated)
        and phrase.flags.is_empty() {
      stated == currency
    }
  }
}

spec fn has_thousand(phrases: [Phrase], figure_at: Int, size: Int) -> Bool {
  any at in figure_at..size { phrases.get(at)?.role is some(:thousand) }
}

// A period comes either first, or after the figure.
spec fn is_hourly(phrases: [Phrase], figure_at: Int, size: Int) -> Bool {
  phrases.get(0)?.role is some(:per_hour)
    or (phrases.get(0)?.role is some(:per | :slash) and phrases.get(1)?.role is some(:time(:hours)))
    or any at in figure_at..size { phrases.get(at)?.role is some(:per_hour | :time(:hours)) }
}

// How many cents a day a figure of 1 stands for.
spec fn cents_in_figure(is_thousands: Bool, is_per_hour: Bool) -> Int {
  match (is_thousands, is_per_hour) {
    (false, false) => 100
    (false, true) => 2400
    (true, false) => 100_000
    (true, true) => 2_400_000
  }
}

// Reads a rate and, if a slash leads to one, a second rate. A currency or a period that's written
// once is for both. Each amount's size covers the pair.
pub fn rate_pair(
  phrases: [Phrase],
  currency: Currency,
  follows_headings: Bool,
) -> (Amount, Amount?)? {
  claim if result is some((one, other)) {
    is_rate_in(phrases, one) and if other is some(amount) { is_rate_in(phrases, amount) }
  }

  first = try written_rate(phrases)
  if first.figure.cut('/') is (before, some(after)) {
    is_thousands = first.is_thousands and shares_thousand(before, after)
    return (
      Rate { ..first, figure: before, is_thousands }.amount(phrases, currency),
      Rate { ..first, figure: after }.amount(phrases, currency),
    )
  }

  if rate_after_slash(phrases[first.size..], follows_headings) is some(second) {
    size = first.size + 1 + second.size
    is_between_figures =
      phrases[first.size - 1].role is :figure and phrases[first.size + 1].role is :figure
    is_thousands = first.is_thousands
      or (second.is_thousands
        and is_between_figures
        and shares_thousand(first.figure, second.figure))
    return (
      Rate { ..first.sharing(second, size), is_thousands }.amount(phrases, currency),
      second.sharing(first, size).amount(phrases, currency),
    )
  }

  (first.amount(phrases, currency), none)
}

// Returns a pair's second rate, if these phrases start with its slash. A figure with another unit
// may start the next clause, as "8,000 MT" does.
fn rate_after_slash(phrases: [Phrase], follows_headings: Bool) -> Rate? {
  if phrases.get(0)?.role is not some(:slash) { return none }
  rate = try written_rate(phrases[1..])
  is_plain = rate.period != :other and not rate.is_doubtful
  if is_plain or (follows_headings and is_per_something(phrases[1..])) { rate } else { none }
}

// Returns how many phrases `rate_amount` would take.
pub fn rate_size(phrases: [Phrase]) -> Int? { written_rate(phrases)?.size }

// Returns how many phrases `rate_pair` would take, if it would find two rates.
pub fn pair_size(phrases: [Phrase], follows_headings: Bool) -> Int? {
  first = try written_rate(phrases)
  if first.figure.has('/') { return first.size }
  first.size + 1 + (try rate_after_slash(phrases[first.size..], follows_headings)).size
}

// The K of "12/6K" is for both figures. But "12,000/6K" and "900/0.45K" have their first in full.
pub fn shares_thousand(first: Str, second: Str) -> Bool {
  is_below_one = second.cut('.').0 is "" | "0"
  first.cut('.').0.size <= if is_below_one { 2 } else { 3 }
}

pub fn written_rate(phrases: [Phrase]) -> Rate? {
  claim if result is some(rate) {
    every at in 0..min(rate.size, phrases.size) { not phrases[at].stands_apart() }
  }

  claim if result is some(rate) {
    1 <= rate.size <= phrases.size
      and figure_in(phrases, rate.size) is some(at)
      and rate.figure == phrases[at].spelling
      and rate.is_thousands == has_thousand(phrases, at, rate.size)
      and (rate.period is some(:other | :unclear)
        or (rate.period == :hour) == is_hourly(phrases, at, rate.size))
      and every currency: Currency {
        if rate.currencies.all(stated => stated == currency) {
          is_in_currency(phrases, at, rate.size, currency)
        }
      }
  }

  (period_before, start) = leading_period(phrases)
  var currencies = List<Currency?>(), at = start
  if phrases.get(at)?.role is some(:currency(currency)) {
    currencies.push(currency)
    at += 1
  }

  figure = try phrases.get(at)
  if figure.role is not :figure { return none }
  spec figure_at = at
  at += 1

  is_thousands = phrases.get(at) is some(next) and next.role is :thousand and not next.starts_clause
  if is_thousands { at += 1 }

  // A currency may come after the figure, though it may also be the start of the next amount.
  if phrases.get(at) is some(next) and next.role is :currency(currency) {
    is_needed = currencies.is_empty() and not next.starts_clause
    starts_next = phrases.get(at + 1)?.role is some(:figure) and may_be_sum_at(phrases, at + 1)
    if is_needed or not starts_next {
      currencies.push(currency)
      at += 1
    }
  }

  (period_after, period_size) = trailing_period(phrases, at)
  period: RatePeriod? = match (period_before, period_after) {
    (some(before), some(after)) if before != after => :other
    else => period_before else period_after
  }

  is_share = currencies.is_empty()
    and phrases.get(at) is some(next)
    and next.spelling == "OF"
    and not next.starts_clause
  is_doubtful = is_share
    or (is_unknown_at(phrases, at)
      and (currencies.is_empty() or phrases[at].start == figure.finish))
  size = at + period_size
  prove figure_in(phrases, size) == some(figure_at)
  prove period is some(:other | :unclear)
    or (period == :hour) == is_hourly(phrases, figure_at, size)
  Rate { figure: figure.spelling, is_thousands, currencies, period, is_doubtful, size }
}

// Returns a period that's written before its rate, as in "PER DAY PRO RATA USD 500", and the
// position of the rate.
fn leading_period(phrases: [Phrase]) -> (RatePeriod?, Int) {
  claim 0 <= result.1 <= phrases.size and every at in 0..result.1 { not phrases[at].stands_apart() }
  claim if phrases.get(result.1 - 1) is some(last) {
    last.role is not :currency(_) or not last.flags.is_empty()
  }

  claim if result.0 is none {
    result.1 == 0
  } else {
    result.0 == period_of(phrases).0 and result.0 != :other
  }

  (period, size) = period_of(phrases)
  if period is none or period == :other or phrases[0].needs_rate_before() { return (none, 0) }

  is_pro_rata = phrases.get(size) is some(next) and next.flags == [:pro_rata]
  at = skip_fillers(phrases, if is_pro_rata { size + 1 } else { size })
  if phrases.get(at) is some(next) and not next.starts_clause { (period, at) } else { (none, 0) }
}

// Returns the period that follows a figure at this position, and how many phrases it takes. Unlike
// "PER HOUR", a word such as "HOURLY" can start a clause of its own.
fn trailing_period(phrases: [Phrase], at: Int) -> (RatePeriod?, Int) {
  word = phrases.get(at) else return (none, 0)
  if word.role is not :per_hour or not word.flags.is_empty() or not word.starts_clause {
    return period_of(phrases[at..])
  }

  starts_line = word.line != phrases[at - 1].line
  after = phrases[at + 1..]
  if starts_line and has_own_price(after) { return (none, 0) }

  // The hour may be a cargo rate's, as in "HOURLY LOAD RATE".
  next_at = skip_fillers(after, 0)
  if after[..next_at].any(link => link.marks.name is not none and not link.starts_clause) {
    return (:unclear, 0)
  }

  next = after.get(next_at) else return (:hour, 1)
  has_subject = next.role is :unknown(_) | :tonnage
    or may_be_sum_at(after, next_at)
    or (starts_line and next.is_rate_heading())
  if has_subject and not next.starts_clause { (:unclear, 0) } else { (:hour, 1) }
}

// Whether the clause goes on with a price for some other matter, as in "RATE FOR CRANES USD 50".
fn has_own_price(phrases: [Phrase]) -> Bool {
  last =
    phrases.first_where(phrase => phrase.starts_clause or phrase.role is not :filler | :unknown(_))
  last is some(phrase) and phrase.role is :currency(_) and not phrase.starts_clause
}

// Returns the period that these phrases start with, and how many of them it takes.
fn period_of(phrases: [Phrase]) -> (RatePeriod?, Int) {
  first = phrases.get(0) else return (none, 0)
  match (first.role, phrases.get(1)?.role) {
    (:per_day, _) => (:day, 1)
    (:per_hour, _) => (:hour, 1)
    (:per | :slash, some(:time(:days))) => (:day, 2)
    (:per | :slash, some(:time(:hours))) => (:hour, 2)
    (:per | :slash, some(:time(:minutes) | :other_unit)) => (:other, 2)
    (:per, _) => (:other, 1)
    (:time(_) | :other_unit, _) if not first.starts_clause => (:other, 1)
    else => (none, 0)
  }
}

fn Rate.sharing(self, other: Rate, size: Int) -> Rate {
  Rate {
    ..self,
    currencies: @currencies + other.currencies,
    period: @period else other.period,
    size,
  }
}

fn Rate.amount(self, phrases: [Phrase], currency: Currency) -> Amount {
  is_bare = @currencies.is_empty() and @period is none
  cents = @cents_per_day(currency) catch fault {
    // A doubtful word tells this value from others, but is left to be reported as unrecognised.
    words = phrases[..if @is_doubtful { @size + 1 } else { @size }]
    return Amount { ..faulty(fault, words), size: @size, is_bare }
  }

  Amount { value: :cents_per_day(cents), size: @size, is_bare }
}

// A rate with no period is by the day, as is the custom.
fn Rate.cents_per_day(self, currency: Currency) -> Count {
  spec has_currency = @currencies.all(stated => stated == currency)
  spec factor = cents_in_figure(@is_thousands, @period == :hour)

  claim if succeeds {
    has_currency and @period is not some(:other | :unclear) and is_worth(@figure, factor, result)
  }

  claim every cents: Count {
    if has_currency
        and @period is not some(:other | :unclear)
        and not @is_doubtful
        and (@is_thousands or not may_be_thousands(@figure))
        and is_short_figure(@figure)
        and is_worth(@figure, factor, cents) {
      succeeds
    }
  }

  if @period == :other or @currencies.any(stated => stated != currency) { fail Fault.wrong_unit }
  if @period == :unclear { fail Fault.unreadable }
  if @is_doubtful or (may_be_thousands(@figure) and not @is_thousands) { fail Fault.unreadable }

  cents_in_unit = if @is_thousands { 100_000 } else { 100 }
  periods_in_day = if @period == :hour { 24 } else { 1 }
  parse_scaled(@figure, cents_in_unit * periods_in_day)
}
