// The exact arithmetic of days, hours and rates. Only half_rate and minutes_to_work round.

// A number of minutes, cents or kilograms, or of the units that a field declares.
pub type Count = Int where it >= 0

// How many of a small unit make up a larger one, such as the minutes in a day. The most is the
// kilograms a day in "1K MT PER HOUR".
pub type Factor = Int where 1 <= it <= 24_000_000

pub const billion = 1_000_000_000

// A decimal number from a recap. Nine places are enough, since a figure that needs more can't be a
// whole number of minutes or cents.
pub data Figure { whole: Count, billionths: Int } where 0 <= billionths < billion

// Why a recap's amount has no value.
pub type Fault = unreadable | wrong_unit | not_whole | too_large | no_cargo | zero_rate

pub table TimeUnit | in_minutes: Int {
  minutes          | 1
  hours            | 60
  days             | 1440
}

pub table RateUnit | in_cents: Int {
  cents_per_day    | 1
  dollars_per_day  | 100
}

pub table WeightUnit | in_kilograms: Int {
  kilograms          | 1
  tonnes             | 1000
}

pub table CargoRateUnit | in_kilograms: Int {
  tonnes_per_day        | 1000
}

// Multiplies a figure by a factor, as from days to minutes or from dollars to cents.
pub fn scale(figure: Figure, factor: Factor) -> Count fails Fault {
  spec exact = (figure.whole * billion + figure.billionths) * factor

  claim if succeeds { result * billion == exact }
  claim succeeds == (exact % billion == 0 and exact / billion <= Int.max_value())

  fraction = figure.billionths * factor
  if fraction % billion != 0 { fail :not_whole }
  whole = figure.whole.checked_mul(factor) else fail :too_large
  whole.checked_add(fraction / billion) else fail :too_large
}

// Counts minutes, cents or kilograms in a larger unit. Returns none if there would be some left
// over.
pub fn in_unit(count: Count, unit: Factor) -> Count? {
  claim if result is some(units) { units * unit == count }
  claim (result is none) == (count % unit != 0)

  if count % unit == 0 { count / unit } else { none }
}

// Half of a rate in cents, rounded down to the cent.
pub fn half_rate(cents: Count) -> Count {
  // The owner never pays more than half, and the charterer never loses a whole cent.
  claim 2 * result <= cents < 2 * (result + 1)

  cents / 2
}

// The time that a cargo takes at a rate per day in the same unit, to the nearest minute.
pub fn minutes_to_work(cargo: Count, rate: Count) -> Count fails Fault {
  // It's at most half a minute over, and less than half a minute short, so halves go up.
  claim if succeeds { -rate < 2 * (result * rate - cargo * 24 * 60) <= rate }
  claim (fails :zero_rate) == (rate == 0)
  claim if rate > 0 and cargo * 24 * 60 <= Int.max_value() { succeeds }

  if rate == 0 { fail :zero_rate }
  cargo.mul_div(TimeUnit.days.in_minutes, rate, :half_up) else fail :too_large
}

// Any number of days is read back as 24 times as many hours, and 1,440 times as many minutes.
pub proof fn a_day_has_24_hours(days: u32) {
  spec minutes = scale(Figure { whole: days, billionths: 0 }, TimeUnit.days.in_minutes)

  claim in_unit(minutes, TimeUnit.days.in_minutes) == Int(days)
  claim in_unit(minutes, TimeUnit.hours.in_minutes) == 24 * days
  claim in_unit(minutes, TimeUnit.minutes.in_minutes) == 1440 * days
}
