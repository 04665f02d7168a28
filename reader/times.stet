// Reads a length of time, such as "72 HRS" or "3 DAYS AND 12 HRS".

import ./amounts { Amount, faulty }
import ./arithmetic { Count, Fault, TimeUnit }
import ./day_lengths { links_length }
import ./figures { is_short_figure, is_worth, parse_scaled, whole_worth }
import ./phrases { Phrase, skip_fillers }

// A figure and a unit of time, such as "3 DAYS".
type Time { figure: Str, unit: TimeUnit }

// Reads the length of time that these phrases start with. Returns none if they start with no
// figure, and a faulty value if the figure isn't a length of time.
pub fn time_amount(phrases: [Phrase]) -> Amount? {
  claim if result is some(amount) {
    amount.fits(phrases) and amount.value is :minutes(_) | :faulty(_, _)
  }

  claim if result is some(amount) and amount.value is :minutes(minutes) {
    amount.size <= phrases.size
      and (every at in 0..amount.size { is_whole_part(phrases, at) })
      and minutes == range_list(0, amount.size).sum(at => minutes_added(phrases, at))
  }

  // Nothing is added to the first time once a bracket has opened after it.
  claim if result is some(amount) and amount.value is :minutes(_) {
    every at in 2..amount.size {
      minutes_added(phrases, at) == 0 or phrases[at].brackets == phrases[1].brackets
    }
  }

  // A time that stands alone is never refused if it's a whole number of minutes.
  claim every minutes: Count {
    if phrases is [figure, word]
        and figure.role is :figure
        and word.role is :time(unit)
        and is_short_figure(figure.spelling)
        and is_worth(figure.spelling, unit.in_minutes, minutes) {
      result?.value == :minutes(minutes)
    }
  }

  if phrases.get(0)?.role is some(:currency(_)) and phrases.get(1)?.role is some(:figure) {
    return faulty(:wrong_unit, phrases[..2])
  }

  if phrases.get(0)?.role is not some(:figure) { return none }
  first = time_at(phrases, 0) else {
    if phrases.get(1)?.role is some(:other_unit) { return faulty(:wrong_unit, phrases[..2]) }
    return Amount { ..faulty(:wrong_unit, phrases[..1]), is_bare: true }
  }

  // Smaller units may follow, as in "3 DAYS AND 12 HRS".
  var total = minutes_in(first) catch fault { return faulty(fault, phrases[..2]) }
  var size = 2, unit = first.unit, is_bracketed = false
  loop {
    invariant every done in 0..size { not phrases[done].stands_apart() }
    invariant 2 <= size <= phrases.size and phrases[size - 1].role is :time(_)
    invariant every done in 0..size { is_whole_part(phrases, done) }
    invariant total == range_list(0, size).sum(done => minutes_added(phrases, done))
    invariant is_bracketed or every done in 2..size {
      minutes_added(phrases, done) == 0 or phrases[done].brackets == phrases[1].brackets
    }

    at = skip_fillers(phrases, size)
    part = time_at(phrases, at) else break
    if phrases[at].starts_clause or part.unit.in_minutes >= unit.in_minutes { break }

    total = add_part(total, unit, part, phrases[size..at], phrases[at + 2..]) catch fault {
      return faulty(fault, phrases[..at + 2])
    }

    is_added = not links_length(phrases[size])
    if is_added and phrases[at].brackets != phrases[1].brackets { is_bracketed = true }

    proof fillers_add_nothing(phrases, size, at)
    prove phrases[..at].find_last_where(phrase => phrase.role is not :filler) == some(size - 1)
    size = at + 2
    unit = part.unit
  }

  // The hours in "5 WWD (8 HRS)" may only describe the days. All the parts are refused together, so
  // that a heading or a term after them is still found.
  if is_bracketed { return faulty(:unreadable, phrases[..size]) }
  Amount { value: :minutes(total), size }
}

// Whether a figure and a unit at this position, if there are any, make a whole number of minutes.
spec fn is_whole_part(phrases: [Phrase], at: Int) -> Bool {
  unit = unit_of_figure(phrases, at) else return true
  is_worth(
    phrases[at].spelling,
    unit.in_minutes,
    whole_worth(phrases[at].spelling, unit.in_minutes),
  )
}

// The minutes that a figure and a unit at this position add. After "DAYS OF", they add none.
spec fn minutes_added(phrases: [Phrase], at: Int) -> Int {
  unit = unit_of_figure(phrases, at) else return 0
  is_length = phrases[..at].find_last_where(phrase => phrase.role is not :filler) is some(before)
    and phrases[before + 1].spelling == "OF"
  if is_length { 0 } else { whole_worth(phrases[at].spelling, unit.in_minutes) }
}

spec fn unit_of_figure(phrases: [Phrase], at: Int) -> TimeUnit? {
  claim if result is not none { 0 <= at < phrases.size }

  if phrases.get(at)?.role is some(:figure) and phrases.get(at + 1)?.role is some(:time(unit)) {
    unit
  } else {
    none
  }
}

proof fn fillers_add_nothing(phrases: [Phrase], from: Int, to: Int) {
  require 0 <= from <= to <= phrases.size, every at in from..to { phrases[at].role is :filler }
  decreases to - from
  claim range_list(0, to).sum(at => minutes_added(phrases, at))
    == range_list(0, from).sum(at => minutes_added(phrases, at))

  if from < to { fillers_add_nothing(phrases, from, to - 1) }
}

// Adds a part in a smaller unit than the one before it. `links` are the words between the two.
fn add_part(total: Count, unit: TimeUnit, part: Time, links: [Phrase], after: [Phrase]) -> Count {
  minutes = minutes_in(part)

  // "3 DAYS OF 24 WORKING HOURS" only says what a day is. Days of any other length are refused.
  if links.first() is some(link) and links_length(link) {
    return if minutes == unit.in_minutes { total } else { fail Fault.unreadable }
  }

  // The hours may only describe the days, as in "5 DAYS AT 8 HRS" and "0.5 DAYS (12 HRS)".
  is_added = if links.is_empty() {
    total % unit.in_minutes == 0
  } else {
    links.all(word => word.spelling is "AND" | "&")
  }

  if not is_added or minutes >= unit.in_minutes or is_qualified(after) { fail Fault.unreadable }
  total.checked_add(minutes) else fail Fault.too_large
}

// Whether these phrases may say what the time before them is for, as in "3 DAYS 6 HRS NOR" and
// "5 DAYS 8 HRS PER DAY".
fn is_qualified(after: [Phrase]) -> Bool {
  next = after.first() else return false
  is_period = next.role is :per | :per_day
    or next.is_pwwd()
    or (next.role is :slash and after.get(1)?.role is some(:time(_)))
  not next.starts_clause and (is_period or next.role is :unknown(_) or next.needs_rate_before())
}

fn time_at(phrases: [Phrase], at: Int) -> Time? {
  figure = try phrases.get(at)
  :time(unit) = (try phrases.get(at + 1)).role else return none
  if figure.role is :figure { Time { figure: figure.spelling, unit } } else { none }
}

fn minutes_in(time: Time) -> Count { parse_scaled(time.figure, time.unit.in_minutes) }
