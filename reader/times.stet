// Reads a length of time, such as "72 HRS" or "3 DAYS AND 12 HRS".

import ./amounts { Amount, faulty }
import ./arithmetic { Count, Fault, TimeUnit, scale }
import ./figures { parse_figure }
import ./phrases { Phrase, is_unknown_at, skip_fillers }

// A figure and a unit of time, such as "3 DAYS".
type Time { figure: Str, unit: TimeUnit }

// Reads the length of time that these phrases start with. Returns none if they start with no
// figure, and a faulty value if the figure isn't a length of time.
pub fn time_amount(phrases: [Phrase]) -> Amount? {
  if phrases.get(0)?.role is some(:currency(_)) and phrases.get(1)?.role is some(:figure) {
    return faulty(:wrong_unit, phrases[..2])
  }

  if phrases.get(0)?.role is not some(:figure) { return none }
  first = time_at(phrases, 0) else {
    if phrases.get(1)?.role is some(:other_unit) { return faulty(:wrong_unit, phrases[..2]) }
    return Amount { ..faulty(:wrong_unit, phrases[..1]), is_bare: true }
  }

  // Smaller units may follow, as in "3 DAYS AND 12 HRS".
  var total = minutes_in(first) catch fault { return faulty(fault, phrases[..2]) }
  var size = 2, unit = first.unit
  loop {
    at = skip_fillers(phrases, size)
    part = time_at(phrases, at) else break
    if phrases[at].starts_clause or part.unit.in_minutes >= unit.in_minutes { break }

    total = add_part(
      total,
      unit,
      part,
      phrases[size].spelling,
      is_unknown_at(phrases, at + 2),
    ) catch fault {
      return faulty(fault, phrases[..at + 2])
    }

    size = at + 2
    unit = part.unit
  }

  Amount { value: :minutes(total), size }
}

// Adds a part in a smaller unit than the one before it. `link` is the word after that unit.
fn add_part(total: Count, unit: TimeUnit, part: Time, link: Str, is_doubtful: Bool) -> Count {
  minutes = minutes_in(part)

  // "3 DAYS OF 24 HOURS" only says what a day is. Days of any other length are refused.
  if link == "OF" {
    return if minutes == unit.in_minutes { total } else { fail Fault.unreadable }
  }

  // In "3 DAYS 6 HRS NOR", the hours may or may not belong with the days.
  if minutes >= unit.in_minutes or is_doubtful { fail Fault.unreadable }
  total.checked_add(minutes) else fail Fault.too_large
}

fn time_at(phrases: [Phrase], at: Int) -> Time? {
  figure = try phrases.get(at)
  :time(unit) = (try phrases.get(at + 1)).role else return none
  if figure.role is :figure { Time { figure: figure.spelling, unit } } else { none }
}

fn minutes_in(time: Time) -> Count { scale(parse_figure(time.figure), time.unit.in_minutes) }
