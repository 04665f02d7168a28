// Finds the hours that only say how long a day is, as in "PWWD OF 24 HRS".
//
// Plain or running hours are a day's length whatever the day is for. So they're taken out of the
// phrases before anything is read, and laytime_days.stet gives a laytime those of its own days.
//
// Any other hours are a length only once the day is known to be an amount's. So they stay among the
// phrases, and the reader of that amount asks for them:
//
//     LAYTIME 3 DAYS OF 8 WORKING HOURS         links_length         refused, unless it's 24 hours
//     LOAD 500 MT PD OF 8 WORKING HOURS         cargo_day_length_at  likewise
//     LOAD 500 MT PD (8 HRS)                    cargo_day_length_at  likewise
//     DEM USD 500 PER DAY OF 8 WORKING HOURS    period_length_size   listed, and changes nothing

part proofs/day_lengths

import ./arithmetic { Figure }
import ./denials { are_same_or_denied }
import ./figures { parse_figure }
import ./grouping { phrases_of }
import ./numbering { Numbering }
import ./phrases { Phrase, are_in_order, have_no_end, is_time_at, is_unknown_at }
import ./vocabulary { usual_spelling }

// The figure and its unit, after the OF if there is one.
pub data DayLength { phrases: List<Phrase> }

pub fn DayLength.start(self) -> Int { @phrases[0].start }

pub fn DayLength.end(self) -> Int { @phrases[@phrases.size - 1].end }

pub fn DayLength.is_whole_day(self) -> Bool { @phrases.any(is_24) }

// Returns a recap's phrases as they'd be if no length had been written, and the lengths.
pub fn phrases_and_lengths(recap: Str) -> (List<Phrase>, List<DayLength>) {
  claim are_in_order(result.0)
  claim has_no_length(result.0)
  claim have_no_end(result.0)

  var phrases = phrases_of(recap), bullets = List<Bullet>()
  var lengths = take_day_lengths(edit phrases, edit bullets, recap)

  // A figure that loses its sign may start a longer phrase, as "1/2 DESP" does.
  if not bullets.is_empty() {
    blanked = without_bullets(recap, bullets)
    phrases = phrases_of(blanked)
    lengths = take_day_lengths(edit phrases, edit bullets, blanked)
  }

  (phrases, lengths)
}

// Whether no word for a day is followed by OF and a number of plain or running hours, even with
// day-counting terms, UU or EIU before the OF.
pub spec fn has_no_length(phrases: [Phrase]) -> Bool {
  every at in 2..phrases.size {
    not (awaits_unit(phrases[..at]) and is_plain_hours(phrases[at]))
  }
}

spec fn ends_with_day(phrases: [Phrase]) -> Bool {
  last = phrases.last() else return false
  last.role is :time(:days) | :per_day
    or (last.role is :flags_only and last.flags.has(:weather_working_days))
    or (last.flags.any(flag => flag.term is :day_counting | :excepted_time)
      and ends_with_day(phrases[..phrases.size - 1]))
}

spec fn awaits_figure(phrases: [Phrase]) -> Bool {
  last = phrases.last() else return false
  last.spelling == "OF"
    and last.role is :filler
    and last.flags.is_empty()
    and ends_with_day(phrases[..phrases.size - 1])
}

spec fn awaits_unit(phrases: [Phrase]) -> Bool {
  last = phrases.last() else return false
  last.role is :figure and last.flags.is_empty() and awaits_figure(phrases[..phrases.size - 1])
}

spec fn is_plain_hours(unit: Phrase) -> Bool {
  unit.role is :time(:hours) and unit.flags.all(flag => flag is :running_days)
}

// A dash that looks like a minus sign only because a length comes between it and a dot, as in
// "P.D. OF 24 HOURS -72 HRS".
type Bullet { start: Int, size: Int }

// Every other byte keeps its position.
fn without_bullets(recap: Str, bullets: [Bullet]) -> Text {
  var blanked = ""
  for bullet in bullets {
    blanked.add(recap[blanked.size..bullet.start] + " ".repeat(bullet.size))
  }

  blanked + recap[blanked.size..]
}

// No figure has a sign after a dot. Returns the dash that this one had.
fn take_bullet(edit phrase: Phrase) -> Bullet? {
  if phrase.role is not :figure { return none }
  dash = try ["-", "–"].first_where(sign => phrase.spelling.starts_with(sign))
  phrase.spelling = phrase.spelling.trim_prefix(dash)
  Bullet { start: phrase.start, size: dash.size }
}

// Takes each length out of the phrases. The line breaks inside a length, and before its OF, go with
// it.
fn take_day_lengths(
  edit phrases: List<Phrase>,
  edit bullets: List<Bullet>,
  recap: Str,
) -> List<DayLength> {
  claim if are_in_order(old phrases) { are_in_order(phrases) }
  claim if have_no_end(old phrases) { have_no_end(phrases) }
  claim has_no_length(phrases)
  claim phrases.size + result.sum(length => length.phrases.size) == (old phrases).size

  var lengths = List<DayLength>(), kept = 0, at = 0, numbering = Numbering()
  var previous_end = 0, previous_line = 1
  var follows_day = false, follows_of = false, follows_dot = false, follows_full_stop = false
  spec var left: [Phrase] = []
  while at < phrases.size {
    decreases phrases.size - at
    invariant 0 <= kept <= at <= phrases.size and phrases.size == (old phrases).size
    invariant if have_no_end(old phrases) { have_no_end(phrases) }
    invariant kept + lengths.sum(length => length.phrases.size) == at
    invariant every rest in at..phrases.size {
      phrases[rest].start == (old phrases)[rest].start
        and phrases[rest].end == (old phrases)[rest].end
    }

    invariant if are_in_order(old phrases) {
      are_in_order(phrases[..kept])
        and (at == phrases.size
          or every done in 0..kept { phrases[done].start <= phrases[at].start })
    }

    invariant left == phrases[..kept] and has_no_length(left)
    invariant if follows_day {
      kept > 0 and not awaits_figure(left) and not awaits_unit(left)
    } else {
      not ends_with_day(left)
    }

    invariant if awaits_figure(left) and at + 1 < phrases.size {
      not (phrases[at].role is :figure and is_plain_hours(phrases[at + 1]))
    }

    invariant if awaits_unit(left) and at < phrases.size { not is_plain_hours(phrases[at]) }

    if follows_full_stop { phrases[at].starts_clause = true }
    if follows_dot and take_bullet(edit phrases[at]) is some(bullet) { bullets.push(bullet) }

    // A clause's number stays among the phrases, so an OF that comes before one does too.
    found = if follows_day {
      length_size(phrases[kept - 1], phrases[at..])
    } else if follows_of and phrases[kept - 1].role is :clause_number {
      hours_size(phrases[at..])
    } else {
      none
    }

    if found is some(size) {
      last = phrases[at + size - 1]
      numbering.join(phrases[at], last, lines_before: phrases[at].line - previous_line)
      follows_dot = follows_dot or recap[previous_end..phrases[at].start].has('.')
      follows_full_stop = follows_full_stop or phrases[at].follows_full_stop
      follows_of = false
      previous_end = last.end
      previous_line = last.line
      lengths.push(DayLength { phrases: copy phrases[at..at + size] })
      at += size
    } else {
      phrases[at].clause = numbering.renumber(phrases[at].clause)
      is_number = phrases[at].role is :clause_number
      follows_of = (follows_day and links_length(phrases[at])) or (follows_of and is_number)
      follows_day =
        is_day(phrases[at]) or (follows_day and (is_number or phrases[at].says_which_days_count()))
      follows_dot = false
      follows_full_stop = false
      previous_end = phrases[at].end
      previous_line = phrases[at].line
      proof keeping_one_more(left, phrases[at])
      spec left = left + [phrases[at]]
      phrases.swap(kept, at)
      kept += 1
      at += 1
    }
  }

  phrases.truncate(kept)
  lengths
}

// If these phrases start with a day's length, returns how many of them it takes. `previous` is a
// word for a day, or a term or a clause's number after one.
fn length_size(previous: Phrase, phrases: [Phrase]) -> Int? {
  claim if result is some(size) { 2 <= size <= phrases.size }
  claim if phrases is [link, figure, unit, ..]
      and link.spelling == "OF"
      and figure.role is :figure
      and is_plain_hours(unit) {
    result == 3
  }

  first = phrases[0]
  if links_length(first) { return 1 + try hours_size(phrases[1..]) }

  if first.starts_clause or not previous.flags.has(:weather_working_days) { return none }
  size = try hours_size(phrases)
  if is_24(first) { size } else { none }
}

// If these phrases start with a number of plain or running hours, returns how many it takes.
fn hours_size(phrases: [Phrase]) -> Int? {
  if phrases.get(0)?.role is not some(:figure) { return none }

  // "RUNNING HOURS" is two phrases if a line breaks it.
  word = try phrases.get(1)
  at = if word.role is :unknown(_) and usual_spelling(word.spelling) == "RUNNING" { 2 } else { 1 }
  unit = try phrases.get(at)
  is_hours = unit.role is :time(:hours) and unit.flags.all(flag => flag is :running_days)
  if is_hours { at + 1 } else { none }
}

// Whether this word leads from a unit of time to its length.
pub fn links_length(word: Phrase) -> Bool { word.spelling == "OF" }

// If a length follows a cargo rate's day at this position, returns the position of its figure.
pub fn cargo_day_length_at(phrases: [Phrase], at: Int) -> Int? {
  first = try phrases.get(at)
  figure_at = if links_length(first) { at + 1 } else { at }
  if not is_time_at(phrases, figure_at) or phrases[figure_at + 1].role is not :time(:hours) {
    return none
  }

  if links_length(first) { return figure_at }

  // These aren't the hours of "(150 HRS)" or "(12 HRS TT)".
  hours = parse_figure(first.spelling) catch _ { return none }
  is_bracketed = first.brackets > phrases[at - 1].brackets and not first.starts_clause
  if is_bracketed and hours.whole <= 24 and not is_unknown_at(phrases, at + 2) { at } else { none }
}

// If the length of a demurrage or despatch rate's period starts at this position, returns its size.
// It may stand for the period, as in "PER 24 RUNNING HOURS".
pub fn period_length_size(phrases: [Phrase], at: Int) -> Int? {
  previous = phrases[at - 1]
  if previous.role is :per and is_time_at(phrases, at) { return 2 }

  follows_period = previous.role is :time(_) | :per_day or previous.is_pwwd()
  if follows_period and links_length(phrases[at]) and is_time_at(phrases, at + 1) {
    3
  } else {
    none
  }
}

pub fn is_24(phrase: Phrase) -> Bool {
  figure = parse_figure(phrase.spelling) catch _ { return false }
  figure == Figure { whole: 24, billionths: 0 }
}

pub fn is_day(phrase: Phrase) -> Bool { phrase.role is :time(:days) | :per_day or phrase.is_pwwd() }
