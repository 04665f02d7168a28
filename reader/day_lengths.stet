// Finds the hours that only say how long a day is, as in "PWWD OF 24 HRS".

part proofs/day_lengths

import ./amounts { Amount, faulty }
import ./arithmetic { Figure }
import ./denials { are_same_or_denied }
import ./figures { parse_figure }
import ./grouping { phrases_of }
import ./numbering { Numbering }
import ./phrases { Phrase, are_in_order, have_no_end }
import ./terms { Value }
import ./vocabulary { usual_spelling }

// The figure and its unit, after the OF if there is one.
pub data DayLength { phrases: List<Phrase> }

pub fn DayLength.start(self) -> Int { @phrases[0].start }

pub fn DayLength.end(self) -> Int { @phrases[@phrases.size - 1].end }

pub fn DayLength.is_whole_day(self) -> Bool { @phrases.any(is_24) }

// Returns a recap's phrases as they'd be if no length had been written, and the lengths.
pub fn phrases_and_lengths(recap: Str) -> (List<Phrase>, List<DayLength>) {
  claim are_in_order(result.0)
  claim has_no_length(result.0)
  claim have_no_end(result.0)

  var phrases = phrases_of(recap), bullets = List<Bullet>()
  var lengths = take_day_lengths(edit phrases, edit bullets, recap)

  // A figure that loses its sign may start a longer phrase, as "1/2 DESP" does.
  if not bullets.is_empty() {
    blanked = without_bullets(recap, bullets)
    phrases = phrases_of(blanked)
    lengths = take_day_lengths(edit phrases, edit bullets, blanked)
  }

  (phrases, lengths)
}

// Whether no word for a day is followed by OF and a number of plain or running hours, even with
// day-counting terms, UU or EIU before the OF.
pub spec fn has_no_length(phrases: [Phrase]) -> Bool {
  every at in 2..phrases.size {
    not (awaits_unit(phrases[..at]) and is_plain_hours(phrases[at]))
  }
}

spec fn ends_with_day(phrases: [Phrase]) -> Bool {
  last = phrases.last() else return false
  last.role is :time(:days) | :per_day
    or (last.role is :flags_only and last.flags.has(:weather_working_days))
    or (last.flags.any(flag => flag.term is :day_counting | :excepted_time)
      and ends_with_day(phrases[..phrases.size - 1]))
}

spec fn awaits_figure(phrases: [Phrase]) -> Bool {
  last = phrases.last() else return false
  last.spelling == "OF"
    and last.role is :filler
    and last.flags.is_empty()
    and ends_with_day(phrases[..phrases.size - 1])
}

spec fn awaits_unit(phrases: [Phrase]) -> Bool {
  last = phrases.last() else return false
  last.role is :figure and last.flags.is_empty() and awaits_figure(phrases[..phrases.size - 1])
}

spec fn is_plain_hours(unit: Phrase) -> Bool {
  unit.role is :time(:hours) and unit.flags.all(flag => flag is :running_days)
}

// A dash that looks like a minus sign only because a length comes between it and a dot, as in
// "P.D. OF 24 HOURS -72 HRS".
type Bullet { start: Int, size: Int }

// Every other byte keeps its position.
fn without_bullets(recap: Str, bullets: [Bullet]) -> Text {
  var blanked = ""
  for bullet in bullets {
    blanked.add(recap[blanked.size..bullet.start] + " ".repeat(bullet.size))
  }

  blanked + recap[blanked.size..]
}

// No figure has a sign after a dot. Returns the dash that this one had.
fn take_bullet(edit phrase: Phrase) -> Bullet? {
  if phrase.role is not :figure { return none }
  dash = try ["-", "–"].first_where(sign => phrase.spelling.starts_with(sign))
  phrase.spelling = phrase.spelling.trim_prefix(dash)
  Bullet { start: phrase.start, size: dash.size }
}

// Takes each length out of the phrases. The line breaks inside a length, and before its OF, go with
// it.
fn take_day_lengths(
  edit phrases: List<Phrase>,
  edit bullets: List<Bullet>,
  recap: Str,
) -> List<DayLength> {
  claim if are_in_order(old phrases) { are_in_order(phrases) }
  claim if have_no_end(old phrases) { have_no_end(phrases) }
  claim has_no_length(phrases)
  claim phrases.size + result.sum(length => length.phrases.size) == (old phrases).size

  var lengths = List<DayLength>(), kept = 0, at = 0, numbering = Numbering()
  var previous_end = 0, previous_line = 1
  var follows_day = false, follows_of = false, follows_dot = false, follows_full_stop = false
  spec var left: [Phrase] = []
  while at < phrases.size {
    decreases phrases.size - at
    invariant 0 <= kept <= at <= phrases.size and phrases.size == (old phrases).size
    invariant if have_no_end(old phrases) { have_no_end(phrases) }
    invariant kept + lengths.sum(length => length.phrases.size) == at
    invariant every rest in at..phrases.size {
      phrases[rest].start == (old phrases)[rest].start
        and phrases[rest].end == (old phrases)[rest].end
    }

    invariant if are_in_order(old phrases) {
      are_in_order(phrases[..kept])
        and (at == phrases.size
          or every done in 0..kept { phrases[done].start <= phrases[at].start })
    }

    invariant left == phrases[..kept] and has_no_length(left)
    invariant if follows_day {
      kept > 0 and not awaits_figure(left) and not awaits_unit(left)
    } else {
      not ends_with_day(left)
    }

    invariant if awaits_figure(left) and at + 1 < phrases.size {
      not (phrases[at].role is :figure and is_plain_hours(phrases[at + 1]))
    }

    invariant if awaits_unit(left) and at < phrases.size { not is_plain_hours(phrases[at]) }

    if follows_full_stop { phrases[at].starts_clause = true }
    if follows_dot and take_bullet(edit phrases[at]) is some(bullet) { bullets.push(bullet) }

    // A clause's number stays among the phrases, so an OF that comes before one does too.
    found = if follows_day {
      length_size(phrases[kept - 1], phrases[at..])
    } else if follows_of and phrases[kept - 1].role is :clause_number {
      hours_size(phrases[at..])
    } else {
      none
    }

    if found is some(size) {
      last = phrases[at + size - 1]
      numbering.join(phrases[at], last, lines_before: phrases[at].line - previous_line)
      follows_dot = follows_dot or recap[previous_end..phrases[at].start].has('.')
      follows_full_stop = follows_full_stop or phrases[at].follows_full_stop
      follows_of = false
      previous_end = last.end
      previous_line = last.line
      lengths.push(DayLength { phrases: copy phrases[at..at + size] })
      at += size
    } else {
      phrases[at].clause = numbering.renumber(phrases[at].clause)
      is_number = phrases[at].role is :clause_number
      follows_of = (follows_day and phrases[at].spelling == "OF") or (follows_of and is_number)
      follows_day =
        is_day(phrases[at]) or (follows_day and (is_number or phrases[at].says_which_days_count()))
      follows_dot = false
      follows_full_stop = false
      previous_end = phrases[at].end
      previous_line = phrases[at].line
      proof keeping_one_more(left, phrases[at])
      spec left = left + [phrases[at]]
      phrases.swap(kept, at)
      kept += 1
      at += 1
    }
  }

  phrases.truncate(kept)
  lengths
}

// If these phrases start with a day's length, returns how many of them it takes. `previous` is a
// word for a day, or a term or a clause's number after one.
fn length_size(previous: Phrase, phrases: [Phrase]) -> Int? {
  claim if result is some(size) { 2 <= size <= phrases.size }
  claim if phrases is [link, figure, unit, ..]
      and link.spelling == "OF"
      and figure.role is :figure
      and is_plain_hours(unit) {
    result == 3
  }

  first = phrases[0]
  if first.spelling == "OF" { return 1 + try hours_size(phrases[1..]) }

  if first.starts_clause or not previous.flags.has(:weather_working_days) { return none }
  size = try hours_size(phrases)
  if is_24(first) { size } else { none }
}

// If these phrases start with a number of plain or running hours, returns how many it takes.
fn hours_size(phrases: [Phrase]) -> Int? {
  if phrases.get(0)?.role is not some(:figure) { return none }

  // "RUNNING HOURS" is two phrases if a line breaks it.
  word = try phrases.get(1)
  at = if word.role is :unknown(_) and usual_spelling(word.spelling) == "RUNNING" { 2 } else { 1 }
  unit = try phrases.get(at)
  is_hours = unit.role is :time(:hours) and unit.flags.all(flag => flag is :running_days)
  if is_hours { at + 1 } else { none }
}

pub fn lengths_before(lengths: [DayLength], end: Int) -> [DayLength] {
  lengths[..lengths.partition_point(length => length.start() < end)]
}

// The first `size` phrases state a laytime. Returns the lengths of the days that it's given in.
pub fn lengths_of_laytime(lengths: [DayLength], phrases: [Phrase], size: Int) -> [DayLength] {
  if not phrases[..size].any(phrase => phrase.role is :time(:days)) { return lengths[..0] }
  lengths_with(lengths, phrases, size)
}

// Returns the lengths that are among the first `size` phrases, or the terms that describe them.
pub fn lengths_with(lengths: [DayLength], phrases: [Phrase], size: Int) -> [DayLength] {
  later = lengths[lengths.partition_point(length => length.start() < phrases[0].start)..]
  clause = phrases[size - 1].clause
  next =
    phrases[size..].first_where(phrase => not describes_laytime(phrase, clause)) else return later
  lengths_before(later, next.start)
}

// Whether this goes on describing a laytime that ended in that clause, as in "5 DAYS SHEX WWD".
fn describes_laytime(phrase: Phrase, clause: Int) -> Bool {
  if phrase.role is :time(:days) or phrase.is_about(:kind_of_day) {
    // In a later clause, "PWWD" may be a loading rate's, and a plain or working day anyone's.
    is_wwd = phrase.role is :time(:days) and phrase.flags == [:weather_working_days]
    return is_wwd or phrase.clause == clause
  }

  phrase.heads_time()
    or phrase.role is :filler
    or phrase.is_separator()
    or phrase.says_which_days_count()
    or phrase.is_about(:reversibility)
    or phrase.is_about(:both_ends)
}

// Refuses the laytime that these phrases state, unless its days are 24 hours long.
pub fn laytime_value(amount: Amount, phrases: [Phrase], lengths: [DayLength]) -> Value {
  other = lengths.first_where(length => not length.is_whole_day()) else return amount.value
  if amount.value is :faulty(_, _) { return amount.value }

  written = phrases.filter(phrase => phrase.role is :figure | :time(_))
  faulty(:unreadable, written + other.phrases).value
}

pub fn is_24(phrase: Phrase) -> Bool {
  figure = parse_figure(phrase.spelling) catch _ { return false }
  figure == Figure { whole: 24, billionths: 0 }
}

pub fn is_day(phrase: Phrase) -> Bool { phrase.role is :time(:days) | :per_day or phrase.is_pwwd() }
