// Finds the hours that only say how long a day is, as in "PWWD OF 24 HRS".
//
// Plain or running hours after OF, and 24 of them straight after WWD, are a length whatever the day
// is for. So a Sieve takes them out of the phrases before anything is read, and laytime_days.stet
// gives a laytime its own.
//
// Any other hours are a length only once the day is known to be an amount's. So they stay among the
// phrases, and the reader of that amount asks for them:
//
//     LAYTIME 3 DAYS OF 8 WORKING HOURS         links_length         refused, unless it's 24 hours
//     LOAD 500 MT PD OF 8 WORKING HOURS         cargo_day_length_at  likewise
//     LOAD 500 MT PD (8 HRS)                    cargo_day_length_at  likewise
//     DEM USD 500 PER DAY OF 8 WORKING HOURS    period_length_size   listed, and changes nothing

part proofs/day_lengths

import ./arithmetic { Figure }
import ./denials { are_same_or_denied }
import ./figures { parse_figure }
import ./fractions { are_same_or_set_aside }
import ./numbering { Numbering }
import ./phrases { Phrase, are_up_to, have_no_end, is_time_at, is_unknown_at }
import ./vocabulary { usual_spelling }

// The figure and its unit, after the OF if there is one.
pub data DayLength { phrases: List<Phrase> }

pub fn DayLength.start(self) -> Int { @phrases[0].start }

pub fn DayLength.finish(self) -> Int { @phrases[@phrases.size - 1].finish }

pub fn DayLength.is_whole_day(self) -> Bool { @phrases.any(is_24) }

// Takes a recap's phrases in order, and keeps them as they'd be if no length had been written.
pub type Sieve {
  recap: Str,
  pub readonly phrases: List<Phrase> = [],
  pub readonly lengths: List<DayLength> = [],
  numbering: Numbering = Numbering(),
  // The position after the last word for a day and the terms that follow it, or else 0.
  after_day: Size = 0,
  gap: Gap = Gap {},
}

// Where the last lengths in a row were taken out. Any dot before one of them now comes straight
// before the phrase at this position.
type Gap { at: Int = -1, has_dot: Bool = false, has_full_stop: Bool = false }

pub fn Sieve.new(recap: Str) -> Sieve {
  claim result.is_valid() and result.phrases.is_empty()

  Sieve { recap }
}

// Whether the next phrase follows a dot with only lengths between them. A dash there is a bullet,
// as it is in "P.D. -72 HRS", and no minus sign.
pub fn Sieve.follows_dot(self) -> Bool { @gap.at == @phrases.size and @gap.has_dot }

// Adds a phrase, and takes out the length that it completes, if any.
pub fn Sieve.add(edit self, take phrase: Phrase) {
  claim if (old self).is_valid() { @is_valid() }
  claim if are_up_to(old @phrases, (old phrase).start)
      and (old phrase).start <= (old phrase).finish {
    are_up_to(@phrases, (old phrase).start)
  }

  claim if have_no_end(old @phrases) and (old phrase).has_no_end() { have_no_end(@phrases) }
  claim @phrase_count() == (old self).phrase_count() + 1

  at = @phrases.size
  phrase.clause = @numbering.renumber(phrase.clause)
  if @gap.at == at and @gap.has_full_stop { phrase.starts_clause = true }

  is_day_term = phrase.role is :clause_number or phrase.says_which_days_count()
  if is_word_for_day(phrase) or (0 < @after_day == at and is_day_term) { @after_day = at + 1 }

  proof keeping_one_more(@phrases, phrase)
  @phrases.push(phrase)
  if @after_day > 0
      and length_size(@phrases[@after_day - 1], @phrases[@after_day..]) is some(size) {
    @take_length(@phrases.size - size)
  }
}

pub fn Sieve.into_lists(take self) -> (List<Phrase>, List<DayLength>) {
  (take @phrases, take @lengths)
}

// Takes out the phrases from this position on. The line breaks among them, and before them, go too.
fn Sieve.take_length(edit self, at: Int) {
  if @gap.at != at { @gap = Gap { at } }
  previous = match @lengths.last() {
    some(length) if length.start() > @phrases[at - 1].start =>
      length.phrases[length.phrases.size - 1]
    else => @phrases[at - 1]
  }

  first = @phrases[at]
  if @recap[previous.finish..first.start].has('.') { @gap.has_dot = true }
  if first.follows_full_stop { @gap.has_full_stop = true }
  @numbering.join(first, @phrases[@phrases.size - 1], lines_before: first.line - previous.line)

  // An OF that stays before a clause's number is used up.
  if at != @after_day { @after_day = 0 }
  @lengths.push(DayLength { phrases: @phrases.split_off(at) })
}

// `day` is a word for a day, or the last term after one. If the words after it are its length,
// returns how many of them to take out.
fn length_size(day: Phrase, words: [Phrase]) -> Int? {
  claim if result is some(size) { 2 <= size <= words.size }
  claim if words is [link, figure, unit]
      and link.spelling == "OF"
      and link.role is :filler
      and figure.role is :figure
      and is_plain_hours(unit) {
    result == 3
  }

  size = try last_hours_size(words)
  links = words[..words.size - size]
  if links.is_empty() {
    is_length =
      day.flags.has(:weather_working_days) and is_24(words[0]) and not words[0].starts_clause
    return if is_length { size } else { none }
  }

  // A clause's number stays among the phrases, so an OF that comes before one does too.
  has_other_words = links.find_last_where(word => word.role is not :clause_number) != 0
  if has_other_words or not links_length(links[0]) { return none }
  if links.size == 1 { size + 1 } else { size }
}

// If these phrases end with a number of plain or running hours, returns how many it takes.
fn last_hours_size(phrases: [Phrase]) -> Int? {
  [.., word, unit] = phrases else return none
  if unit.role is not :time(:hours) or unit.flags.any(flag => flag is not :running_days) {
    return none
  }

  // "RUNNING HOURS" is two phrases if a line breaks it.
  size = if word.role is :unknown(_) and usual_spelling(word.spelling) == "RUNNING" { 3 } else { 2 }
  if phrases.get(phrases.size - size)?.role is some(:figure) { size } else { none }
}

// Whether this word leads from a unit of time to its length.
pub fn links_length(word: Phrase) -> Bool { word.spelling == "OF" }

// If a length follows a cargo rate's day at this position, returns the position of its figure.
pub fn cargo_day_length_at(phrases: [Phrase], at: Int) -> Int? {
  first = try phrases.get(at)
  figure_at = if links_length(first) { at + 1 } else { at }
  if not is_time_at(phrases, figure_at) or phrases[figure_at + 1].role is not :time(:hours) {
    return none
  }

  if links_length(first) { return figure_at }

  // These aren't the hours of "(150 HRS)" or "(12 HRS TT)".
  hours = parse_figure(first.spelling) catch _ { return none }
  is_bracketed = first.brackets > phrases[at - 1].brackets and not first.starts_clause
  if is_bracketed and hours.whole <= 24 and not is_unknown_at(phrases, at + 2) { at } else { none }
}

// If the length of a demurrage or despatch rate's period starts at this position, returns its size.
// It may stand for the period, as in "PER 24 RUNNING HOURS".
pub fn period_length_size(phrases: [Phrase], at: Int) -> Int? {
  previous = phrases[at - 1]
  if previous.role is :per and is_time_at(phrases, at) { return 2 }

  follows_period = previous.role is :time(_) | :per_day or previous.is_pwwd()
  if follows_period and links_length(phrases[at]) and is_time_at(phrases, at + 1) {
    3
  } else {
    none
  }
}

pub fn is_24(phrase: Phrase) -> Bool {
  figure = parse_figure(phrase.spelling) catch _ { return false }
  figure == Figure { whole: 24, billionths: 0 }
}

pub fn is_word_for_day(phrase: Phrase) -> Bool {
  phrase.role is :time(:days) | :per_day or phrase.is_pwwd()
}
