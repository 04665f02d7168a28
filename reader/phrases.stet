// A phrase is a word, a figure or a few words that have one meaning. Terms are read from phrases.

import ./marks { EndMarks }
import ./terms { End, Flag, Term }
import ./vocabulary { Role, trailing_periods }

pub data Phrase {
  role: Role,
  flags: List<Flag>,
  // The spelling of its first token.
  spelling: Text,
  // Its bytes in the recap are `start..finish`. As a noun, "end" always means an end of the voyage.
  start: Int,
  finish: Int,
  line: Int,
  // Unlike `line`, this doesn't count a line break inside a day's length before it.
  starts_line: Bool,
  starts_clause: Bool,
  follows_full_stop: Bool,
  follows_colon: Bool,
  is_under_colon: Bool,
  // Phrases have the same number if there's no break between them.
  clause: Int,
  // How many breaks are inside it, as the dot of "CONSEC. HRS" is.
  inner_breaks: Int = 0,
  // How many brackets have opened up to its end.
  brackets: Int,
  marks: EndMarks = EndMarks {},
} where role is not :unknown(_) | :defence_cover | :clause_number | :denied(_) or flags.is_empty()

// Whether this is never a part of an amount: an unknown word, the ship's cover, a clause's number,
// a denied term, or a term such as SHINC, UU or PWWD. PRO RATA may come between a period and its
// rate.
pub spec fn Phrase.stands_apart(self) -> Bool {
  @role is :unknown(_) | :defence_cover | :clause_number | :denied(_)
    or (@role is :flags_only and @flags != [:pro_rata])
}

pub fn Phrase.negates_next(self) -> Bool { @role is :negation(:open) }

pub fn Phrase.is_separator(self) -> Bool { @role is :stop | :slash }

// Whether this is punctuation or a linking word, and no name.
pub fn Phrase.is_link(self) -> Bool { @role is :stop | :slash | :filler and @marks.name is none }

pub fn Phrase.heads_time(self) -> Bool { @role is :laytime | :heading_name }

// Whether this is a heading and no more. "DHD" and "HD" give despatch by themselves, so they need
// no amount, and are never one of a pair.
pub fn Phrase.is_plain_heading(self) -> Bool { @heads_time() or @is_rate_heading() }

// Whether this is a plain DEM or DESP.
pub fn Phrase.is_rate_heading(self) -> Bool {
  @role is :demurrage | :despatch and @flags.is_empty()
}

pub fn Phrase.flags_owner(self) -> End? {
  if @marks.shares_flags { none } else { @marks.owner }
}

pub fn Phrase.is_about(self, term: Term) -> Bool { @flags.any(flag => flag.term == term) }

pub fn Phrase.says_which_days_count(self) -> Bool {
  @is_about(:day_counting) or @is_about(:excepted_time)
}

pub fn Phrase.is_pwwd(self) -> Bool { @role is :flags_only and @is_about(:kind_of_day) }

// Whether this is "P/" or "PHR". With no rate before it, it's treated as an unknown word.
pub fn Phrase.needs_rate_before(self) -> Bool {
  @role is :per | :per_hour and trailing_periods.has(@spelling)
}

// Returns the position of the first phrase from `at` on that isn't a filler, or else the end.
pub fn skip_fillers(phrases: [Phrase], at: Int) -> Int {
  at + (phrases[at..].find_where(phrase => phrase.role is not :filler) else phrases.size - at)
}

// Whether the clause goes on with a word that isn't recognised.
pub fn is_unknown_at(phrases: [Phrase], at: Int) -> Bool {
  phrases.get(at) is some(next) and next.role is :unknown(_) and not next.starts_clause
}

pub fn is_time_at(phrases: [Phrase], at: Int) -> Bool {
  phrases.get(at)?.role is some(:figure) and phrases.get(at + 1)?.role is some(:time(_))
}

pub spec fn are_in_order(phrases: [Phrase]) -> Bool {
  every later, phrase in phrases {
    phrase.start <= phrase.finish
      and every before in 0..later { phrases[before].start <= phrase.start }
  }
}

pub spec fn have_same_places(before: [Phrase], after: [Phrase]) -> Bool {
  before.size == after.size and every at in 0..after.size {
    after[at].start == before[at].start and after[at].finish == before[at].finish
  }
}

// Whether the phrases are in order, and one that starts here may be added.
pub spec fn are_up_to(phrases: [Phrase], start: Int) -> Bool {
  are_in_order(phrases) and every phrase in phrases { phrase.start <= start }
}

// Whether this is neither one end's, nor a pair that has a figure for each.
pub spec fn Phrase.has_no_end(self) -> Bool { @marks.owner is none and @marks.pair is none }

pub spec fn have_no_end(phrases: [Phrase]) -> Bool {
  every phrase in phrases { phrase.has_no_end() }
}
