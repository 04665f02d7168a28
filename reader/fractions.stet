// Finds the times that are a whole number and a fraction, as in "2 1/2 DAYS". They aren't read, and
// no part of one may pass for a time of its own, or for a pair.

import ./measures { is_introduced_as_sum }
import ./phrases { Phrase, have_no_end, have_same_places }

// Keeps the figures of each such fraction from being read. The whole number is left as a figure, so
// that a LAYTIME before it is refused.
pub fn set_fractions_aside(edit phrases: List<Phrase>) {
  claim have_same_places(old phrases, phrases)
  claim are_same_or_set_aside(old phrases, phrases)
  claim if have_no_end(old phrases) { have_no_end(phrases) }

  for at in 0..phrases.size {
    size = mixed_size(phrases, at) else continue
    for edit phrase in phrases[at + 1..at + size] {
      if phrase.role is :figure { phrase.role = :unknown(:mixed_number) }
    }
  }
}

pub spec fn are_same_or_set_aside(before: [Phrase], after: [Phrase]) -> Bool {
  before.size == after.size and every at, was in before {
    now = after[at]
    now.spelling == was.spelling
      and now.flags == was.flags
      and (now.role == was.role or (was.role is :figure and now.role is :unknown(_)))
  }
}

// If a whole number and a fraction start at this position, and a unit of time follows them, returns
// how many phrases they take. They may have been set aside already.
pub fn mixed_size(phrases: [Phrase], at: Int) -> Int? {
  if not is_number(try phrases.get(at)) or is_introduced_as_sum(phrases, at) { return none }
  size = try phrases[at..].first_items(6).find_where(phrase => phrase.role is :time(_))
  if not phrases[at..at + size].any(part => part.spelling.has('/') or part.spelling.contains("½")) {
    return none
  }

  parts = phrases[at..at + size].filter(part => part.spelling is not "AND" | "&")

  // A slash is a phrase only if it has a blank beside it.
  is_spaced = parts is [_, .., slash, last] and slash.role is :slash and is_number(last)
  figures = if is_spaced { parts[..parts.size - 2] } else { parts[..] }
  if not figures.all(part => is_number(part) and part.clause == parts[0].clause) { return none }

  written = parts.map(part => part.spelling).join(" ").replace(" / ", "/").replace("½", " 1/2")
  [_, fraction] = written.replace("-", " ").replace("–", " ").words().list() else return none

  // Others are likelier to be something else, as in "LAYCAN 1-5 / 6 DAYS" and "L/D 36-40/48 HRS".
  is_mixed = if is_spaced {
    denominator_of(fraction) is some(2 | 3 | 4 | 8)
  } else if figures.size == 1 {
    denominator_of(fraction) is some(2..=24)
  } else {
    fraction.has('/')
  }

  if is_mixed { size } else { none }
}

fn is_number(phrase: Phrase) -> Bool { phrase.role is :figure | :unknown(:mixed_number) }

// This is none unless the fraction is less than one.
fn denominator_of(fraction: Str) -> Int? {
  (above, below) = fraction.cut('/')
  denominator = try (try below).to_int()
  if (try above.to_int()) < denominator { denominator } else { none }
}
