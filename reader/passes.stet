// Orders the passes over a recap's phrases that come before its terms are read.

import ./clauses { clauses_of, mark_owners, share_flags }
import ./covers { mark_headings }
import ./day_lengths { DayLength, denials_make_no_length, has_no_length }
import ./denials { apply_answers }
import ./grouping { phrases_and_lengths }
import ./names { join_names }
import ./phrases { Phrase, are_in_order, have_no_end }
import ./rate_pairs { mark_rate_pairs }
import ./second_sums { mark_second_sums }
import ./sides { split_sides }
import ./tonnages { Tonnage, take_tonnages }

// A recap's phrases, and what's found in them before the terms are read.
pub data Prepared {
  phrases: List<Phrase>,
  day_lengths: List<DayLength>,
  answered: Set<Int>,
  tonnages: Map<Int, Tonnage> = Map(),
}

pub fn phrases_to_read(recap: Str, is_by_end: Bool) -> Prepared {
  claim are_in_order(result.phrases)
  claim is_by_end or has_no_length(result.phrases)
  claim is_by_end or (have_no_end(result.phrases) and result.tonnages.is_empty())

  // The lengths of days go first, or one could come between a term and its answer.
  var (phrases, day_lengths) = phrases_and_lengths(recap)
  if is_by_end { return prepared_by_end(phrases, day_lengths) }

  spec written = phrases
  answered = apply_answers(edit phrases)
  proof denials_make_no_length(written, phrases)
  Prepared { phrases, day_lengths, answered }
}

// Each pass sets its own fields of EndMarks, and comes after those that it needs.
fn prepared_by_end(take written: List<Phrase>, take day_lengths: List<DayLength>) -> Prepared {
  claim if are_in_order(old written) { are_in_order(result.phrases) }

  // A name is a linking word to all that follows, and its slash ends no clause.
  var phrases = join_names(written)
  _ = take written

  // The slashes inside a pair of rates are found first, since no clause may be cut at one.
  mark_rate_pairs(edit phrases)
  clauses = split_sides(phrases, clauses_of(phrases))
  mark_owners(edit phrases, clauses)

  // A cut ends the clause of a NO, and a BENDS that's answered shares nothing.
  answered = apply_answers(edit phrases)
  share_flags(edit phrases, clauses)

  // A heading reaches as far as a barrier, and keeps the 400 of "DEM LOAD 500 / DISCH 400 PWWD"
  // from being a cargo rate.
  mark_headings(edit phrases, clauses)
  tonnages = take_tonnages(edit phrases, clauses)

  // A second sum is one that's neither covered by a heading nor a tonnage.
  mark_second_sums(edit phrases, clauses)
  Prepared { phrases, day_lengths, answered, tonnages }
}
