// Orders the passes over a recap's phrases that come before its terms are read.

import ./clauses { clauses_of, mark_owners, share_flags }
import ./covers { mark_headings }
import ./day_lengths { DayLength, denials_make_no_length, has_no_length, phrases_and_lengths }
import ./denials { apply_answers }
import ./names { join_names }
import ./phrases { Phrase, are_in_order, have_no_end }
import ./rate_pairs { mark_rate_pairs }
import ./second_sums { mark_second_sums }
import ./sides { split_sides }
import ./tonnages { Tonnage, take_tonnages }

// A recap's phrases, and what's found in them before the terms are read.
pub data Prepared {
  phrases: List<Phrase>,
  day_lengths: List<DayLength>,
  answered: Set<Int>,
  tonnages: Map<Int, Tonnage> = Map(),
}

pub fn phrases_to_read(recap: Str, is_by_end: Bool) -> Prepared {
  claim are_in_order(result.phrases)
  claim is_by_end or has_no_length(result.phrases)
  claim is_by_end or (have_no_end(result.phrases) and result.tonnages.is_empty())

  var (phrases, day_lengths) = phrases_and_lengths(recap)
  if is_by_end { return prepared_by_end(phrases, day_lengths) }

  spec written = phrases
  answered = apply_answers(edit phrases)
  proof denials_make_no_length(written, phrases)
  Prepared { phrases, day_lengths, answered }
}

fn prepared_by_end(take written: List<Phrase>, take day_lengths: List<DayLength>) -> Prepared {
  claim if are_in_order(old written) { are_in_order(result.phrases) }

  var phrases = join_names(written)
  _ = take written
  mark_rate_pairs(edit phrases)
  clauses = split_sides(phrases, clauses_of(phrases))
  mark_owners(edit phrases, clauses)

  // A cut ends the clause of a NO, and a BENDS that's denied shares nothing.
  answered = apply_answers(edit phrases)
  share_flags(edit phrases, clauses)
  mark_headings(edit phrases, clauses)
  tonnages = take_tonnages(edit phrases, clauses)
  mark_second_sums(edit phrases, clauses)
  Prepared { phrases, day_lengths, answered, tonnages }
}
