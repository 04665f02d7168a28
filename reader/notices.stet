// Finds the terms that belong to a notice or another such matter, as in "NOR ATDN SHINC".

import ./phrases { Phrase }
import ./vocabulary { other_matters }

// Returns where each of those terms starts. A clause that laytime was read from has none.
pub fn terms_of_other_matters(phrases: [Phrase], laytime_clauses: Set<Int>) -> Set<Int> {
  spec clauses = phrases.chunks_by(phrase => phrase.clause)

  claim every clause in clauses { has_terms_of(result, clause, clause.size, laytime_clauses) }
  claim every start in result {
    any clause in clauses {
      any at, phrase in clause {
        phrase.start == start
          and is_other_matters(clause, at, laytime_clauses)
          and (denies_which_days_count(phrase)
            or phrase.flags.any(
              flag => flag.term is :day_counting | :excepted_time | :both_ends | :pro_rata
            ))
      }
    }
  }

  var starts = Set<Int>()
  for done, clause in phrases.chunks_by(phrase => phrase.clause) {
    invariant every earlier in clauses[..done] {
      has_terms_of(starts, earlier, earlier.size, laytime_clauses)
    }

    if laytime_clauses.has(clause[0].clause) { continue }
    matter_at = clause.find_where(
      phrase => phrase.marks.is_other_matters or other_matters.has(phrase.spelling)
    ) else continue

    var is_set_aside = false
    for at, phrase in clause[matter_at..] {
      invariant every earlier in clauses[..done] {
        has_terms_of(starts, earlier, earlier.size, laytime_clauses)
      }

      invariant has_terms_of(starts, clause, matter_at + at, laytime_clauses)

      if phrase.role is :filler { continue }

      // These qualify whatever they follow, as in "SHINC BENDS".
      is_qualifier = phrase.is_about(:both_ends) or phrase.is_about(:pro_rata)
      is_set_aside = phrase.is_about(:day_counting)
        or phrase.is_about(:excepted_time)
        or (is_qualifier and is_set_aside)
      if is_set_aside or denies_which_days_count(phrase) { starts.add(phrase.start) }
    }
  }

  starts
}

fn denies_which_days_count(phrase: Phrase) -> Bool {
  phrase.role is :denied(flag) and flag.term is :day_counting | :excepted_time
}

// Whether no laytime is read from this clause, and it has named another matter by this position.
spec fn is_other_matters(clause: [Phrase], at: Int, laytime_clauses: Set<Int>) -> Bool {
  0 <= at < clause.size and not laytime_clauses.has(clause[0].clause) and any before in 0..=at {
    clause[before].marks.is_other_matters or other_matters.has(clause[before].spelling)
  }
}

// Whether the set has each term of another matter among a clause's first `size` phrases.
spec fn has_terms_of(
  starts: Set<Int>,
  clause: [Phrase],
  size: Int,
  laytime_clauses: Set<Int>,
) -> Bool {
  every at, phrase in clause {
    if at < size
        and is_other_matters(clause, at, laytime_clauses)
        and phrase.role is :flags_only
        and phrase.flags.any(flag => flag.term is :day_counting | :excepted_time) {
      starts.has(phrase.start)
    }
  }
}
