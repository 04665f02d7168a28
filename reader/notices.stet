// Finds the terms that belong to a notice or another such matter, as in "NOR ATDN SHINC".

import ./phrases { Phrase }
import ./vocabulary { other_matters }

// Returns where each of those terms starts. A clause that laytime was read from has none.
pub fn terms_of_other_matters(phrases: [Phrase], laytime_clauses: Set<Int>) -> Set<Int> {
  var starts = Set<Int>()
  for clause in phrases.chunks_by(phrase => phrase.clause) {
    if laytime_clauses.has(clause[0].clause) { continue }
    matter_at = clause.find_where(phrase => other_matters.has(phrase.spelling)) else continue

    var is_set_aside = false
    for phrase in clause[matter_at..] {
      if phrase.role is :filler { continue }

      // These qualify whatever they follow, as in "SHINC BENDS".
      is_qualifier = phrase.is_about(:both_ends) or phrase.is_about(:pro_rata)
      is_set_aside = phrase.is_about(:day_counting)
        or phrase.is_about(:excepted_time)
        or (is_qualifier and is_set_aside)
      if is_set_aside { starts.add(phrase.start) }
    }
  }

  starts
}
