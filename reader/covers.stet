// Finds the headings that an end's amounts have from a name or from the other end's clause.

import ./clauses { Clause, leading_name, reach_of }
import ./phrases { Phrase, is_time_at, skip_fillers }
import ./times { time_amount }

pub fn mark_headings(edit phrases: List<Phrase>, clauses: [Clause]) {
  for index, clause in clauses {
    // "LAYTIME:" above "LOAD 36 HRS" is the heading already.
    if index > 0 and not phrases[clause.start].is_barrier { continue }
    at = leading_name(phrases, clause) else continue
    words = phrases[..reach_of(phrases, clauses, index)]
    if starts_unheaded_time(words[skip_fillers(words, at + 1)..]) { phrases[at].role = :laytime }
  }
}

// Whether these phrases start with a time that has no LAYTIME of its own after it.
fn starts_unheaded_time(phrases: [Phrase]) -> Bool {
  time = time_amount(phrases) else return false
  next = phrases.get(skip_fillers(phrases, time.size))
  is_time_at(phrases, 0)
    and not (next is some(word) and word.role is :laytime and not word.starts_clause)
}
