// Finds the headings that an end's amounts have from a name or from the other end's clause.

import ./clauses { Clause, are_two_ends, first_word, is_under_heading, leading_name, reach_of }
import ./headings { heading_of, heading_pair }
import ./measures { looks_like_sum_at }
import ./own_headings { has_own_heading }
import ./phrases { Phrase, have_same_places, is_time_at, skip_fillers }
import ./strays { is_period_word }
import ./times { time_amount }
import ./vocabulary { other_matters }

pub fn mark_headings(edit phrases: List<Phrase>, clauses: [Clause]) {
  claim have_same_places(old phrases, phrases)

  // Where the words start that may head the clause before this one.
  var heading_start = 0
  for index, clause in clauses {
    var is_others_time = false
    if clauses.get(index - 1) is some(before) and (clause.is_cut or are_two_ends(before, clause)) {
      is_others_time = cover(edit phrases, heading_start, clause, name_heads_sides(phrases, before))
    }

    // "LAYTIME:" above "LOAD 36 HRS" is the heading already.
    is_headed = clauses.get(index - 1) is some(before) and is_under_heading(phrases, before, clause)
    heading_start = if is_headed { clauses[index - 1].start } else { clause.start }
    if is_headed or is_others_time { continue }

    at = leading_name(phrases, clause) else continue
    words = phrases[..reach_of(phrases, clauses, index)]

    // The name in "USD 250 DESP. AT DISPORT" is about its own line.
    rest = words[skip_fillers(words, at + 1)..]
    ends_other_line = phrases.get(clause.start - 1)?.line == phrases[at].line
      and rest.first()?.line != phrases[at].line
    if starts_unheaded_time(rest) and not (ends_other_line and has_own_heading(rest)) {
      phrases[at].role = :heading_name
    }
  }
}

// Whether a clause starts with its name and then its first side. That name heads a time on the
// second side even if the first has none, as in "L/D CQD / 48 HRS".
fn name_heads_sides(phrases: [Phrase], clause: Clause) -> Bool {
  side = clause.first_side else return false
  leading_name(phrases, clause) is some(at) and skip_fillers(phrases, at + 1) == side.start
}

// Whether these phrases start with a time that has no LAYTIME of its own after it.
fn starts_unheaded_time(phrases: [Phrase]) -> Bool {
  time = time_amount(phrases) else return false
  next = phrases.get(skip_fillers(phrases, time.size))
  is_time_at(phrases, 0)
    and not (next is some(word) and word.role is :laytime and not word.starts_clause)
}

// Extends the first end's heading, and its word for another matter, over the second's clause. The
// first's words run from `start` up to that clause. Returns whether a time there is that matter's.
fn cover(edit phrases: List<Phrase>, start: Int, second: Clause, is_named: Bool) -> Bool {
  claim have_same_places(old phrases, phrases)

  has_slash = phrases[second.start].role is :slash or phrases[second.start - 1].role is :slash
  if not has_slash and not second.is_cut { return false }
  at = second.start + (first_word(phrases[second.start..second.finish]) else return false)

  first = phrases[start..second.start]
  lead = first[..first.find_where(phrase => phrase.role is :figure) else first.size]
  is_other_matters = first.any(names_other_matter)
  is_others_time = if has_slash { is_other_matters } else { lead.any(names_other_matter) }

  if has_slash and is_time_at(phrases, at) {
    // A name heads a time only where no other matter does.
    if (is_named and not is_other_matters)
        or first.any(
          word => word.role is :laytime or (word.role is :heading_name and not is_other_matters)
        ) {
      phrases[at].marks.heading = :laytime
    }
  } else if has_slash and rate_heading_for(first, lead, phrases[at..second.finish]) is some(found) {
    is_in_lead = found < lead.size
    phrases[at].marks.second_heading = heading_pair(first[found..])?.second
    phrases[at].marks.heading = heading_of(phrases[start + found])

    // The half despatch of "DHD LOAD USD 500" is part of the heading.
    if is_in_lead { phrases[start + found].marks.shares_flags = true }
  }

  phrases[at].marks.is_other_matters = is_other_matters
  is_others_time
}

fn names_other_matter(phrase: Phrase) -> Bool { other_matters.has(phrase.spelling) }

// Returns where the first clause has a heading for the sum that the second starts with. `lead` is
// the part of the first that comes before any figure.
fn rate_heading_for(first: [Phrase], lead: [Phrase], second: [Phrase]) -> Int? {
  // The second rate would be taken as per day.
  if lead.any(word => is_period_word(word) or word.role is :time(:hours)) { return none }
  if not looks_like_sum_at(second, 0) { return none }

  has_currency = second.first_items(3).any(word => word.role is :currency(_))
  (if has_currency { first } else { lead }).find_where(word => {
    word.role is :demurrage or word.is_rate_heading()
  })
}
