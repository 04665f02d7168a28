// Decides which end each clause is for.

import ./day_lengths { is_24 }
import ./marks { Name }
import ./measures { looks_like_sum_at }
import ./phrases { Phrase, have_same_places, is_time_at, is_unknown_at, skip_fillers }
import ./terms { End }
import ./vocabulary { gear_words, tonnes_words }
import ./weights { is_tonnes_at }

// The phrases from `start` up to `finish`. It takes in any clauses of only day-counting terms, UU
// or EIU that go with it.
pub data Clause {
  start: Int,
  finish: Int,
  // The first that it has.
  name: Name? = none,
  // Whether it was cut from the clause before it.
  is_cut: Bool = false,
  // The part that's for one end, if it names both and then gives each a side of a slash.
  first_side: Side? = none,
  // Whether it's what follows that slash, and so has the other end's name without saying it.
  is_second_side: Bool = false,
}

// It runs from `start` to the end of its clause.
pub data Side { start: Int, owner: End }

// This is none if the clause is for both ends.
pub fn Clause.owner(self) -> End? { (try @name).owner() }

// Each phrase is in one clause.
pub fn clauses_of(phrases: [Phrase]) -> List<Clause> {
  var clauses = List<Clause>(), clause = Clause { start: 0, finish: 0 }, slash_at: Int? = none
  for at, phrase in phrases {
    if is_after_break(phrases, at, clause) {
      clauses.push(Clause { ..clause, finish: at })
      clause = Clause { start: at, finish: at }
    }

    if phrase.marks.name is some(name) {
      if clause.name is not none and clause.owner() != name.owner() {
        cut = slash_at else at
        clauses.push(Clause { ..clause, finish: cut })
        clause = Clause { start: cut, finish: cut, is_cut: true }
      }

      clause.name = clause.name else name
      slash_at = none
    } else if is_parting_slash(phrases, at) {
      slash_at = at
    }
  }

  if not phrases.is_empty() { clauses.push(Clause { ..clause, finish: phrases.size }) }
  clauses
}

// Whether a clause starts at this position, and doesn't go with the one before it.
fn is_after_break(phrases: [Phrase], at: Int, before: Clause) -> Bool {
  previous = phrases.get(at - 1) else return false
  first = phrases[at]
  if first.clause == previous.clause or first.marks.is_in_pair or previous.marks.is_in_pair {
    return false
  }

  if first.starts_line { return true }
  if is_per_slash(phrases, at) { return false }

  other_at = at
    + (phrases[at..].find_where(phrase => {
      phrase.clause != first.clause or not (phrase.says_which_days_count() or phrase.is_link())
    }) else return false)

  is_before_slash = other_at > at + 1
    and phrases[other_at - 1].role is :slash
    and phrases[other_at - 2].says_which_days_count()
  phrases[other_at].clause == first.clause
    and not (is_before_slash and starts_other_amount(phrases[other_at..], before))
}

// Whether these phrases start with the amount for the end that comes after this clause's. A slash
// before it then ends the first end's terms even with no blank, as in "LOAD 2 DAYS, SHEX/DISCH 3
// DAYS".
fn starts_other_amount(phrases: [Phrase], before: Clause) -> Bool {
  match before.name {
    some(:one(end)) => phrases[0].marks.name == :one(end.other())
      and phrases.get(skip_fillers(phrases, 1))?.role is some(:figure)
    some(:both(_)) => phrases[0].role is :figure
    none => false
  }
}

// Whether this is a slash that may come between two ends' words. The one in "DEM/DESP" doesn't,
// and nor does the one between their rates.
pub fn is_parting_slash(phrases: [Phrase], at: Int) -> Bool {
  joins_headings = phrases.get(at - 1)?.role is some(:demurrage | :despatch)
    and phrases.get(at + 1)?.role is some(:demurrage | :despatch)
  phrases[at].role is :slash
    and not phrases[at].marks.is_in_pair
    and not joins_headings
    and not is_per_slash(phrases, at)
}

// Whether this is a slash that means PER, as in "USD 500/DAY", "8,000 MT/24 HRS" and "PD/HATCH".
pub fn is_per_slash(phrases: [Phrase], at: Int) -> Bool {
  if at < 1 { return false }
  [before, slash, next, ..] = phrases[at - 1..] else return false
  if slash.role is not :slash { return false }

  // With blanks around it, the slash may start a clause such as "CRANE HIRE" or "72 HRS SHINC".
  is_tight = slash.clause == before.clause
  if gear_words.has(next.spelling) { return is_tight or not is_unknown_at(phrases, at + 2) }
  if tonnes_words.has(before.spelling) or gear_words.has(before.spelling) {
    is_hours = next.role is :figure and phrases.get(at + 2)?.role is some(:time(:hours))
    if is_hours { return is_tight or is_24(next) }
    return next.role is :time(_) | :other_unit | :per_day | :per_hour or next.is_pwwd()
  }

  before.role is :figure | :thousand | :currency(_) | :other_unit
    and next.role is :time(_) | :other_unit
}

// Gives each phrase its clause's end, and puts a barrier before each clause that the words before
// it can't run into.
pub fn mark_owners(edit phrases: List<Phrase>, clauses: [Clause]) {
  claim have_same_places(old phrases, phrases)

  for index, clause in clauses {
    for at in clause.start..clause.finish {
      phrases[at].marks.owner = if clause.first_side is some(side) and at >= side.start {
        side.owner
      } else {
        clause.owner()
      }
    }

    before = clauses.get(index - 1) else continue
    phrases[clause.start].marks.is_barrier = is_kept_apart(phrases, before, clause)
    if clause.is_cut { phrases[clause.start].starts_clause = true }
  }
}

fn is_kept_apart(phrases: [Phrase], before: Clause, clause: Clause) -> Bool {
  is_named_first = clause.is_cut or leading_name(phrases, clause) is not none
  are_two_ends(before, clause) or (is_named_first and not is_under_heading(phrases, before, clause))
}

// Whether the clause before has only headings, and this one starts with an amount for them, as
// "LOAD USD 500" does under "DEMURRAGE:".
pub fn is_under_heading(phrases: [Phrase], before: Clause, clause: Clause) -> Bool {
  above = phrases[before.start..before.finish]
  words = phrases[clause.start..clause.finish]
  heading = above.last_where(phrase => phrase.is_plain_heading()) else return false
  at = first_word(words) else return false
  is_its_kind = if heading.heads_time() {
    is_time_at(words, at) or is_tonnes_at(words, at, true)
  } else {
    looks_like_sum_at(words, at)
  }

  is_its_kind
    and not are_two_ends(before, clause)
    and above.all(phrase => phrase.is_plain_heading() or not is_word(phrase))
}

// Returns the position of the first phrase that's no name, linking word, number or punctuation.
pub fn first_word(clause: [Phrase]) -> Int? { clause.find_where(is_word) }

fn is_word(phrase: Phrase) -> Bool { phrase.role is not :filler | :stop | :slash | :clause_number }

// Returns where the words end that the clause at this index may take in. They may be in the next.
pub fn reach_of(phrases: [Phrase], clauses: [Clause], index: Int) -> Int {
  next = clauses.get(index + 1) else return phrases.size
  if phrases[next.start].marks.is_barrier { next.start } else { next.finish }
}

pub fn are_two_ends(one: Clause, other: Clause) -> Bool {
  (one.first_side?.owner else one.owner()) is some(end) and other.owner() == end.other()
}

// Returns the position of the name that starts a clause, if one does.
pub fn leading_name(phrases: [Phrase], clause: Clause) -> Int? {
  at = clause.start + try phrases[clause.start..clause.finish].find_where(phrase => {
    not phrase.is_link() and phrase.role is not :clause_number
  })

  if phrases[at].marks.name is none { none } else { at }
}

// Makes the flags in each clause with BENDS both ends'.
pub fn share_flags(edit phrases: List<Phrase>, clauses: [Clause]) {
  claim have_same_places(old phrases, phrases)

  for clause in clauses {
    if not has_bends(phrases[clause.start..clause.finish]) { continue }
    for at in clause.start..clause.finish { phrases[at].marks.shares_flags = true }
  }

  // "DEM / HD" is one phrase, but its flag is for the clause that it ends in.
  for at in 0..phrases.size {
    if phrases[at].role is not :demurrage or phrases[at].inner_breaks == 0 { continue }
    is_followed = phrases.get(at + 1)?.clause == phrases[at].clause + phrases[at].inner_breaks
    owner = if is_followed { phrases[at + 1].flags_owner() } else { none }
    phrases[at].marks.owner = owner else phrases[at].marks.owner
    phrases[at].marks.shares_flags = owner is none
  }
}

pub fn has_bends(clause: [Phrase]) -> Bool {
  var is_negated = false
  for phrase in clause {
    if phrase.is_about(:both_ends) and not is_negated { return true }
    if not phrase.is_link() { is_negated = phrase.negates_next() }
  }

  false
}
