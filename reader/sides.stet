// Gives each end a side of the slash in "L/D 8,000 MT SHINC / 6,000 MT SHEX".

import ./clauses { Clause, Side, is_parting_slash }
import ./fractions { mixed_size }
import ./phrases { Phrase, is_time_at, skip_fillers }
import ./tonnages { is_cargo_at }
import ./vocabulary { other_matters }
import ./weights { is_tonnes_at }

// The first side stays in the clause that has the name, and the second is a clause for its end.
pub fn split_sides(phrases: [Phrase], clauses: [Clause]) -> List<Clause> {
  var split = List<Clause>(), second: Clause? = none
  for index, written in clauses {
    clause = second.take() else written
    (side, slash_at) = sides_of(phrases, clause, clauses.get(index + 1)) else {
      split.push(clause)
      continue
    }

    split.push(Clause { ..clause, finish: slash_at, first_side: side })
    other = Clause {
      start: slash_at,
      finish: clause.finish,
      name: :one(side.owner.other()),
      is_second_side: true,
    }

    if slash_at < clause.finish {
      split.push(Clause { ..other, is_cut: true })
    } else {
      next = clauses[index + 1]
      second = Clause { ..other, finish: next.finish, is_cut: next.is_cut }
    }
  }

  split
}

// If a clause's first time or tonnage after its name for both ends has another of its kind after a
// slash, returns the first side and the position of that slash. It may start the next clause. CQD
// may stand for either amount.
fn sides_of(phrases: [Phrase], clause: Clause, next: Clause?) -> (Side, Int)? {
  some(:both(owner)) = clause.name else return none
  reach = if next is some(after) and after.name is none | some(:one(_)) and after.owner() != owner {
    after.finish
  } else {
    clause.finish
  }

  words = phrases[..clause.finish]
  name_at = clause.start + try words[clause.start..].find_where(word => word.marks.name is not none)
  amount_at = first_amount(words, skip_fillers(words, name_at))
  for at in name_at..(amount_at else clause.finish) {
    if is_first_side_cqd(phrases[..reach], at) { return (Side { start: at, owner }, at + 1) }
  }

  start = try amount_at
  if words[start].marks.pair is not none { return none }

  is_time = starts_time(words, start)
  for at in start..min(clause.finish + 1, reach) {
    if not is_parting_slash(phrases, at) { continue }
    if starts_side(phrases[at..reach], is_time) or is_second_side_cqd(phrases[at..reach]) {
      return (Side { start, owner }, at)
    }
  }

  none
}

fn first_amount(phrases: [Phrase], after_name: Int) -> Int? {
  for at in after_name..phrases.size {
    is_tonnes = is_tonnes_at(phrases, at, may_lack_unit: at == after_name)
    if starts_time(phrases, at) or (is_tonnes and not is_cargo_at(phrases, at)) { return at }
  }

  none
}

// A time such as "2 1/2 DAYS" has its side, though it isn't read.
fn starts_time(phrases: [Phrase], at: Int) -> Bool {
  is_time_at(phrases, at) or mixed_size(phrases, at) is not none
}

// Whether the slash that these phrases start with leads to a time, or to tonnes that are no cargo.
fn starts_side(phrases: [Phrase], is_time: Bool) -> Bool {
  at = skip_fillers(phrases, 1)
  if is_time { return starts_time(phrases, at) }
  is_tonnes_at(phrases, at, may_lack_unit: true) and not is_cargo_at(phrases, at)
}

// Whether a CQD is at this position, with a slash and then a time or tonnes after it. The time in
// "L/D CQD / 12 HRS TT" is another matter's.
fn is_first_side_cqd(phrases: [Phrase], at: Int) -> Bool {
  if phrases[at].spelling != "CQD" or phrases.get(at + 1)?.role is not some(:slash) { return false }

  rest = phrases[at + 1..]
  is_others = rest.get(skip_fillers(rest, 1) + 2) is some(word)
    and other_matters.has(word.spelling)
    and not word.starts_clause
  starts_side(rest, is_time: false) or (starts_side(rest, is_time: true) and not is_others)
}

// Whether the slash that these phrases start with leads to a CQD that ends its clause.
fn is_second_side_cqd(phrases: [Phrase]) -> Bool {
  at = skip_fillers(phrases, 1)
  word = phrases.get(at) else return false
  word.spelling == "CQD" and phrases.get(skip_fillers(phrases, at + 1))?.clause != word.clause
}
