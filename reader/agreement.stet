// Settles each term from all that a recap says about it.

import ./arithmetic { half_rate }
import ./terms { Quote, Statement, Term, Value }

// A term that a recap states with different values. `kept` is the statement that the record was
// filled from, and `others` are all those that differ from it, in the recap's order.
pub data Conflict { term: Term, kept: Quote, others: List<Quote> }

// The statement that counts for a term. That's the first that's an end's own, or else the first.
// But half despatch beats any other despatch, so that a recap which gives it never has a rate that
// isn't half.
pub fn kept(statements: [Statement], term: Term) -> Statement? {
  claim (result is none) == not statements.any(stated => stated.term == term)
  claim if result is some(chosen) { chosen.term == term and statements.has(chosen) }
  claim if statements.any(stated => stated.term == term and stated.value == :flag(:half_despatch)) {
    result?.value == :flag(:half_despatch)
      and result == statements.first_where(
        stated => stated.term == term and stated.value == :flag(:half_despatch)
      )
  } else if statements.any(stated => stated.term == term and stated.owner is not none) {
    result == statements.first_where(stated => stated.term == term and stated.owner is not none)
  } else {
    result == statements.first_where(stated => stated.term == term)
  }

  var first: Int? = none, first_own: Int? = none
  for at, stated in statements {
    invariant every done in statements[..at] {
      done.term != term or done.value != :flag(:half_despatch)
    }

    invariant first == statements[..at].find_where(done => done.term == term)
    invariant first_own
      == statements[..at].find_where(done => done.term == term and done.owner is not none)

    if stated.term != term { continue }
    if stated.value == :flag(:half_despatch) { return stated }
    if first is none { first = at }
    if first_own is none and stated.owner is not none { first_own = at }
  }

  statements[try (first_own else first)]
}

// Turns half or free despatch into a rate, so that it can be used and compared as one. Half
// despatch stays as it is if there's no demurrage rate to halve.
pub fn worth(value: Value, demurrage: Value?) -> Value {
  // Nothing else is changed, so two values that differ can't come to look alike.
  claim value is :flag(:half_despatch | :free_despatch) or result == value
  claim if value is :flag(:free_despatch) { result == :cents_per_day(0) }
  claim if value is :flag(:half_despatch) and demurrage is some(:cents_per_day(cents)) {
    result is :cents_per_day(half) and 2 * half <= cents <= 2 * half + 1
  }

  match (value, demurrage) {
    (:flag(:half_despatch), some(:cents_per_day(cents))) => :cents_per_day(half_rate(cents))
    (:flag(:free_despatch), _) => :cents_per_day(0)
    else => value
  }
}

pub fn demurrage_in(statements: [Statement]) -> Value? { kept(statements, :demurrage)?.value }

// In the order of Term's cases.
pub fn conflicts(statements: [Statement]) -> List<Conflict> {
  claim every term: Term {
    result.any(conflict => conflict.term == term) == is_disputed(statements, term)
  }

  claim every conflict in result { quotes_the_dispute(conflict, statements) }

  Term.all.filter_map(term => conflict_over(statements, term))
}

pub spec fn is_disputed(statements: [Statement], term: Term) -> Bool {
  demurrage = kept(statements, :demurrage)?.value
  any one in statements {
    any other in statements {
      one.term == term
        and other.term == term
        and worth(one.value, demurrage) != worth(other.value, demurrage)
    }
  }
}

// Whether a conflict quotes the statement that counts, and all those that differ from it.
pub spec fn quotes_the_dispute(conflict: Conflict, statements: [Statement]) -> Bool {
  chosen = kept(statements, conflict.term) else return false
  demurrage = kept(statements, :demurrage)?.value
  differing = statements.filter(stated => {
    stated.term == conflict.term
      and worth(stated.value, demurrage) != worth(chosen.value, demurrage)
  })

  conflict.kept == chosen.quote and conflict.others == differing.map(stated => stated.quote)
}

fn conflict_over(statements: [Statement], term: Term) -> Conflict? {
  claim (result is not none) == is_disputed(statements, term)
  claim if result is some(conflict) {
    conflict.term == term and quotes_the_dispute(conflict, statements)
  }

  chosen = try kept(statements, term)
  demurrage = demurrage_in(statements)
  value = worth(chosen.value, demurrage)
  others =
    statements.filter(stated => stated.term == term and worth(stated.value, demurrage) != value)
  if others.is_empty() { return none }
  Conflict { term, kept: chosen.quote, others: others.map(stated => stated.quote) }
}
