// Takes what counts for one end from all that a recap states, and works out its laytime.

import ./agreement { kept }
import ./arithmetic { Count, minutes_to_work }
import ./scan { Scan }
import ./terms { Denial, End, Quote, Statement, Term, Value, no_words }

// Whether this is the other end's alone, or a time for the whole voyage.
pub fn is_beyond(stated: Statement, end: End) -> Bool {
  stated.owner == end.other() or (stated.owner is none and stated.term is :laytime)
}

// Returns what an end's record and conflicts are made from.
pub fn for_end(take found: Scan, end: End, bill_of_lading: Count?) -> Scan {
  spec given = old found.statements

  // Each statement that counts is this end's or both ends', or is made from one that is.
  claim every counted in result.statements {
    if counted.term is :cargo and bill_of_lading is some(weight) {
      counted.value == :kilograms(weight)
    } else if counted.term is :laytime | :total_laytime {
      is_open_to(end, counted.quote, given)
    } else {
      counted.owner != end.other() and given.has(counted)
    }
  }

  claim if given.any(stated => stated.term is :laytime and stated.owner == end) {
    kept(result.statements, :laytime) is some(time) and time.owner == end and given.has(time)
  } else {
    if kept(result.statements, :laytime) is some(time) { is_worked_out(time, result.statements) }
  }

  // A no for this end or for both keeps a flag from its default, and the other end's doesn't.
  claim every denial: Denial {
    result.denials.has(denial) == ((old found.denials).has(denial) and denial.owner != end.other())
  }

  found.statements = with_laytime(stated_for(found.statements, end, bill_of_lading))
  for words in found.owned {
    if words.owner != end { found.ruled_out.add(words.at) }
  }

  found.denials.retain(denial => denial.owner != end.other())
  found
}

// Whether these are the words of a statement that's for this end, or for both.
pub spec fn is_open_to(end: End, quote: Quote, statements: [Statement]) -> Bool {
  any stated in statements { stated.owner != end.other() and stated.quote == quote }
}

fn stated_for(statements: [Statement], end: End, bill_of_lading: Count?) -> List<Statement> {
  // Nothing of the other end's gets in, and no total is taken for this end's laytime.
  claim every counted in result {
    counted.owner != end.other()
      and (counted.term is not :laytime or counted.owner == end)
      and (statements.has(counted)
        or (counted.term is :cargo
          and bill_of_lading is some(weight)
          and counted.value == :kilograms(weight))
        or (counted.term is :total_laytime
          and statements.has(Statement { ..counted, term: :laytime })))
  }

  // All that's this end's gets in, and so does all for both but a total and a cargo that's
  // replaced.
  claim every stated in statements {
    is_shared = stated.owner is none and stated.term is not :laytime
    is_replaced = stated.term is :cargo and bill_of_lading is not none
    if (stated.owner == end or is_shared) and not is_replaced { result.has(stated) }
  }

  claim if bill_of_lading is some(weight) {
    result.any(counted => counted.term is :cargo) and every counted in result {
      if counted.term is :cargo { counted.value == :kilograms(weight) }
    }
  }

  var own = List<Statement>()
  if bill_of_lading is some(weight) {
    own.push(Statement { term: :cargo, value: :kilograms(weight), quote: no_words, start: 0 })
  }

  for stated in statements {
    is_replaced = stated.term is :cargo and bill_of_lading is not none
    if stated.owner == end.other() or is_replaced { continue }
    own.push(Statement {
      ..stated,
      term: if is_beyond(stated, end) { :total_laytime } else { stated.term },
    })
  }

  own
}

// Adds the laytime that the cargo rate gives, in the rate's place. It has no owner, so a time
// that's stated for the end is kept over it. Beside such a time, it's left out if it can't be
// worked out.
fn with_laytime(take statements: List<Statement>) -> List<Statement> {
  spec given = old statements

  claim every stated in given { result.has(stated) }
  claim every stated in result {
    given.has(stated)
      or (stated.term is :laytime and stated.owner is none and is_worked_out(stated, given))
  }

  claim every term: Term {
    if term is not :laytime { kept(result, term) == kept(given, term) }
  }

  rate = kept(statements, :cargo_rate) else return statements
  value = worked_out(kept(statements, :cargo)?.value, rate)
  if value is :faulty(_, _) and statements.any(stated => stated.term is :laytime) {
    return statements
  }

  at = statements.find_where(stated => stated.start > rate.start) else statements.size
  statements.insert(at, Statement { term: :laytime, value, quote: rate.quote, start: rate.start })

  statements
}

// Whether a laytime quotes the rate that's kept, and is refused or else within half a minute of the
// cargo that's kept divided by that rate.
pub spec fn is_worked_out(laytime: Statement, statements: [Statement]) -> Bool {
  rate = kept(statements, :cargo_rate) else return false
  if laytime.quote != rate.quote { return false }
  if laytime.value is :faulty(_, _) { return true }

  :minutes(minutes) = laytime.value else return false
  :kilograms_per_day(daily) = rate.value else return false
  some(:kilograms(cargo)) = kept(statements, :cargo)?.value else return false
  rate.obstacle is none and daily > 0 and -daily < 2 * (minutes * daily - cargo * 1440) <= daily
}

fn worked_out(cargo: Value?, rate: Statement) -> Value {
  if rate.value is :faulty(_, _) { return rate.value }
  :kilograms_per_day(daily) = rate.value else panic("a cargo rate is in kilograms a day")
  if rate.obstacle is some(fault) { return :faulty(fault, "") }
  some(:kilograms(weight)) = cargo else return :faulty(:no_cargo, "")
  :minutes(minutes_to_work(weight, daily) catch fault { return :faulty(fault, "") })
}
