// Takes what counts for one end from all that a recap states, and works out its laytime.

import ./agreement { kept }
import ./arithmetic { Count, minutes_to_work }
import ./scan { Scan }
import ./terms { End, Statement, Value, no_words }

// Whether this is the other end's alone, or a time for the whole voyage.
pub fn is_beyond(stated: Statement, end: End) -> Bool {
  stated.owner == end.other() or (stated.owner is none and stated.term is :laytime)
}

// Returns what an end's record and conflicts are made from.
pub fn for_end(take found: Scan, end: End, bill_of_lading: Count?) -> Scan {
  found.statements = with_laytime(stated_for(found.statements, end, bill_of_lading))
  for words in found.owned {
    if words.owner != end { found.denied.add(words.at) }
  }

  found
}

fn stated_for(statements: [Statement], end: End, bill_of_lading: Count?) -> List<Statement> {
  var own = List<Statement>()
  if bill_of_lading is some(weight) {
    own.push(Statement { term: :cargo, value: :kilograms(weight), quote: no_words, start: 0 })
  }

  for stated in statements {
    is_replaced = stated.term is :cargo and bill_of_lading is not none
    if stated.owner == end.other() or is_replaced { continue }
    own.push(Statement {
      ..stated,
      term: if is_beyond(stated, end) { :total_laytime } else { stated.term },
    })
  }

  own
}

// Adds the laytime that the cargo rate gives, in the rate's place. It has no owner, so a time
// that's stated for the end is kept over it. Beside such a time, it's left out if it can't be
// worked out.
fn with_laytime(take statements: List<Statement>) -> List<Statement> {
  rate = kept(statements, :cargo_rate) else return statements
  value = worked_out(kept(statements, :cargo)?.value, rate)
  if value is :faulty(_, _) and statements.any(stated => stated.term is :laytime) {
    return statements
  }

  at = statements.find_where(stated => stated.start > rate.start) else statements.size
  statements.insert(at, Statement { term: :laytime, value, quote: rate.quote, start: rate.start })
  statements
}

fn worked_out(cargo: Value?, rate: Statement) -> Value {
  :kilograms_per_day(daily) = rate.value else return rate.value
  if rate.obstacle is some(fault) { return :faulty(fault, "") }
  some(:kilograms(weight)) = cargo else return :faulty(:no_cargo, "")
  :minutes(minutes_to_work(weight, daily) catch fault { return :faulty(fault, "") })
}
