// Finds what a recap states, and what in it isn't recognised. passes.stet prepares its phrases,
// and scanner.stet reads them.

import ./denials { denials_in }
import ./listing { Span, is_quoted, list_day_lengths, listed_phrases_are_quoted, quote_of }
import ./notices { terms_of_other_matters }
import ./passes { Prepared, phrases_to_read }
import ./scanner { is_left_out, is_sound, read_through }
import ./terms { Currency, Denial, End, Quote, Statement, are_for_no_end }

// Both lists are in the recap's order.
pub data Scan {
  statements: List<Statement>,
  unrecognised: List<Quote>,
  // The positions in that list of the words that set no flag of the caller's own. Those are the
  // ones that are answered, as in "WIBON: NO", and once an end is chosen, the other end's.
  ruled_out: Set<Int> = Set(),
  // The words in that list that are in one end's clause.
  owned: List<OwnedWords> = [],
  denials: List<Denial> = [],
}

// `at` is a position among the unrecognised words, and `start` is one in the recap.
pub data OwnedWords { at: Int, start: Int, owner: End }

// With `is_by_end`, it knows the ends' names, and says whose each statement is.
pub fn scan(recap: Str, currency: Currency = :usd, is_by_end: Bool = false) -> Scan {
  spec found = phrases_to_read(recap, is_by_end)
  spec others = terms_of_other_matters(
    found.phrases,
    read_through(
      recap,
      currency,
      found.phrases,
      found.day_lengths,
      found.tonnages,
      Set(),
    ).laytime_clauses,
  )

  // Whatever is left out states nothing, and is listed.
  claim every stated in result.statements { is_sound(stated, found.phrases, others) }
  claim every phrase in found.phrases {
    if is_left_out(phrase, others) {
      any quote in result.unrecognised { is_quoted(phrase, quote, recap) }
    }
  }

  // A reading for no end gives no statement to an end, so none is kept over an earlier one.
  claim is_by_end or are_for_no_end(result.statements)

  Prepared { phrases, day_lengths, answered, tonnages } = phrases_to_read(recap, is_by_end)
  var findings = read_through(recap, currency, phrases, day_lengths, tonnages, Set())

  // Laytime may come at the end of a clause, so only now is it known which terms aren't its own.
  set_aside = terms_of_other_matters(phrases, findings.laytime_clauses)
  if not set_aside.is_empty() {
    _ = take findings  // This frees the first reading before the second is made.
    findings = read_through(recap, currency, phrases, day_lengths, tonnages, set_aside)
  }

  // This comes first, since a day's length may be listed inside other words.
  denials = denials_in(recap, phrases, answered, findings)
  list_day_lengths(edit findings.unrecognised, day_lengths, findings.laytime_lengths)
  unrecognised = findings.unrecognised.map(span => quote_of(recap, span))
  proof listed_phrases_are_quoted(phrases, findings.unrecognised, unrecognised, recap)
  ruled_out = positions_finishing_at(findings.unrecognised, answered)
  owned = owned_words(findings.unrecognised)
  Scan { statements: findings.statements, unrecognised, ruled_out, owned, denials }
}

fn positions_finishing_at(spans: [Span], finishes: Set<Int>) -> Set<Int> {
  var positions = Set<Int>()
  for at, span in spans {
    if finishes.has(span.finish) { positions.add(at) }
  }

  positions
}

fn owned_words(spans: [Span]) -> List<OwnedWords> {
  var owned = List<OwnedWords>()
  for at, span in spans {
    if span.owner is some(owner) { owned.push(OwnedWords { at, start: span.start, owner }) }
  }

  owned
}
