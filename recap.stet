// Fills a record of the caller's own from the shorthand of a fixture recap.
//
//     data Fixture { laytime: Int, is_shinc: Bool } where 12 <= laytime <= 240
//
//     Fixture is recap.Terms {
//       may build
//       laytime as :laytime(:hours)
//       is_shinc as :flag(:shinc)
//     }
//
//     reading = recap.read<Fixture>("LAYTIME 3 DAYS SHINC")

pub module
must be proved

import ./reader/agreement
import ./reader/answers
import ./reader/arithmetic
import ./reader/ends
import ./reader/errors
import ./reader/records
import ./reader/scan { scan }
import ./reader/terms

pub trait Terms = records.Terms

pub type Ask = answers.Ask
pub type TimeUnit = arithmetic.TimeUnit
pub type RateUnit = arithmetic.RateUnit
pub type WeightUnit = arithmetic.WeightUnit
pub type CargoRateUnit = arithmetic.CargoRateUnit
pub type Kilograms = arithmetic.Count
pub type Currency = terms.Currency
pub type End = terms.End
pub type Flag = terms.Flag
pub type Term = terms.Term
pub type Quote = terms.Quote
pub type Conflict = agreement.Conflict
pub type FieldError = errors.FieldError
pub type Problem = errors.Problem
pub type RuleError = errors.RuleError

pub data Reading<R> {
  terms: R,
  // Everything that wasn't understood, in the recap's order.
  unrecognised: List<Quote>,
  // Each term that's stated with different values, whether or not a field asks for it.
  conflicts: List<Conflict>,
  // What was understood, but has no field that asks for it, in the recap's order. In a reading
  // for an end, that includes the other end's terms and the voyage's total time.
  unasked: List<Quote>,
}

// Fails at the first field that can't be filled, and then at the first rule that the record breaks.
pub fn read<R: Terms>(recap: Str) -> Reading<R> fails FieldError | RuleError {
  found = scan(recap, R.currency)
  Reading {
    terms: records.filled<R>(found),
    unrecognised: records.unrecognised_by<R>(found),
    conflicts: agreement.conflicts(found.statements),
    unasked: records.unasked_by<R>(found),
  }
}

// Reads the terms for one end of the voyage, and fails as `read` does. The bill of lading's weight
// replaces the recap's cargo.
pub fn read_end<R: Terms>(recap: Str, end: End, bill_of_lading: Kilograms? = none) -> Reading<R>
    fails FieldError | RuleError {
  found = scan(recap, R.currency, is_by_end: true)
  unrecognised = records.unrecognised_by<R>(found)
  unasked = records.unasked_by<R>(found, end)
  own = ends.for_end(found, end, bill_of_lading)
  Reading {
    terms: records.filled<R>(own),
    unrecognised,
    conflicts: agreement.conflicts(own.statements),
    unasked,
  }
}
