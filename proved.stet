// The package's promises, proved for every recap through to the fields of one sample record.

import ./reader/agreement { is_disputed, kept, quotes_the_dispute }
import ./reader/answers { amount_stated }
import ./reader/scan { scan }
import ./reader/terms { Term }
import ./recap { FieldError, Reading, Terms, read }

type Laytime = Int where 12 <= it <= 240
type Demurrage = Int where 100 <= it <= 10_000_000
type Despatch = Int where 0 <= it <= 4_000_000

data Sample {
  laytime: Laytime,
  demurrage: Demurrage,
  despatch: Despatch,
  is_shinc: Bool,
  is_shex: Bool,
}

Sample is Terms {
  may build
  laytime as :laytime(:hours)
  demurrage as :demurrage(:cents_per_day)
  despatch as :despatch(:cents_per_day)
  is_shinc as :flag(:shinc)
  is_shex as :flag(:shex)
}

pub fn read_sample(recap: Str) -> Reading<Sample> {
  spec statements = scan(recap).statements
  spec has_half_despatch = statements.any(stated => {
    stated.term == :despatch and stated.value == :flag(:half_despatch)
  })

  spec day_counting = kept(statements, :day_counting)?.value
  spec laytime_fits = amount_stated(statements, :laytime) is some(minutes)
    and minutes % 60 == 0
    and 12 * 60 <= minutes <= 240 * 60
  spec demurrage_fits =
    amount_stated(statements, :demurrage) is some(cents) and 100 <= cents <= 10_000_000
  spec despatch_fits = amount_stated(statements, :despatch) is some(cents) and cents <= 4_000_000

  claim if succeeds { not (result.terms.is_shinc and result.terms.is_shex) }
  claim if succeeds { result.terms.is_shinc == (day_counting == :flag(:shinc)) }
  claim if succeeds { result.terms.is_shex == (day_counting == :flag(:shex)) }
  claim if succeeds and has_half_despatch { result.terms.despatch == result.terms.demurrage / 2 }

  // No amount is clamped or rounded into its range, and none that's inside it is refused. The error
  // names the first field that can't be filled.
  claim succeeds == (laytime_fits and demurrage_fits and despatch_fits)
  claim if succeeds {
    amount_stated(statements, :laytime) == some(result.terms.laytime * 60)
  }

  claim if succeeds {
    amount_stated(statements, :demurrage) == some(result.terms.demurrage)
  }

  claim if succeeds {
    amount_stated(statements, :despatch) == some(result.terms.despatch)
  }

  claim if not laytime_fits { fails FieldError { field: "laytime", .. } }
  claim if laytime_fits and not demurrage_fits { fails FieldError { field: "demurrage", .. } }
  claim if laytime_fits and demurrage_fits and not despatch_fits {
    fails FieldError { field: "despatch", .. }
  }

  // A term is listed if two of its statements have different values, and not otherwise.
  claim if succeeds {
    every term: Term {
      result.conflicts.any(conflict => conflict.term == term) == is_disputed(statements, term)
    }
  }

  claim if succeeds {
    result.conflicts.all(conflict => quotes_the_dispute(conflict, statements))
  }

  // The sample has no abbreviations of its own, so it's told of all that the scan listed.
  claim if succeeds { result.unrecognised == scan(recap).unrecognised }

  read<Sample>(recap)
}
