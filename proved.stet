// The package's promises, proved for every recap through to the fields of one sample record.

import ./reader/agreement { kept }
import ./reader/scan { scan }
import ./recap { FieldError, Terms, read }

type Laytime = Int where 12 <= it <= 240

data Sample { laytime: Laytime, demurrage: Int, despatch: Int, is_shinc: Bool, is_shex: Bool }

Sample is Terms {
  may build
  laytime as :laytime(:hours)
  demurrage as :demurrage(:cents_per_day)
  despatch as :despatch(:cents_per_day)
  is_shinc as :flag(:shinc)
  is_shex as :flag(:shex)
}

pub fn read_sample(recap: Str) -> Sample {
  spec statements = scan(recap).statements
  spec has_half_despatch = statements.any(stated => {
    stated.term == :despatch and stated.value == :flag(:half_despatch)
  })

  claim if succeeds { not (result.is_shinc and result.is_shex) }
  claim if succeeds and has_half_despatch { result.despatch == result.demurrage / 2 }

  // Laytime is never clamped or rounded into its range.
  claim if kept(statements, :laytime)?.value is some(:minutes(minutes)) {
    if minutes % 60 == 0 and 12 * 60 <= minutes <= 240 * 60 {
      if succeeds { result.laytime * 60 == minutes }
    } else {
      fails FieldError { field: "laytime", .. }
    }
  }

  read<Sample>(recap).terms
}
