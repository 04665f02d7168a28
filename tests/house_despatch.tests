// Rule 3: when despatch is half demurrage by default, its rate is still exactly half.

import recap { FieldError, Terms, read, read_end }

data Half { despatch: Int? = none, demurrage: Int? = none, is_half: Bool = true }

Half is Terms {
  may build
  despatch as :despatch(:cents_per_day)
  demurrage as :demurrage(:cents_per_day)
  is_half as :flag(:half_despatch)
}

test "half despatch by default halves the demurrage, and isn't listed" (cents: u32) {
  reading = read<Half>("DEM USD {cents / 100}.{Int(cents % 100).zero_pad(2)}")
  expect reading.terms == Half { demurrage: Int(cents), despatch: Int(cents) / 2 }
  expect reading.unasked.is_empty() and reading.conflicts.is_empty()
}

test "the recap's own despatch, or its no, comes before the default" {
  other = Half { demurrage: 1000, is_half: false }
  expect read<Half>("DEM USD 10 DESP USD 3").terms == Half { ..other, despatch: 300 }
  expect read<Half>("DEM USD 10 DESP USD 3").conflicts.is_empty()
  expect read<Half>("DEM USD 10 FD").terms == Half { ..other, despatch: 0 }
  expect read<Half>(each("DEM USD 10, DHD: NO", "DEM USD 10 NOT HALF DESPATCH")).terms == other
}

test "with no demurrage there's no despatch, and one that can't be used is an error" {
  expect read<Half>("").terms == Half {}
  expect read<Half>("DEM EUR 10") fails FieldError {
    field: "despatch",
    problem: :no_demurrage,
    stated: none,
  }
}

test "each end has half of its own demurrage" {
  text = "DEM LOAD USD 10 / DISCH USD 8\nLOAD DESP USD 1"
  expect read_end<Half>(text, :loading).terms
    == Half { demurrage: 1000, despatch: 100, is_half: false }
  expect read_end<Half>(text, :discharging).terms == Half { demurrage: 800, despatch: 400 }
}

data Coaster { demurrage: u16 = 3000, despatch: u16 = 7, is_half: Bool? = true }

Coaster is Terms {
  may build
  demurrage as :demurrage(:dollars_per_day)
  despatch as :despatch(:dollars_per_day)
  is_half as :flag(:half_despatch)
}

test "it halves a default demurrage too, and comes before the rate's own default" {
  expect read<Coaster>("").terms == Coaster { despatch: 1500 }
  expect read<Coaster>("DEM USD 10").terms == Coaster { demurrage: 10, despatch: 5 }
  expect read<Coaster>("HD: NO").terms == Coaster { is_half: none }
  expect read<Coaster>("DEM USD 11") fails FieldError { field: "despatch", problem: :not_whole, .. }
}

data Tanker { despatch: Int, is_free: Bool = true, is_half: Bool = false }

Tanker is Terms {
  may build
  despatch as :despatch(:cents_per_day)
  is_free as :flag(:free_despatch)
  is_half as :flag(:half_despatch)
}

test "free despatch by default is a rate of 0" {
  expect read<Tanker>(each("", "DEM USD 10")).terms == Tanker { despatch: 0 }
  expect read<Tanker>("DEM USD 10 DHD").terms
    == Tanker { despatch: 500, is_free: false, is_half: true }
  expect read<Tanker>("FD: NO") fails FieldError { field: "despatch", problem: :missing, .. }
}

data Either { demurrage: Int, despatch: Int, is_half: Bool = true, is_free: Bool }

Either is Terms {
  may build
  demurrage as :demurrage(:cents_per_day)
  despatch as :despatch(:cents_per_day)
  is_half as :flag(:half_despatch)
  is_free as :flag(:free_despatch)
}

test "a despatch heading that's answered no is free despatch, and not the house's half" {
  reading = read<Either>("DEM USD 12,000\nDESPATCH{each(": NO", ": NONE", " NOT ALLOWED")}")
  expect reading.terms
    == Either { demurrage: 1_200_000, despatch: 0, is_half: false, is_free: true }
  expect reading.unrecognised.is_empty() and reading.conflicts.is_empty()
}

test "no other answer to a despatch heading is read" {
  answer = each(" - NO", " NONE", ": NONE AGREED", ":\nNO", ": N")
  expect read<Either>("DEM USD 10\nDESPATCH{answer}").terms.despatch == 500
}
