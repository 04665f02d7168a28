// Rule 19: blanks around the slash of a pair of rates never change which end gets them.

import ./voyage { Agreed, ends, unasked }

const at_loadport = "DEM/DESP USD 12,000 / USD 6,000 AT LOADPORT"
const loading = Agreed { demurrage: 1_200_000, despatch: 600_000 }
const discharging = Agreed { demurrage: 1_000_000, despatch: 500_000 }

test "a pair of rates before a name is that end's alone" {
  expect ends(at_loadport) == (loading, Agreed {})
  expect unasked(at_loadport, :discharging).count("USD 12,000 / USD 6,000") == 2
  expect ends("{at_loadport}\nDEM/DESP USD 10,000 / USD 5,000 AT DISPORT") == (loading, discharging)
}

test "a slash between other sums still parts the ends" {
  expect ends(each("DEM LOAD", "DEM/DESP AT LOADPORT") + " USD 12,000 / USD 10,000 AT DISPORT")
    == (Agreed { demurrage: 1_200_000 }, Agreed { demurrage: 1_000_000 })
  expect ends("USD 12,000 DEM / DESP USD 6,000 / USD 450,000 FREIGHT AT LOADPORT")
    == (loading, loading)
  expect ends("DEM/DESP USD 12,000 / 72 HRS AT LOADPORT").1 == Agreed { demurrage: 1_200_000 }
}
