// FD&D is the ship's freight, demurrage and defence insurance, and says nothing about despatch.

import ./desk { Settled, settled, unrecognised }

test "FD&D isn't free despatch" {
  text = "P&I: GARD / FD&D: GARD\nDEM USD 4,500 PDPR"
  expect settled(text) == Settled { demurrage: 450_000, flags: [:pro_rata] }
  expect settled("{text}, DESP USD 2,000")
    == Settled { demurrage: 450_000, despatch: 200_000, flags: [:pro_rata] }
  expect unrecognised("{text}, DESP USD 2,000") == "P&I|GARD|FD&D|GARD"
}

test "FD & D doesn't conflict with half despatch" {
  expect settled("FD & D: GARD\nDEM USD 4,500.01 DHD")
    == Settled { demurrage: 450_001, despatch: 225_000, flags: [:half_despatch] }
}

test "a plain FD is free despatch" {
  after = each("", " AND DESP NIL", " & D/A FOR OWNERS", "\n& D", " AND\nD. COMMISSION", ", D")
  expect settled("DEM USD 4,500 FD{after}")
    == Settled { demurrage: 450_000, despatch: 0, flags: [:free_despatch] }
}

test "naming the cover changes no term, even in the middle of a line" {
  cover = each("FD&D", "FD & D", "FD+D", "FD AND D")
  (before, after) = each(
    ("", "\nLAYTIME 72 HRS"),
    ("DEM 4,500", "DESP 2,000"),
    ("DEM USD 4,500 DHD", ""),
    ("DEM USD 4,500 FD", ""),
    ("3 WWD", ", DEM 100"),
    ("LAYTIME 3 DAYS 6 HRS", "SHEX"),
  )

  expect settled("{before} {cover}: GARD {after}") == settled("{before} {after}")
}
