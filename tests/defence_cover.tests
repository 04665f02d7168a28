// FD&D is the ship's freight, demurrage and defence insurance, and says nothing about despatch.

import ./desk { Settled, settled, unrecognised }

test "FD&D isn't free despatch" {
  text = "P&I: GARD / FD&D: GARD\nDEM USD 4,500 PDPR"
  expect settled(text) == Settled { demurrage: 450_000, flags: [:pro_rata] }
  expect settled("{text}, DESP USD 2,000")
    == Settled { demurrage: 450_000, despatch: 200_000, flags: [:pro_rata] }
  expect unrecognised("{text}, DESP USD 2,000") == "P&I|GARD|FD&D|GARD"
}

test "FD & D doesn't conflict with half despatch" {
  expect settled("FD & D: GARD\nDEM USD 4,500.01 DHD")
    == Settled { demurrage: 450_001, despatch: 225_000, flags: [:half_despatch] }
}

test "a plain FD is free despatch" {
  after = each("", " AND DESP NIL", " & D/A FOR OWNERS", "\n& D", " AND\nD. COMMISSION", ", D")
  expect settled("DEM USD 4,500 FD{after}")
    == Settled { demurrage: 450_000, despatch: 0, flags: [:free_despatch] }
}
