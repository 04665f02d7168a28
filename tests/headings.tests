// Each amount goes to its own heading, and to no other.

import ./desk { Settled, settled }

test "the laytime after a rate's heading isn't a second rate" {
  expect settled("USD 12,000 DEM 72 HRS SHINC")
    == Settled { laytime: 72, demurrage: 1_200_000, flags: [:shinc] }
}
