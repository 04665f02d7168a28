// Where a clause ends decides whose an amount is, so each way to end one has to read the same.

import ./desk { Settled, settled }

test "a notice's time isn't the laytime when the notice is in initials" {
  matter = each("N.O.R.", "T.T.")
  expect settled("{matter} 6 HRS SHINC\nLAYTIME 72 HRS SHEX")
    == Settled { laytime: 72, flags: [:shex] }
}

test "hours after days in initials are part of the laytime" {
  expect settled("LAYTIME 3 W.W.D. 12 HRS").laytime == 84
}
