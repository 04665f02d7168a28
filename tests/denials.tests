// Rule 13: a term that's answered ": NO" never sets its own flag.

import recap { Quote, read }

import ./desk { Desk, Settled, settled }

test "an answer of NO doesn't set the flag that it denies" {
  text = "LAYTIME 72 HRS\nREVERSIBLE: NO\nSHINC: NO"
  expect settled(text) == Settled { laytime: 72, flags: [:non_reversible] }
  expect read<Desk>(text).unrecognised == [Quote { text: "SHINC: NO", line: 3 }]
}

test "a YES, or a NO that starts a term of its own, leaves the flag set" {
  expect settled("LAYTIME 72 HRS REVERSIBLE: YES") == Settled { laytime: 72, flags: [:reversible] }
  expect settled("LAYTIME 72 HRS SHINC: NO DESPATCH")
    == Settled { laytime: 72, despatch: 0, flags: [:shinc, :free_despatch] }
}
