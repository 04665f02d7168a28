// Each amount goes to its own heading, and to no other.

import ./desk { Settled, settled }

test "the laytime after a rate's heading isn't a second rate" {
  expect settled("USD 12,000 DEM 72 HRS SHINC")
    == Settled { laytime: 72, demurrage: 1_200_000, flags: [:shinc] }
}

test "an amount reads the same on either side of its heading, whatever is measured next" {
  (heading, amount) = each(("DEM", "USD 500"), ("DESP", "USD 250 PDPR"), ("LAYTIME", "4 DAYS"))
  for next in ["72 HRS SHINC", "3 WWD", "8,000 MT PWWD", "2.5% COMM", "50,000 DWT"] {
    if heading == "LAYTIME" and next is "72 HRS SHINC" | "3 WWD" { continue }
    text = "{amount} {heading} {next}"
    expect (text, settled(text)) == (text, settled("{heading} {amount}, {next}"))
  }
}

test "a second rate after the heading is still a conflict, even if it can't be used" {
  second = each("USD 600", "EUR 500", "500 EUR", "USD 12.500", "USD 500 PER WEEK")
  expect settled("USD 500 DEM {second}") == Settled { demurrage: 50_000, conflicts: [:demurrage] }
}

test "a pair of rates isn't swapped" {
  text = each(
    "DESP/DEM USD 6,000 / 12,000",
    "DEM RATE / DESP RATE: USD 12,000 / 6,000",
    "USD 12,000 / USD 6,000 DEM/DESP",
  )

  expect settled(text) == Settled { demurrage: 1_200_000, despatch: 600_000 }
}
