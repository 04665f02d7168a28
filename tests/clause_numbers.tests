// Rule 12: a clause's number never becomes an amount in the record, or a conflict in its list.

import recap { read }

import ./desk { AnyRecap, Settled, settled, unrecognised }

fn listed_with_lines(text: Str) -> List<(Text, Int)> {
  read<AnyRecap>(text).unrecognised.map(quote => (quote.text, quote.line))
}

test "a clause's number isn't a laytime" {
  text = "11. LAYTIME 72 HRS\n12. WWD SHEX"
  expect settled(text) == Settled { laytime: 72, flags: [:shex, :weather_working_days] }
  expect listed_with_lines(text) == [("11", 1), ("12", 2)]
}

test "a numbered line gives nothing to the heading above it" {
  text = "DEMURRAGE\n10) USD 15,000"
  expect settled(text) == Settled {}
  expect unrecognised(text) == "DEMURRAGE|10|USD|15,000"
}

test "the rest of a numbered line is read" {
  text = "1) 72 HRS SHINC\n2) USD 15,000 PDPR DEM\n3) DHD"
  expect settled(text) == Settled {
    laytime: 72,
    demurrage: 1_500_000,
    despatch: 750_000,
    flags: [:shinc, :half_despatch, :pro_rata],
  }

  expect unrecognised(text) == "1|2|3"
}

test "any other figure that starts a line is still an amount" {
  (text, hours) = each(("3.5 WWD SHEX", 84), ("12 WWD SHEX", 288))
  expect settled(text) == Settled { laytime: hours, flags: [:shex, :weather_working_days] }
}
