import ./scan { scan }

fn conflicts_in(recap: Str) -> List<Text> {
  conflicts(scan(recap).statements).map(conflict => {
    others = conflict.others.map(quote => quote.text).join(", ")
    "{conflict.term.name}: {conflict.kept.text} over {others}"
  })
}

test "the first statement is kept, and each one that differs is listed" {
  expect conflicts_in("SHINC, LAYTIME 72 HRS, SHEX, SHINC, LAYTIME 4 DAYS, FHEX")
    == ["laytime: LAYTIME 72 HRS over LAYTIME 4 DAYS", "day_counting: SHINC over SHEX, FHEX"]
}

test "one value written in two ways is no conflict" {
  recap = each(
    "LAYTIME 72 HRS, LAYTIME 3 DAYS",
    "DEM USD 12,000, DEM $500 PER HOUR",
    "SHINC, Sundays and holidays included",
    "DEM USD 100.01, DESP USD 50, DHD",
    "FREE DESPATCH, DESP USD 0",
    "DHD, HALF DESPATCH",
  )

  expect conflicts_in(recap).is_empty()
}

test "half despatch is kept over any other, even an earlier one" {
  expect conflicts_in("DEM USD 100, DESP USD 40, FD, DHD") == ["despatch: DHD over DESP USD 40, FD"]
}

test "values that can't be read conflict unless they're written alike" {
  expect conflicts_in("DEM EUR 100, DEMURRAGE eur 100").is_empty()
  expect conflicts_in("DEM EUR 100, DEM EUR 200") == ["demurrage: DEM EUR 100 over DEM EUR 200"]
  expect conflicts_in("DEM USD 100, DEM EUR 100") == ["demurrage: DEM USD 100 over DEM EUR 100"]
}
