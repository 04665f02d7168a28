// Rule 5 holds for amounts that can't be used too, which a record that doesn't ask for them is told
// of.

import ./desk { conflicts_in }

test "two laytimes that can't be used conflict if their units differ" {
  expect conflicts_in("48/72 RUNNING DAYS, 48/72 RUNNING HOURS") == [:laytime]
}

test "one rate in another currency is no conflict, however the currency is written" {
  expect conflicts_in("DEM EUR 500, DEM €500").is_empty()
}

// The spellings in a row mean the same, and no two rows do.
const times: List<Str> = [
  "48/72 HRS|48/72 HOURS|48/72 RUNNING HOURS|48/72 CONSEC HRS|48/72 RH",
  "48/72 DAYS|48/72 DAY|48/72 RUNNING DAYS",
  "48/96 HRS|48/96 HOUR",
]

const rates: List<Str> = [
  "EUR 500 PER DAY|€500 PER RUNNING DAY|EUROS 500/DAY",
  "EUR 500 PER HOUR|€500 PER RUNNING HOUR|EURO 500/HR",
  "GBP 500 PER DAY|£500/DAY",
  "CAD 500 PER DAY|CAD 500/DAY",
  "AUD 500 PER DAY",
  "USD 12.500 PER DAY|$12.500/DAY|US$ 12.500 PER DAY",
]

test "two amounts that can't be used conflict exactly when they mean different things" {
  (heading, rows) = each(("LAYTIME", times), ("DEM", rates), ("DESP", rates))
  for row in rows {
    for other_row in rows {
      for one in row.split('|') {
        for other in other_row.split('|') {
          text = "{heading} {one}, {heading} {other}"
          expect (text, conflicts_in(text).is_empty()) == (text, row == other_row)
        }
      }
    }
  }
}
