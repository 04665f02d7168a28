// Rule 5 holds for amounts that can't be used too, which a record that doesn't ask for them is told
// of.

import ./desk { conflicts_in }

test "two laytimes that can't be used conflict if their units differ" {
  expect conflicts_in("48/72 RUNNING DAYS, 48/72 RUNNING HOURS") == [:laytime]
}

test "one rate in another currency is no conflict, however the currency is written" {
  expect conflicts_in("DEM EUR 500, DEM €500").is_empty()
}
