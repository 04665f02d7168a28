// Rule 20: no part of a number such as "2 1/2" ever becomes a laytime.

import ./voyage { Agreed, ends, laytimes, listed }

test "two and a half days for both ends are listed, and are neither end's" {
  (number, entries) = each(("2 1/2", "2|1/2"), ("2-1/2", "2-1/2"))
  text = "LAYTIME L/D {number} DAYS SHINC"
  expect ends(text) == (Agreed { flags: [:shinc] }, Agreed { flags: [:shinc] })
  expect listed(text) == "LAYTIME|{entries}|DAYS"
}

test "a fraction by itself is still a pair, even after a rate" {
  expect laytimes("L/D 2/3 DAYS SHINC") == (2880, 4320)
  expect laytimes("L/D 1/2 DAY") == (1440, 2880)
  expect laytimes("L/D DEM USD 500 2/3 DAYS SHINC") == (2880, 4320)
}
