// The period of a demurrage or despatch rate says nothing about the laytime's kind of day.

import ./desk { Settled, settled, unrecognised }

test "demurrage per running day leaves the laytime in weather working days" {
  rate = "DEMURRAGE USD 19,000 PER RUNNING DAY OR PRO RATA"
  text = each("{rate}\nLAYTIME 8 WWD SHINC", "LAYTIME 8 WWD SHINC\n{rate}")
  expect settled(text) == Settled {
    laytime: 192,
    demurrage: 1_900_000,
    flags: [:shinc, :weather_working_days, :pro_rata],
  }

  expect unrecognised(text) == ""
}

test "a running hour is an hour, and a working day is listed" {
  text = "DEM USD 625 PER RUNNING HOUR\nDESP USD 2,000 PER WORKING DAY"
  expect settled(text) == Settled { demurrage: 1_500_000, despatch: 200_000 }
  expect unrecognised(text) == "WORKING DAY"
}

test "laytime and loading rates still give the kind of day" {
  expect settled("LAYTIME 72 RUNNING HOURS") == Settled { laytime: 72, flags: [:running_days] }

  text = each(
    "LOAD 8,000 MT PWWD DEM USD 100",
    "LOAD 8,000 PWWD DEM USD 100",
    "DEM USD 100 LOAD 8,000 MT PER WWD",
    "DEM USD 100 DHD 8,000 PWWD",
    "DEM USD 100 / 8,000 MT PWWD",
    "DEM USD 100 PDPR 3 WWD",
    "DEM USD 100 PDPR WWD",
    "DEM USD 100 PDPR\nPWWD 8,000 MT",
    "DEM USD 100, PWWD",
  )

  expect settled(text).flags.has(:weather_working_days)
}
