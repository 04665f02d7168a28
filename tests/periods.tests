// The period of a demurrage or despatch rate says nothing about the laytime's kind of day.

import recap { Terms, read }

import ./desk { Settled, settled, unrecognised }

test "demurrage per running day leaves the laytime in weather working days" {
  rate = "DEMURRAGE USD 19,000 PER RUNNING DAY OR PRO RATA"
  text = each("{rate}\nLAYTIME 8 WWD SHINC", "LAYTIME 8 WWD SHINC\n{rate}")
  expect settled(text) == Settled {
    laytime: 192 * 60,
    demurrage: 1_900_000,
    flags: [:shinc, :weather_working_days, :pro_rata],
  }

  expect unrecognised(text) == ""
}

test "a running hour is an hour, and a working day is listed" {
  text = "DEM USD 625 PER RUNNING HOUR\nDESP USD 2,000 PER WORKING DAY"
  expect settled(text) == Settled { demurrage: 1_500_000, despatch: 200_000 }
  expect unrecognised(text) == "WORKING DAY"
}

test "laytime and loading rates still give the kind of day" {
  expect settled("LAYTIME 72 RUNNING HOURS") == Settled { laytime: 72 * 60, flags: [:running_days] }

  text = each(
    "LOAD 8,000 MT PWWD DEM USD 100",
    "LOAD 8,000 PWWD DEM USD 100",
    "DEM USD 100 LOAD 8,000 MT PER WWD",
    "DEM USD 100 DHD 8,000 PWWD",
    "DEM USD 100 / 8,000 MT PWWD",
    "DEM USD 100 PDPR 3 WWD",
    "DEM USD 100 PDPR WWD",
    "DEM USD 100 PDPR\nPWWD 8,000 MT",
    "DEM USD 100, PWWD",
    "DEM PAYABLE IN USD\n8,000 PWWD",
  )

  expect settled(text).flags.has(:weather_working_days)
}

// Each has the words that it leaves unrecognised, and how many of it make a day.
const periods: List<(Str, Str, Int)> = [
  (" PER RUNNING DAY", "", 1),
  ("/consecutive day", "", 1),
  (" PER RUNNING HOUR", "", 24),
  ("\nPER RH", "", 24),
  (" PER WORKING DAY", "WORKING DAY", 1),
  (" / WD", "WD", 1),
  (" PER WORKING HOUR", "WORKING HOUR", 24),
  (" PER WEATHER WORKING DAY", "WEATHER WORKING DAY", 1),
  (" per w.w.d", "w.w.d", 1),
  (" PER WEATHER WORKING HOUR", "WEATHER WORKING HOUR", 24),
  (" PWWD", "PWWD", 1),
  ("/PWWD", "PWWD", 1),
  (".-\nPWWD", "PWWD", 1),
  (" PER DAY PWWD", "PWWD", 1),
  (" PER RUNNING DAY OF 24 CONSECUTIVE HOURS", "24|CONSECUTIVE HOURS", 1),
  (" PER DAY OF\n24 RUNNING HOURS", "24|RUNNING HOURS", 1),
  (" PWWD OF 24 RUNNING HOURS", "PWWD|24|RUNNING HOURS", 1),
]

const laytimes: List<(Str, Settled)> = [
  ("", Settled {}),
  ("LAYTIME 3 DAYS", Settled { laytime: 72 * 60 }),
  ("72 RUNNING HOURS", Settled { laytime: 72 * 60, flags: [:running_days] }),
  ("LAYTIME 3 WD", Settled { laytime: 72 * 60, flags: [:working_days] }),
  ("3 WWD", Settled { laytime: 72 * 60, flags: [:weather_working_days] }),
]

test "whatever a rate's period, it gives the figure, and only laytime gives the kind of day" {
  heading = each("DEM USD ", "DEM ", "DESP $", "DEM/DESP USD 100/", "DEM/DESP USD 100 / USD ")
  for (period, listed, in_day) in periods {
    rate = "{heading}100{period} OR PRO RATA"
    for (laytime, alone) in laytimes {
      expected = Settled {
        ..alone,
        demurrage: if heading.starts_with("DEM") { 10_000 * in_day } else { none },
        despatch: if heading.contains("DESP") { 10_000 * in_day } else { none },
        flags: alone.flags + [:pro_rata],
      }

      for text in ["{rate}\n{laytime}", "{laytime}; {rate}"] {
        expect (text, settled(text), unrecognised(text)) == (text, expected, listed)
      }
    }
  }
}

// This record asks for no rate, so it's filled even if a rate can't be used.
data KindOfDay { laytime: Int?, is_running: Bool? }

KindOfDay is Terms {
  may build
  laytime as :laytime(:hours)
  is_running as :flag(:running_days)
}

test "a period is never the laytime's, wherever it stands and even if its rate isn't read" {
  shape = each(
    "DEM#USD 100",
    "USD 100# DEM",
    "USD 100 DEM#",
    "DEM EUR 100#",
    "DEM USD 100 P.D.P.R.#",
    "DEM USD 100# / DESP USD 50#",
    "DEM/DESP USD 100# / USD 50#",
    "DEM USD 100 DHD WTS BENDS#",
    "DESP HALF DEM#",
    "DEMURRAGE AT LOADPORT USD 12K#",
    "DESPATCH TO BE PAID AT 50 USD#",
  )

  for (period, listed) in [
    (" PER RUNNING DAY ", ""),
    (" PER 24 RUNNING HOURS ", ""),
    (" PER WORKING DAY ", "WORKING DAY"),
    (" PER WWD OF 24 RUNNING HOURS ", "WWD"),
    (" PWWD ", "PWWD"),
  ] {
    text = shape.replace("#", period)
    reading = read<KindOfDay>(text)
    expect (text, reading.terms) == (text, KindOfDay { laytime: none, is_running: none })
    if not listed.is_empty() {
      expect reading.unrecognised.count(quote => quote.text == listed) == shape.count("#")
    }
  }
}

test "a period after an unknown word may be a loading rate's, as the README says" {
  expect settled(each("DEM USD 500 NET PWWD", "DEM USD 500 LOAD PWWD")).flags
    == [:weather_working_days]
}

test "a loading rate under the heading of demurrage still gives the kind of day" {
  expect read<KindOfDay>("LAYTIME AND DEMURRAGE\n8,000 MT PWWD").terms.is_running == false
}
