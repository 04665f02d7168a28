// Recaps in which the rules of several subjects meet.

import ./desk { Settled, settled, unrecognised }
import ./voyage { ends, listed, unasked }

test "a pair of cargo rates in thousands gives each end its laytime" {
  text = "CARGO 45K MT\nL/D 7.5K/4.5K MT PWWD SHEX"
  both = Settled { cargo: 45_000_000, flags: [:shex, :weather_working_days] }
  expect ends(text)
    == (
      Settled { ..both, rate: 7500, laytime: 8640 },
      Settled { ..both, rate: 4500, laytime: 14_400 },
    )

  expect listed(text) == ""
}

test "one end has a pair of hourly rates, and the other half despatch" {
  expect ends("LOAD DESP/DEM USD 250/500 PER HOUR\nDISCH DEM USD 9,999.99 DHD")
    == (
      Settled { demurrage: 1_200_000, despatch: 600_000 },
      Settled { demurrage: 999_999, despatch: 499_999, flags: [:half_despatch] },
    )
}

test "a second sum keeps its heading above a line of freight" {
  text = "DEM L/D USD 28,000 / USD 25,000 DESP\nUSD 450,000 FREIGHT"
  both = Settled { demurrage: 2_800_000, despatch: 2_500_000 }
  expect ends(text) == (both, both)
  expect listed(text) == "USD|450,000|FREIGHT"
}

test "no kind of no reaches into the next numbered clause" {
  text = "1) WHETHER IN BERTH OR NOT\n2) LIGHTERAGE NOT ALLOWED\n3) 96 HRS SSHEX EIU\n"
    + "4) USD 750 PER HOUR DEM\n5) DESPATCH: NONE"
  expect settled(text) == Settled {
    laytime: 96 * 60,
    demurrage: 1_800_000,
    despatch: 0,
    flags: [:sshex, :even_if_used, :free_despatch],
  }

  expect unrecognised(text) == "1|WHETHER|IN|BERTH|OR|NOT|2|LIGHTERAGE|NOT|3|4|5"
}

test "an answer is for the end that its own clause names, or else for both" {
  text = "LOAD 2 DAYS SHINC, REVERSIBLE NOT ALLOWED\n"
    + "DISCH 3 DAYS SHEX, DESPATCH AT DISPORT: NONE\nDEM USD 9,000"
  expect ends(text)
    == (
      Settled { laytime: 2880, demurrage: 900_000, flags: [:shinc, :non_reversible] },
      Settled {
        laytime: 4320,
        demurrage: 900_000,
        despatch: 0,
        flags: [:shex, :free_despatch, :non_reversible],
      },
    )

  expect listed(text) == ""
}

test "terms after the second name in a clause are that end's alone" {
  text = "CARGO 50,000 MT\nLOAD 8,000 MT SHINC - DISCH 5,000 MT SHEX - DEM USD 15,000 DHD"
  expect ends(text)
    == (
      Settled { laytime: 9000, cargo: 50_000_000, rate: 8000, flags: [:shinc] },
      Settled {
        laytime: 14_400,
        cargo: 50_000_000,
        rate: 5000,
        demurrage: 1_500_000,
        despatch: 750_000,
        flags: [:shex, :half_despatch],
      },
    )

  expect unasked(text, :loading) == "DISCH 5,000 MT|SHEX|DEM USD 15,000|DHD"
}

test "working hours give the length of a cargo rate's day, a laytime's and a demurrage rate's" {
  text = "CARGO 48,000 MT\nLOAD 8,000 MT PWWD OF 24 WORKING HOURS SHEX\n"
    + "DISCH 3 DAYS OF 24 WORKING HOURS SHINC\nDEM USD 100 PER DAY OF 24 WORKING HOURS"
  both = Settled { cargo: 48_000_000, demurrage: 10_000 }
  expect ends(text)
    == (
      Settled { ..both, rate: 8000, laytime: 8640, flags: [:shex, :weather_working_days] },
      Settled { ..both, laytime: 4320, flags: [:shinc] },
    )

  expect listed(text) == "24|WORKING HOURS"
}

test "a heading that's alone in its clause takes the next line's amount" {
  expect settled("USD 500 DEM / DESP\nUSD 450,000 FREIGHT")
    == Settled { demurrage: 50_000, despatch: 45_000_000 }
  expect settled("USD 500 DEM/DESP\nUSD 450,000 FREIGHT") == Settled { demurrage: 50_000 }
}
