// After a name for both ends, a slash gives each its own time or cargo rate.

import recap { End, FieldError }

import ./desk { Settled, settled }
import ./voyage { ends, laytimes, listed, unasked }

const cargo = "CARGO 50,000 MT\n"

test "a pair of tonnages gives each end a figure" {
  text = "50,000 MT 10 PCT MOLOO WHEAT\nL/D 10,000/5,000 MT PWWD SSHEX"
  both = Settled { cargo: 50_000_000, flags: [:sshex, :weather_working_days] }
  expect ends(text)
    == (
      Settled { ..both, laytime: 7200, rate: 10_000 },
      Settled { ..both, laytime: 14_400, rate: 5000 },
    )

  expect listed(text) == "10|PCT|MOLOO|WHEAT"
  expect unasked(text, :loading) == "L/D 10,000/5,000 MT PWWD"
}

test "figures pair in the order named, however they're written" {
  shape = each("</> MT PD", "< / > MT SHINC", "RATE </> PWWD", "</ > SHEX", "TERMS </> MT/24 HRS")
  (high, low) = each(("10,000", "5,000"), ("10K", "5K"), ("10", "5K"), ("10,000", "5K"))
  pair = shape.replace("<", high).replace(">", low)
  expect laytimes("{cargo}LOAD/DISCH {pair}") == (7200, 14_400)
  expect laytimes("{cargo}DISCH & LOAD {pair}") == (14_400, 7200)
}

test "a pair of times gives each end a figure" {
  text = each(
    "LOAD/DISCH 36/48 HRS",
    "DISCH AND LOAD: 48 / 36 HRS",
    "LAYTIME L/D 1.5/2 DAYS",
    "L/D LAYTIME 36/48 HRS",
    "L/D 36/48 HRS LAYTIME",
  )

  expect ends(text) == (Settled { laytime: 2160 }, Settled { laytime: 2880 })
  expect listed(text) == ""
}

test "a figure of a pair that can't be used is an error for its own end alone" {
  text = cargo + each("L/D 8.000/6,000 MT PD", "L/D 0/6,000 MT PD", "L/D 1,5/200 HRS")
  expect settled(text, :loading) fails FieldError { field: "laytime", .. }
  expect settled(text, :discharging).laytime == 12_000
}

test "a pair's days have one length" {
  expect laytimes("L/D 2/3 WWD OF 24 HRS SHINC") == (2880, 4320)
  expect settled(
    cargo + each("L/D 2/3 WWD OF 8 HRS", "L/D 2/3 MT PD OF 8 HRS"),
    each(End.all),
  ) fails FieldError { field: "laytime", problem: :unreadable, .. }
}

test "no other figures pair" {
  text =
    each("LAYTIME 36/48 HRS L/D", "L/D, LAYTIME 36/48 HRS", "L/D 2/3/4 DAYS", "L/D 2/3 DAYS 12 HRS")
  expect laytimes(text) == (none, none)
  expect unasked(text, :loading).contains("/")

  expect ends("TT L/D 6 / 24 HRS SHINC") == (Settled {}, Settled {})
  expect listed("TT L/D 6 / 24 HRS SHINC") == "TT|6 / 24|HRS|SHINC"
  expect settled("L/D DEM USD 5 / 8,000 MT PD", :loading) == Settled { demurrage: 500 }
  expect settled("DEM/DESP L/D USD 5/2", :loading) == Settled { demurrage: 500, despatch: 200 }
}

test "each end has a side of the slash, with the terms that are there" {
  text = cargo
    + each(
      "LOAD/DISCH 10,000 MT SHINC#5,000 MT SHEX",
      "DISCH/LOAD 5,000 MT SHEX#10,000 MT SHINC",
      "L/D 10000 SHINC#5000 SHEX",
      "L/D 10,000 MT/DAY SHINC#5,000 MT/24 HRS SHEX",
      "L/D 10,000 MT PD, SHINC#5,000 MT PD, SHEX",
      "L/D 10,000 MT SHINC#5,000 MT SHEX AT DISPORT",
      "L/D QTY 50,000 MT AT 10,000 MT SHINC#5,000 MT SHEX",
    ).replace("#", each("/", " / "))

  expect ends(text)
    == (
      Settled { laytime: 7200, cargo: 50_000_000, rate: 10_000, flags: [:shinc] },
      Settled { laytime: 14_400, cargo: 50_000_000, rate: 5000, flags: [:shex] },
    )

  expect listed(text) == ""
}

test "times have sides likewise, and what comes before the first is for both" {
  slash = each("/", " / ")
  expect laytimes("{each("L/D", "LAYTIME L/D")} 1 DAY 12 HRS{slash}48 HRS") == (2160, 2880)
  expect ends("DEM USD 5 L/D LAYTIME 2 DAYS SHEX/UU{slash}3 WWD SHINC")
    == (
      Settled { laytime: 2880, demurrage: 500, flags: [:shex, :unless_used] },
      Settled { laytime: 4320, demurrage: 500, flags: [:shinc, :weather_working_days] },
    )

  expect ends("TT L/D 6 HRS SHINC{slash}24 HRS SHEX") == (Settled {}, Settled {})
}

test "a hatch before a pair is about both sides, and one in a side is about that side" {
  expect settled("{cargo}L/D PER HATCH 1,000 MT PD / 800 MT PD", each(End.all)) fails FieldError {
    field: "laytime",
    ..,
  }

  expect settled("{cargo}L/D 8,000 MT PD / 800 MT PD PER HATCH", :loading).laytime == 9000
}

test "a slash before anything else makes no sides" {
  after = each("12 HRS TT", "50,000 MT 10% MOLOO", "DEM USD 5", "UU")
  expect laytimes("{cargo}L/D 8,000 MT SHINC / {after}") == (9000, 9000)
  expect laytimes("L/D 72 HRS / 36 HRS SHINC LOAD") == (2160, none)
}

test "CQD alone on either side of the slash is that end's side" {
  bare = Settled { cargo: 50_000_000 }
  first = "{cargo}L/D 8,000 MT SHINC / CQD"
  expect ends(first) == (Settled { ..bare, laytime: 9000, rate: 8000, flags: [:shinc] }, bare)

  second = "{cargo}L/D CQD / 5,000 MT SHINC"
  expect ends(second) == (bare, Settled { ..bare, laytime: 14_400, rate: 5000, flags: [:shinc] })
  expect (listed(first), listed(second)) == ("CQD", "CQD")
}

test "CQD makes no sides with other words, or beside anything but a time or tonnes" {
  expect laytimes("{cargo}L/D 8,000 MT SHINC / CQD {each("SHINC", "DEM USD 5")}") == (9000, 9000)
  expect ends("L/D CQD / DEM USD 5") == (Settled { demurrage: 500 }, Settled { demurrage: 500 })
  expect ends("L/D CQD / 12 HRS TT") == (Settled {}, Settled {})
  expect ends("L/D SHINC / CQD") == (Settled { flags: [:shinc] }, Settled { flags: [:shinc] })
}

test "an end that's CQD gets nothing, and the other reads as it does by itself" {
  end = each(End.all)
  slash = each("/", " / ")
  gap = each("\n", ", ", " / ")
  for lead in ["", "LAYTIME "] {
    for side in ["8,000 MT SHINC", "8000 SHEX UU", "500 MT/HR", "48 HRS", "3 WWD OF 24 HRS SHEX"] {
      alone = ends("{cargo}{lead}{end.name} {side}\nDEM USD 5")
      for cqd in ["CQD", "c.q.d.", "AT CQD"] {
        for words in [
          "{end.name}/{end.other().name} {side}{slash}{cqd}",
          "{end.other().name} AND {end.name}: {cqd}{slash}{side}",
        ] {
          text = "{cargo}{lead}{words}{gap}DEM USD 5"
          expect (text, ends(text)) == (text, alone)
          expect (text, listed(text).upper_ascii().count("Q")) == (text, 1)
        }
      }
    }
  }
}
