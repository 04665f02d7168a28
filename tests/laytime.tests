// Rule 12: a laytime that's worked out is within half a minute of cargo divided by rate.

import recap { Conflict, End, FieldError, Quote, Terms, read, read_end }

import ./desk { Desk, Settled, error_for, outcome, settled }
import ./voyage { ends, laytimes, listed, unasked }

const cargo = "CARGO 50,000 MT\n"

const fixture =
  "CARGO 50,000 MT\nLOAD 8,000 MT PWWD SHEX EIU / DISCH 7,000 MT PWWD SHINC\nDEM USD 16,000 DHD"

test "each end's laytime is worked out from the cargo and its own rate" {
  text = each(
    fixture,
    fixture.replace(" / ", "/"),
    fixture.replace(" / ", " "),
    fixture.replace(" SHEX", ", SHEX"),
    fixture.replace(" SHEX", ", SHEX").replace(" / ", "/"),
  )

  both = Settled { cargo: 50_000_000, demurrage: 1_600_000, despatch: 800_000 }
  expect ends(text)
    == (
      Settled {
        ..both,
        laytime: 9000,
        rate: 8000,
        flags: [:shex, :weather_working_days, :even_if_used, :half_despatch],
      },
      Settled {
        ..both,
        laytime: 10_286,
        rate: 7000,
        flags: [:shinc, :weather_working_days, :half_despatch],
      },
    )

  expect listed(text) == ""
  expect unasked(text, :loading) == "DISCH 7,000 MT PWWD|PWWD|SHINC"
}

test "no laytime is worked out for no end" {
  reading = read<Desk>(fixture)
  expect (reading.terms.laytime, reading.terms.cargo, reading.terms.rate) == (none, none, none)
  expect reading.terms.is_shex and settled(fixture).conflicts == [:day_counting]
}

test "laytime is worked out from the bill of lading's weight" {
  (end, minutes) = each((End.loading, 9422), (End.discharging, 10_768))
  terms = settled(fixture, end, 52_345_678)
  expect (terms.cargo, terms.laytime, terms.conflicts) == (52_345_678, minutes, [])
}

data Hours { laytime: Int }

Hours is Terms {
  may build
  laytime as :laytime(:hours)
}

data SixDays { laytime: Int } where laytime <= 144

SixDays is Terms {
  may build
  laytime as :laytime(:hours)
}

test "a laytime that's worked out has to fit its field's unit and range" {
  expect read_end<Hours>(fixture, :loading).terms.laytime == 150
  expect read_end<Hours>(fixture, :discharging) fails FieldError {
    field: "laytime",
    problem: :not_whole,
    stated: some(Quote { text: "DISCH 7,000 MT PWWD", line: 2 }),
  }

  expect read_end<SixDays>(fixture, :loading) fails FieldError {
    field: "laytime",
    problem: :out_of_range(_),
    ..,
  }
}

test "laytime is worked out from a rate in each place that one counts" {
  expect laytimes(cargo + each("8,000 MT/24 HRS SHINC BENDS", "LAYTIME: 8,000 MT WWD"))
    == (9000, 9000)
  expect ends("{cargo}LOAD 500 MT PER HOUR, DISCH 8000 SHINC")
    == (
      Settled { laytime: 6000, cargo: 50_000_000, rate: 12_000 },
      Settled { laytime: 9000, cargo: 50_000_000, rate: 8000, flags: [:shinc] },
    )

  expect settled("{cargo}SPEED 13 KNOTS ON 28 MT PER DAY", each(End.all))
    == Settled { cargo: 50_000_000 }
  expect laytimes("{cargo}LOAD 8,000 MT PWWD OF 24 HRS") == (9000, none)
  expect laytimes("{cargo}LAYTIME 72 HRS TTL\nLOAD 8,000 MT PD") == (9000, none)
}

test "half a minute is rounded up" {
  (tonnes, minutes) = each(("1,001", 501), ("1,000.999", 500), ("1,003", 502), ("0", 0))
  expect settled("QTY {tonnes} MT, LOAD 2,880 MT PD", :loading).laytime == minutes
}

const unusable: List<(Str, Str)> = [
  ("LOAD 8,000 MT PWWD", "no_cargo"),
  ("CARGO 50.000 MT\nLOAD 8,000 MT PWWD", "no_cargo"),
  ("CARGO 50,000 MT\nLOAD 0 MT PWWD", "zero_rate"),
  ("CARGO 50,000 MT\nLOAD 8,000 MT PWWD OF 8 HRS", "unreadable"),
  ("CARGO 50,000 MT\nLOAD 8,000 MT PD SHEX WWD OF 8 HRS", "unreadable"),
  ("CARGO 50,000 MT\nLOAD 8.000 MT PWWD", "unreadable"),
  ("CARGO 50,000 MT\nLOAD 1,000 MT PWWD PER HATCH", "wrong_unit"),
  ("CARGO 50,000 MT\nLOAD BY CRANE 1,000 MT PWWD", "wrong_unit"),
  ("CARGO 50,000 MT\nLOAD 1,000 MT/HOOK/DAY", "wrong_unit"),
  ("CARGO 50,000 MT\nLOAD 1,000 MT SHINC EACH GANG", "wrong_unit"),
  ("CARGO 9000000000000000 MT\nLOAD 0.0010 MT PD", "too_large"),
]

test "a rate that gives no laytime is an error for its own end" {
  (text, problem) = each(unusable)
  expect outcome(text, :loading) == "laytime {problem} []"
  expect read_end<Hours>("{text}\nDISCH 2 DAYS", :discharging).terms.laytime == 48
  expect read_end<Hours>(text, :discharging) fails FieldError { problem: :missing, .. }
}

test "a rate that gives no laytime is no error or conflict beside a stated time" {
  reading = read_end<Hours>("{each(unusable).0}\nLOAD 6 DAYS", :loading)
  expect reading.terms.laytime == 144 and reading.conflicts == []
}

test "an error says what keeps laytime from being worked out" {
  (text, message) = each(
    ("LOAD 8,000 MT PWWD", `"LOAD 8,000 MT PWWD" on line 1 has no cargo to work laytime out from`),
    (
      "QTY 5 MT, LOAD 0 MT PD",
      `"LOAD 0 MT PD" on line 1 is a rate of zero, which gives no laytime`,
    ),
    (
      "LOAD 5 MT PD OF 8 HRS",
      `"LOAD 5 MT PD OF 8 HRS" on line 1 can't be read as one exact amount`,
    ),
  )

  expect settled(text, :discharging).laytime is none
  expect error_for<Desk>(text, :loading) == "laytime: {message}"
}

test "another rate's day or gear doesn't matter" {
  other = each(" / DISCH 5 MT PWWD OF 8 HRS", " DISCH 5 MT PD PER HATCH", " DEM USD 5 PD OF 8 HRS")
  expect settled("{cargo}LOAD 8,000 MT PWWD{other}", :loading).laytime == 9000
}

test "a time that's stated for the end is kept, and conflicts if it differs" {
  text = "{cargo}LOAD 8,000 MT PD\nLOAD 6 DAYS"
  expect settled(text, :loading).laytime == 8640
  expect read_end<Desk>("{text}\nLOAD 7 DAYS", :loading).conflicts == [
    Conflict {
      term: :laytime,
      kept: Quote { text: "LOAD 6 DAYS", line: 3 },
      others: [Quote { text: "LOAD 8,000 MT PD", line: 2 }, Quote { text: "LOAD 7 DAYS", line: 4 }],
    },
  ]

  expect settled(text, :loading).conflicts == [:laytime]
  expect settled(text.replace("6 DAYS", "150 HRS"), :loading)
    == Settled { laytime: 9000, cargo: 50_000_000, rate: 8000 }
}
