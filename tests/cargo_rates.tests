import recap { End, FieldError, Term, Terms, read_end }

import ./desk { Nothing }
import ./voyage { listed }

type Rate = Int where it <= 20_000

// This has no laytime, so it's filled whether or not one can be worked out.
data Berth { rate: Rate?, cargo: Int?, is_wwd: Bool, is_running: Bool, is_shinc: Bool }

Berth is Terms {
  may build
  rate as :cargo_rate(:tonnes_per_day)
  cargo as :cargo(:tonnes)
  is_wwd as :flag(:weather_working_days)
  is_running as :flag(:running_days)
  is_shinc as :flag(:shinc)
}

fn berth(text: Str, end: End = :loading) -> Berth { read_end<Berth>(text, end).terms }

fn rates(text: Str) -> (Int?, Int?) { (berth(text).rate, berth(text, :discharging).rate) }

fn conflicts(text: Str) -> List<Term> {
  read_end<Berth>(text, :loading).conflicts.map(conflict => conflict.term)
}

test "a cargo rate is tonnes per day, in any spelling, or before a day-counting term" {
  period = each(
    " PER DAY",
    "/DAY",
    " / DAY",
    " P/DAY",
    " PD",
    " P/D",
    " DAILY",
    " A DAY",
    " PWWD",
    "/PWWD",
    " WWD",
    " PER WORKING DAY",
    "/24 HRS",
    " / 24 HRS",
    " PER 24 CONSECUTIVE HOURS",
    " PWWD OF 24 HRS",
    " PWWD OF 24 WORKING HOURS",
    " PER DAY (24 HRS)",
    " SSHEX",
    " FHINC",
  )

  text = "LOAD {each("12,000 MT", "RATE: 12K TONS")}{period} DISCH 5,000 MT{period}"
  expect rates(text) == (12_000, 5000)
  expect conflicts(text) == [] and listed(text) == ""
}

test "a cargo rate's PER may be on the next line, unless that's the other end's" {
  expect rates("LOAD 12,000 MT\nPER DAY") == (12_000, none)
  expect rates("LOAD 12,000 MT\nPER DAY DISCH 5,000 MT PD") == (none, 5000)
}

test "a cargo rate per hour is multiplied by 24" {
  period = each(" PER HOUR", "/HR", " P/HR", " PH", " PHR", " HOURLY", " PER RUNNING HOUR")
  expect rates("LOAD 500 MT{period}, DISCH 62.5 MT{period}") == (12_000, 1500)
  expect rates("LOAD 0.5K MT{period}") == (12_000, none)
}

test "a cargo rate counts only in a clause with a name, BENDS or LAYTIME" {
  for text in ["8,000 MT SHINC BENDS", "LAYTIME: 8,000 MT WWD", "8,000 MT PD L/D"] {
    expect rates(text) == (8000, 8000) and listed(text) == ""
  }

  expect rates("LOAD AT SANTOS 8,000 MT SHINC BENDS") == (8000, none)
  expect rates("LAYTIME:\nDISCH 8,000 MT PD") == (none, 8000)
  expect listed("LAYTIME:\nDISCH 8,000 MT PD") == ""

  text = each(
    "SPEED 13 KNOTS ON 28 MT PER DAY",
    "8,000 MT SHINC NOT BENDS",
    "LOAD 8,000 MT",
    "LOAD 8,000 MT, SHINC",
    "LOAD 8,000 MT PER WEEK",
    "LOAD USD 28 MT PD",
    "LOAD NOT 8,000 MT PD",
  )

  expect rates(text) == (none, none)
  expect listed(text).contains("MT")
}

test "a rate whose heading is negated is listed, without its name" {
  expect rates("NOT LAYTIME LOAD 8,000 MT PD") == (none, none)
  expect listed("NOT LAYTIME LOAD 8,000 MT PD") == "NOT LAYTIME|8,000|MT|PD"
}

test "MT may be left out straight after a name, before PWWD or a day-counting term" {
  expect rates("LOAD 8000 PWWD / DISCH RATE 7K SHEX") == (8000, 7000)
  expect rates("DEM LOAD USD 5 / DISCH 7000 SHEX") == (none, 7000)
  expect rates("LOAD 8000 PWWD DEM 5 / DISCH 7000 PWWD DEM 4") == (8000, 7000)

  text = each("LOAD 8000 PD", "8000 SHINC BENDS", "LOAD ABT 8000 SHINC", "DEM LOAD 500 PWWD")
  expect rates(text) == (none, none)
}

test "a rate's kind of day is the laytime's, for the rate's end" {
  text = "LOAD 8,000 MT{each(" PWWD", " PER WWD", "\nPWWD", " WWD (24 RH)", " PWWD OF 24 WORKING HOURS")}"
  expect berth(text).is_wwd and conflicts(text) == []
  expect not berth(text, :discharging).is_wwd
  expect berth("LOAD 8,000 MT PER RUNNING DAY").is_running
  expect not berth("LOAD 8,000 MT PER DAY (24 RH)").is_running
}

test "the terms in a rate's clause are no other matter's" {
  expect berth(each("NOR WIBON/LOAD 8,000 MT SHINC", "LOAD 8,000 MT PD 12 HRS TT SHINC")).is_shinc
}

test "tonnes per day are never the cargo, and tonnes straight after CARGO are no other rate" {
  rate = berth(
    each(
      "LOAD CARGO 8,000 MT PD",
      "LOAD CARGO AT 8,000 MT SHINC",
      "BULK CARGO\nLOAD 8,000 MT SHINC",
    )
  )
  expect (rate.rate, rate.cargo) == (8000, none)

  cargo = berth(each("CARGO 8,000 MT SHINC BENDS", "CARGO 8,000 MT / 24 HRS SHINC"))
  expect (cargo.rate, cargo.cargo) == (none, 8000)
  expect berth("CARGO 8,000 MT PER DAY").cargo is none
}

test "a cargo rate that isn't a whole number of tonnes a day, in its range, is an error" {
  (written, expected) = each(
    ("8.000 MT PWWD", "unreadable"),
    ("8,000/6,000 MT PWWD", "unreadable"),
    ("8,000 - 9,000 MT PWWD", "unreadable"),
    ("500 MT SHINC PER HOUR", "unreadable"),
    ("500 MT SHINC NET/HR", "unreadable"),
    ("8,000 MT PWWD (8 HRS)", "unreadable"),
    ("8,000 MT PD SHEX OF 8 WORKING HOURS", "unreadable"),
    ("8,000 MT/12 HRS", "wrong_unit"),
    ("1,000 MT PWWD PER HATCH", "wrong_unit"),
    ("1,000 MT PER WORKABLE HATCH PER WWD", "wrong_unit"),
    ("1,000 MT / GANG / DAY", "wrong_unit"),
    ("8,000.5 MT PD", "not_whole"),
    ("20,001 MT PD", "out_of_range(\"at most 20000 tonnes per day\")"),
  )

  expect berth("LOAD {written}", :discharging).rate is none
  _ = berth("LOAD {written}") catch FieldError(error) {
    expect (error.field, "{error.problem}") == ("rate", expected)
    return
  }

  expect false
}

test "hours that say something else leave a rate as it is" {
  expect berth(
    "LOAD 8,000 MT PD {each("(150 HRS)", "(12 HRS TT)", "SHORE CRANE", "/ CRANE HIRE")}"
  ).rate == 8000
}

test "an end's own rate is kept, and rates conflict if they differ" {
  expect rates("6,000 MT PD BENDS\nLOAD 12,000 MT PD") == (12_000, 6000)
  expect conflicts("6,000 MT PD BENDS\nLOAD 12,000 MT PD") == [:cargo_rate]
  expect conflicts("LOAD 500 MT PH\nLOAD 12,000 MT PD\nDISCH 1 MT PD") == []
  expect conflicts("LOAD 1 MT PD\nLOAD 8.000 MT PD") == [:cargo_rate]
}

test "rates that can't be used conflict unless they mean the same" {
  for (other, count) in [
    ("8,000 TONS PER 12 HOURS", 0),
    ("8,000 MT/8 HRS", 1),
    ("7,000 MT/12 HRS", 1),
  ] {
    expect read_end<Nothing>("LOAD 8,000 MT/12 HRS\nLOAD {other}", :loading).conflicts.size == count
  }
}
