// The limits that README.md gives for a reading for one end.

import recap { FieldError }

import ./desk { Settled, settled }
import ./voyage { ends, laytimes }

const cargo = "CARGO 50,000 MT\n"

test "punctuation can give a term to the wrong end" {
  text = each("LOAD 2 DAYS, WWD SHEX", "DISCH. 2 DAYS SHEX", "LOADING:\n2 DAYS SHEX")

  expect settled(text, each(recap.End.all)).flags.has(:shex)

  disputed = Settled { flags: [:shinc], conflicts: [:day_counting] }
  expect ends(each("SHINC LOAD / DISCH SHEX", "L/D SHINC/SHEX")) == (disputed, disputed)
  expect ends("LOAD SHEX/UU DISCH SHINC").1.flags == [:shinc, :unless_used]
  expect ends("LOAD 2 DAYS, SHEX DISCH 3 DAYS").1.flags == [:shex]
}

test "another matter's time can be a laytime, and the other way round" {
  expect laytimes("LOAD 2 DAYS NOR WIBON / DISCH 3 DAYS") == (2880, none)
  expect laytimes("SHIFTING LOAD 2 HRS / DISCH 4 HRS") == (none, 240)
  expect laytimes("TT:\nLOAD 6 HRS") == (360, none)
  expect laytimes("L/D 72 HRS / 6 HRS TT") == (4320, 360)
  expect laytimes("LOAD 12 HRS TT") == (720, none)
  expect laytimes("LAYTIME 72 HRS BENDS") == (none, none)
  expect laytimes("LOAD 8000 WWD") == (8000 * 1440, none)

  hours = settled("{cargo}LOAD 8,000 MT PWWD 8 HRS SHEX", :loading)
  expect (hours.laytime, hours.conflicts) == (480, [:laytime])
}

test "a period isn't shared, and money doesn't pair" {
  expect ends("DEM LOAD USD 500 / DISCH USD 400 PER HOUR")
    == (Settled { demurrage: 50_000 }, Settled { demurrage: 960_000 })
  expect laytimes("{cargo}L/D 8,000 MT / 6,000 MT PWWD") == (none, 12_000)
  expect ends("DEM L/D USD 500/400") fails FieldError { field: "demurrage", .. }
  expect ends("DEM L/D USD 500 / USD 400") fails FieldError { field: "demurrage", .. }
  expect ends(each("DEM L/D USD 500 / DISCH USD 400", "DEM USD 500 / USD 400 L/D")).1
    == Settled { demurrage: 50_000 }
  expect ends("L/D USD 500 / USD 400 DEM").0 == Settled { demurrage: 40_000 }
  expect ends("DEM L/D USD 500, FRT USD 21 / USD 20") fails FieldError { field: "demurrage", .. }
}

test "a cargo or a rate is read only from its own words" {
  expect settled(each("CARGO ABT 50,000 MT", "50,000 MT, 10% MOLOO"), :loading) == Settled {}

  for text in [
    "LOAD 8,000 MT, SHINC",
    "LOAD 8,000 MT MIN PD",
    "LOAD 8000 PD",
    "LOAD 8,000 TPD",
    "LOADING:\n8,000 MT PD",
    "LAYTIME:\n8,000 MT PD",
  ] {
    expect (text, laytimes(cargo + text)) == (text, (none, none))
  }

  expect settled("{cargo}LOAD PORT CONSUMPTION 3 MT PER DAY", :loading).rate == 3
}

test "only the four words for gear, in a rate's own clause, refuse its laytime" {
  rate = "{cargo}LOAD 1,000 MT PD"
  expect laytimes(rate + each(" PER HOLD", " BASIS 5 HATCHES", ", PER HATCH")) == (72_000, none)
  expect laytimes("{rate} SHORE CRANE") fails FieldError { field: "laytime", .. }
}

test "beside a stated time, a rate's field is an error only if it's no number of tonnes a day" {
  for rate in ["8,000 MT PWWD OF 8 HRS", "8,000 MT PD SHORE CRANE"] {
    terms = settled("LOAD 6 DAYS\nLOAD {rate}", :loading)
    expect (terms.laytime, terms.rate) == (8640, 8000)
  }

  expect settled("LOAD 6 DAYS\nLOAD 1,000 MT PWWD PER HATCH", :loading) fails FieldError {
    field: "rate",
    problem: :wrong_unit,
    ..,
  }
}
