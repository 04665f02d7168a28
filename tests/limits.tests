// The limits that README.md gives, apart from those that are tested beside their rules. These are
// wrong answers, so a change that mends one takes it out of both places.

import recap { FieldError, Terms, read }

import ./desk { Settled, outcome, settled }
import ./voyage { ends, laytimes }

const cargo = "CARGO 50,000 MT\n"

test "punctuation can give a term to the wrong end" {
  text = each("LOAD 2 DAYS, WWD SHEX", "DISCH. 2 DAYS SHEX", "LOADING:\n2 DAYS SHEX")

  expect settled(text, each(recap.End.all)).flags.has(:shex)

  disputed = Settled { flags: [:shinc], conflicts: [:day_counting] }
  expect ends(each("SHINC LOAD / DISCH SHEX", "L/D SHINC/SHEX")) == (disputed, disputed)
  expect ends("LOAD SHEX/UU DISCH SHINC").1.flags == [:shinc, :unless_used]
  expect ends("LOAD 2 DAYS, SHEX DISCH 3 DAYS").1.flags == [:shex]
}

test "another matter's time can be a laytime, and the other way round" {
  expect laytimes("LOAD 2 DAYS NOR WIBON / DISCH 3 DAYS") == (2880, none)
  expect laytimes("SHIFTING LOAD 2 HRS / DISCH 4 HRS") == (none, 240)
  expect laytimes("TT:\nLOAD 6 HRS") == (360, none)
  expect laytimes("L/D 72 HRS / 6 HRS TT") == (4320, 360)
  expect laytimes("LOAD 12 HRS TT") == (720, none)
  expect laytimes("LAYTIME 72 HRS BENDS") == (none, none)
  expect laytimes("LOAD 8000 WWD") == (8000 * 1440, none)

  hours = settled("{cargo}LOAD 8,000 MT PWWD 8 HRS SHEX", :loading)
  expect (hours.laytime, hours.conflicts) == (480, [:laytime])
}

test "a period isn't shared, and money doesn't pair" {
  expect ends("DEM LOAD USD 500 / DISCH USD 400 PER HOUR")
    == (Settled { demurrage: 50_000 }, Settled { demurrage: 960_000 })
  expect laytimes("{cargo}L/D 8,000 MT / 6,000 MT PWWD") == (none, 12_000)
  expect ends("DEM L/D USD 500/400") fails FieldError { field: "demurrage", .. }
  expect ends("DEM L/D USD 500 / USD 400") fails FieldError { field: "demurrage", .. }
  expect ends(each("DEM L/D USD 500 / DISCH USD 400", "DEM USD 500 / USD 400 L/D")).1
    == Settled { demurrage: 50_000 }
  expect ends("L/D USD 500 / USD 400 DEM").0 == Settled { demurrage: 40_000 }
  expect ends("DEM L/D USD 500, FRT USD 21 / USD 20") fails FieldError { field: "demurrage", .. }
}

test "a cargo or a rate is read only from its own words" {
  expect settled(each("CARGO ABT 50,000 MT", "50,000 MT, 10% MOLOO"), :loading) == Settled {}

  for text in [
    "LOAD 8,000 MT, SHINC",
    "LOAD 8,000 MT MIN PD",
    "LOAD 8000 PD",
    "LOAD 8,000 TPD",
    "LOADING:\n8,000 MT PD",
    "LAYTIME:\n8,000 MT PD",
  ] {
    expect (text, laytimes(cargo + text)) == (text, (none, none))
  }

  expect settled("{cargo}LOAD PORT CONSUMPTION 3 MT PER DAY", :loading).rate == 3
}

test "only the four words for gear, in a rate's own clause, refuse its laytime" {
  rate = "{cargo}LOAD 1,000 MT PD"
  expect laytimes(rate + each(" PER HOLD", " BASIS 5 HATCHES", ", PER HATCH")) == (72_000, none)
  expect laytimes("{rate} SHORE CRANE") fails FieldError { field: "laytime", .. }
}

test "beside a stated time, a rate's field is an error only if it's no number of tonnes a day" {
  for rate in ["8,000 MT PWWD OF 8 HRS", "8,000 MT PD SHORE CRANE"] {
    terms = settled("LOAD 6 DAYS\nLOAD {rate}", :loading)
    expect (terms.laytime, terms.rate) == (8640, 8000)
  }

  expect settled("LOAD 6 DAYS\nLOAD 1,000 MT PWWD PER HATCH", :loading) fails FieldError {
    field: "rate",
    problem: :wrong_unit,
    ..,
  }
}

data House { is_shinc: Bool, is_shex: Bool = true, is_wibon: Bool = true }

House is Terms {
  may build
  is_shinc as :flag(:shinc)
  skip is_shex
  is_wibon as :abbreviation("WIBON")
}

test "a skipped field keeps its default beside a flag that rules it out" {
  expect read<House>("SHINC").terms == House { is_shinc: true, is_shex: true }
}

test "a mark after an abbreviation hides its no" {
  expect not read<House>("NO WIBON").terms.is_wibon
  expect read<House>(each("NO WIBON!", "NO WIBON+WIPON")).terms.is_wibon
}

test "a negation reaches only the first of the abbreviations that are run together" {
  expect settled("NOT SHEXUU") == Settled { flags: [:unless_used] }
  expect settled("NO DHDWTS") == Settled { flags: [:working_time_saved] }
}

test "a year or a reference after a heading becomes its rate" {
  expect settled("DEM FOR 2027: USD 15,000 PDPR") == Settled { demurrage: 202_700 }
  expect settled("DEMURRAGE (20): USD 15,000 PDPR") == Settled { demurrage: 2000 }
}

test "a range with a K on each figure is read as one of them" {
  expect settled("DEM USD 12K - 15K") == Settled { demurrage: 1_200_000 }
  expect settled("{cargo}LOAD 8K{each(" TO ", "-")}10K MT SHINC", :loading).rate == 10_000
}

test "a line break loses a name, a hatch or a hook" {
  both = Settled { demurrage: 50_000 }
  expect ends("DEM USD 500\nAT LOADPORT") == (both, both)
  expect settled("{cargo}LOAD 1,000 MT\nPER HATCH PER DAY", :loading).rate == 1000
  expect settled("{cargo}LOAD 100 MT PER\nHOOK PER HOUR", :loading).rate == 100
}

test "two headings that each cover both ends need punctuation between them" {
  text = "DEM LOAD USD 28,000 / DISCH USD 25,000# DESP LOAD USD 14,000 / DISCH USD 12,500"
  expect ends(text.replace("#", ""))
    == (Settled { demurrage: 2_800_000 }, Settled { despatch: 2_500_000 })
  expect ends(text.replace("#", ","))
    == (
      Settled { demurrage: 2_800_000, despatch: 1_400_000 },
      Settled { demurrage: 2_500_000, despatch: 1_250_000 },
    )
}

test "blanks around a slash can change what a pair of rates gives" {
  expect outcome("DEM./DESP. LOAD 12,000/6,000 SHINC", :loading) == "laytime unreadable []"
  expect settled("DEM./DESP. LOAD 12,000 / 6,000 SHINC", :loading)
    == Settled { demurrage: 1_200_000, despatch: 600_000, flags: [:shinc] }

  text = "LOAD USD 500#250 DEM/DESP DISCH USD 400#200 DEM/DESP"
  discharging = Settled { demurrage: 40_000, despatch: 20_000 }
  expect ends(text.replace("#", "/"))
    == (Settled { demurrage: 50_000, despatch: 25_000 }, discharging)
  expect ends(text.replace("#", " / ")) == (Settled {}, discharging)
}

test "a cargo in two parcels is read as the first" {
  expect settled("CARGO 30,000 MT WHEAT AND 20,000 MT BARLEY", :loading)
    == Settled { cargo: 30_000_000 }
}
