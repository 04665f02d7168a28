// The claims are about what the scan finds, so these show that real recaps reach each of their
// cases.

test "the sample is filled from a recap, with its conflicts and unrecognised words" {
  reading = read_sample("240 HRS SHINC WIBON, DEM USD 80,000.01 DHD, SHEX")
  expect reading.terms == Sample {
    laytime: 240,
    demurrage: 8_000_001,
    despatch: 4_000_000,
    is_shinc: true,
    is_shex: false,
  }

  expect reading.conflicts.map(conflict => conflict.term) == [:day_counting]
  expect reading.unrecognised.map(quote => quote.text) == ["WIBON"]
}

test "each of the sample's ranges refuses an amount, and names its field" {
  (recap, name) = each(
    ("241 HRS SHINC, DEM USD 100 DHD", "laytime"),
    ("72 HRS SHINC, DEM USD 0.99 DHD", "demurrage"),
    ("72 HRS SHINC, DEM USD 100,000.01 FD", "demurrage"),
    ("72 HRS SHINC, DEM USD 80,000.02 DHD", "despatch"),
  )

  expect read_sample(recap) fails FieldError { field: name, problem: :out_of_range(_), .. }
}

test "the sample for an end is filled from a rate, a stated time or a bill of lading" {
  recap = "CARGO 50,000 MT\nL/D 7,000 MT SHINC / 8,000 MT SHEX\nDISCH 6 DAYS\nDEM LOAD 5 / DISCH 4"
  expect read_end_sample(recap, :loading, 52_345_678).terms == EndSample {
    laytime: 10_768,
    cargo: 52_345_678,
    cargo_rate: 7000,
    demurrage: 500,
    is_shinc: true,
  }

  reading = read_end_sample(recap, :discharging, none)
  expect reading.terms == EndSample {
    laytime: 8640,
    cargo: 50_000_000,
    cargo_rate: 8000,
    demurrage: 400,
    is_shinc: false,
  }

  expect reading.conflicts.map(conflict => conflict.term) == [:laytime]
}

test "the sample with defaults takes them, or what the recap says in their place" {
  expect fill_house_sample(scan("DEM USD 1.01")) == HouseSample { demurrage: 101, despatch: 50 }
  expect fill_house_sample(scan("NOT SHEX, DHD: NO, NOT TO BE REVERSIBLE")) == HouseSample {
    demurrage: none,
    despatch: none,
    is_shex: false,
    is_half_despatch: false,
    is_reversible: none,
  }
}
