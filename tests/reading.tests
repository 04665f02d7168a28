// These tests see only what a user of the package does.

import recap { Conflict, FieldError, Quote, RuleError, Terms, read }

import ./desk { error_for }

type Laytime = Int where 12 <= it <= 240
type DailyRate = Int where 0 <= it <= 10_000_000

data Fixture {
  laytime: Laytime,
  demurrage: DailyRate,
  despatch: DailyRate?,
  is_shinc: Bool,
  is_shex: Bool,
  is_working_time_saved: Bool?,
}

Fixture is Terms {
  may build
  laytime as :laytime(:hours)
  demurrage as :demurrage(:cents_per_day)
  despatch as :despatch(:cents_per_day)
  is_shinc as :flag(:shinc)
  is_shex as :flag(:shex)
  is_working_time_saved as :flag(:working_time_saved)
}

test "a recap fills a record, and what's left over is reported" {
  reading = read<Fixture>("3 DAYS SHINC WIBON\nDEM USD 12,500.25 DHD WTS\nSHEX")
  expect reading.terms == Fixture {
    laytime: 72,
    demurrage: 1_250_025,
    despatch: 625_012,
    is_shinc: true,
    is_shex: false,
    is_working_time_saved: true,
  }

  expect reading.unrecognised == [Quote { text: "WIBON", line: 1 }]
  expect reading.conflicts == [
    Conflict {
      term: :day_counting,
      kept: Quote { text: "SHINC", line: 1 },
      others: [Quote { text: "SHEX", line: 3 }],
    },
  ]
}

test "a value outside its range is an error that names the field" {
  expect read<Fixture>("DEM 100\nLAYTIME 241 HRS") fails FieldError {
    field: "laytime",
    problem: :out_of_range("at least 12 and at most 240 hours"),
    stated: some(Quote { text: "LAYTIME 241 HRS", line: 2 }),
  }

  expect read<Fixture>("DEM 100, LAYTIME 240 HRS").terms.laytime == 240
  expect read<Fixture>("DEM 100, LAYTIME 12 HRS").terms.laytime == 12
}

test "each error says what's wrong" {
  (text, message) = each(
    ("DEM 100", "laytime: the recap doesn't state it"),
    (
      "LAYTIME 750 MINS",
      `laytime: "LAYTIME 750 MINS" on line 1 isn't a whole number in the field's unit`,
    ),
    (
      "LAYTIME 48/72 HRS",
      `laytime: "LAYTIME 48/72 HRS" on line 1 can't be read as one exact amount`,
    ),
    (
      "3 WWD, DEM EUR 5",
      `demurrage: "DEM EUR 5" on line 1 isn't in a unit or currency that the field can take`,
    ),
    (
      "3 WWD, DEM 99999999999999999",
      `demurrage: "DEM 99999999999999999" on line 1 is too large to count`,
    ),
    (
      "3 WWD, DEM 5, DESP 200K",
      `despatch: "DESP 200K" on line 1 is outside its range (at least 0 and at most 10000000 cents per day)`,
    ),
  )

  expect error_for<Fixture>(text) == message
}

// This one has private fields, other units, a default, and its ranges on the record.
type Coaster { days: u8 = 2, demurrage: Int = 3000, despatch: Int = 0, desk: Text = "Rotterdam" }
  where 1 <= days <= 5, demurrage != 13, despatch <= demurrage

Coaster is Terms {
  may build
  currency = :eur
  days as :laytime(:days)
  demurrage as :demurrage(:dollars_per_day)
  despatch as :despatch(:dollars_per_day)
  skip desk
}

test "a default fills a field only if its term isn't stated" {
  expect read<Coaster>("").terms == Coaster {}
  expect read<Coaster>("96 HRS SHEX, DEM €4,000 HD").terms
    == Coaster { days: 4, demurrage: 4000, despatch: 2000 }
  expect read<Coaster>("DEM $4,000") fails FieldError {
    field: "demurrage",
    problem: :wrong_unit,
    ..,
  }

  expect error_for<Coaster>("HD") == `despatch: "HD" on line 1 has no demurrage rate to halve`
}

test "a rule on the record names the fields that it's about" {
  expect error_for<Coaster>("6 WWD")
    == `days: "6 WWD" on line 1 is outside its range (at least 1 and at most 5 days)`
  expect read<Coaster>("DEM 13") fails FieldError { field: "demurrage", .. }
  expect read<Coaster>("DEM 100, DESP 101") fails RuleError {
    fields: ["demurrage", "despatch"],
    rule: "despatch <= demurrage",
  }

  expect error_for<Coaster>("DESP 3001")
    == "demurrage, despatch: the recap breaks a rule (despatch <= demurrage)"
}

// This one has its own words for a rule, and ranges that leave out their ends.
data Tanker { laytime: Int = 72, demurrage: Int = 2, despatch: Int = 1 }
  where 0 < laytime < 100, despatch < demurrage, "despatch has to be the smaller"

Tanker is Terms {
  may build
  laytime as :laytime(:hours)
  demurrage as :demurrage(:cents_per_day)
  despatch as :despatch(:cents_per_day)
}

test "a range on the record takes each value inside it as it is, and refuses the rest" {
  hours = each(0..=101)
  text = "LAYTIME {hours} HRS"
  if 0 < hours < 100 {
    expect read<Tanker>(text).terms == Tanker { laytime: hours }
  } else {
    expect read<Tanker>(text) fails FieldError { field: "laytime", problem: :out_of_range(_), .. }
  }
}

test "a rule's own message is in its error" {
  expect read<Tanker>("DEM 5, DESP 5") fails RuleError {
    fields: ["demurrage", "despatch"],
    rule: "despatch has to be the smaller",
  }
}

test "a term that no field asks for is reported, so that it isn't lost" {
  reading = read<Fixture>("LAYTIME 72 HRS SSHEX UU, DEM USD 100 HD WTS")
  expect not reading.terms.is_shinc and not reading.terms.is_shex
  expect reading.unasked.map(quote => quote.text) == ["SSHEX", "UU"]
  expect reading.unrecognised.is_empty()
}

data Notice { is_wibon: Bool, is_gencon: Bool? }

Notice is Terms {
  may build
  is_wibon as :abbreviation("WIBON")
  is_gencon as :abbreviation("Gencon94")
}

test "a field can ask for an abbreviation of the caller's own" {
  reading = read<Notice>("w.i.b.o.n./WIPON, GENCON94")
  expect reading.terms == Notice { is_wibon: true, is_gencon: true }
  expect reading.unrecognised == [Quote { text: "WIPON", line: 1 }]
  expect read<Notice>("NO WIBON, WIBONS").terms == Notice { is_wibon: false, is_gencon: none }
}

data Amounts { laytime: Int?, demurrage: Int?, despatch: Int? }

Amounts is Terms {
  may build
  laytime as :laytime(:hours)
  demurrage as :demurrage(:dollars_per_day)
  despatch as :despatch(:dollars_per_day)
}

test "the amounts in the README's table are read" {
  (text, laytime, demurrage, despatch) = each(
    ("LAYTIME 72 HRS, DEM USD 12,500 PDPR, DESP USD 6,000", 72, 12_500, 6000),
    ("3 DAYS 12 HRS SHINC, DEM $12.5K/DAY, DESP 50% OF DEM", 84, 12_500, 6250),
    ("3.5 WWD, USD 500 PER HOUR DEM, FREE DESPATCH", 84, 12_000, 0),
    ("LAYTIME 3 WD, DEM/DESP USD 12,000/6,000", 72, 12_000, 6000),
  )

  reading = read<Amounts>(text)
  expect reading.terms == Amounts { laytime, demurrage, despatch }
  expect reading.unrecognised.is_empty() and reading.conflicts.is_empty()
}
