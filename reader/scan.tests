import ./terms { Flag }

fn flags_in(recap: Str) -> List<Flag> {
  scan(recap).statements.filter_map(stated => if stated.value is :flag(flag) { flag } else { none })
}

fn values_of(term: Term, recap: Str) -> List<Value> {
  scan(recap).statements.filter(stated => stated.term == term).map(stated => stated.value)
}

fn unrecognised_in(recap: Str) -> Text {
  scan(recap).unrecognised.map(quote => quote.text).join("|")
}

test "flags are stated in order, with the words that gave them" {
  expect scan("shex/uu\nHalf Desp").statements == [
    Statement { term: :day_counting, value: :flag(:shex), quote: Quote { text: "shex", line: 1 } },
    Statement {
      term: :excepted_time,
      value: :flag(:unless_used),
      quote: Quote { text: "uu", line: 1 },
    },
    Statement {
      term: :despatch,
      value: :flag(:half_despatch),
      quote: Quote { text: "Half Desp", line: 2 },
    },
  ]
}

test "everything that isn't recognised is reported as it was written, each time" {
  expect unrecognised_in("wibon/SHINC; C/P Gencon94 and 2.5% WIBON")
    == "wibon|C/P|Gencon94|2.5%|WIBON"
  expect scan("SHINC\n\nFIOST").unrecognised == [Quote { text: "FIOST", line: 3 }]
  expect scan(" ,/\n") == Scan { statements: [], unrecognised: [] }
}

test "a negated term is reported, and not read" {
  recap = each("NOT SHINC", "NO DHD", "non-shex", "NOT\nSHINC", "NOT TO BE REVERSIBLE")
  expect flags_in(recap).is_empty()
  expect unrecognised_in(recap) == recap
}

test "a NO that ends its clause negates nothing" {
  expect flags_in(each("GEARED: NO\nSHINC", "GEARED: NO, SHINC")) == [:shinc]
}

test "a word that could be about something else is read only where it can't be" {
  expect flags_in("WTS BENDS") == [:working_time_saved, :both_ends]
  expect flags_in("1SB BENDS, HIRE PDPR, PAYABLE IN 3 WORKING DAYS").is_empty()
  expect flags_in("LOAD 8,000 MT PER WWD SHEX") == [:weather_working_days, :shex]
}

test "laytime is read in hours or days, before or after its heading" {
  recap = each(
    "LAYTIME 84 HRS",
    "Laytime allowed: 3.5 days",
    "L/T:\n84hrs",
    "TTL LAYTIME 3 DAYS AND 12 HOURS",
    "LAYTIME 3 DAYS 720 MINS",
    "84 HRS TOTAL LAYTIME",
    "84 HRS SHINC",
    "84 RUNNING HOURS",
    "3.5 WWD OF 24 CONSECUTIVE HOURS",
  )

  expect values_of(:laytime, recap) == [:minutes(84 * 60)]
  expect unrecognised_in(recap) == ""
}

test "the unit of laytime gives its kind of day" {
  expect flags_in("LAYTIME 3 WORKING DAYS") == [:working_days]
  expect flags_in("3 WWD OF 24 RUNNING HOURS SHEX") == [:weather_working_days, :shex]
}

test "a time that may be about something else isn't laytime" {
  recap = each(
    "TT 12 HRS SHINC",
    "12 HRS TT",
    "24 RUNNING HOURS NOTICE",
    "3 WORKING DAYS",
    "LAYTIME TO COUNT 6 HRS AFTER NOR",
    "LAYTIME\n12. COMMISSION",
  )

  expect values_of(:laytime, recap).is_empty()
  expect unrecognised_in(recap) != ""
}

test "a time after laytime is left out of it, unless it's a smaller part" {
  expect values_of(:laytime, "LAYTIME 72 HRS 6 HRS NOR") == [:minutes(72 * 60)]
  expect values_of(:laytime, "LAYTIME 3 DAYS\n6 HRS NOR") == [:minutes(72 * 60)]
  expect values_of(:laytime, "72 HRS LAYTIME 6 HRS") == [:minutes(72 * 60), :minutes(6 * 60)]
}

test "laytime that isn't one exact length of time is faulty" {
  (written, expected) = each(
    ("72", "wrong_unit"),
    ("8,000 MT PWWD", "wrong_unit"),
    ("USD 500", "wrong_unit"),
    ("3 1/2 DAYS", "wrong_unit"),
    ("48/72 HRS", "unreadable"),
    ("-5 HRS", "unreadable"),
    ("3 DAYS 6 HRS NOR", "unreadable"),
    ("3 DAYS 24 HRS", "unreadable"),
    ("3 DAYS OF 8 HOURS", "unreadable"),
    ("3.33 DAYS", "not_whole"),
    ("9000000000000000000 DAYS", "too_large"),
  )

  expect values_of(:laytime, "LAYTIME {written}") is [:faulty(fault, _)] and fault.name == expected
}

test "a heading with no amount is reported, unless it introduces a flag" {
  expect unrecognised_in("LAYTIME NON-REVERSIBLE") == ""
  expect unrecognised_in("LAYTIME TBA") == "LAYTIME|TBA"
}

test "demurrage is read in cents per day, before or after its heading" {
  recap = each(
    "DEM USD 12,000 PDPR",
    "Demurrage rate: US$12,000.00 per day or pro rata",
    "DEM. $12k/day",
    "dem 12000",
    "DEMURRAGE:\n12'000 USD\nP.D.P.R.",
    "DEM USD 500 PER HOUR",
    "USD 12,000 PDPR DEM",
    "DHD USD 12,000",
    "USD 12,000 DHDWTS",
    "DEM/DESP USD 12,000 PDPR/HD",
  )

  expect values_of(:demurrage, recap) == [:cents_per_day(1_200_000)]
  expect unrecognised_in(recap) == ""
}

test "each rate goes to its own heading" {
  recap = each(
    "DEM USD 12,000 DESP USD 4,800",
    "USD 12,000 DEM USD 4,800 DESP",
    "USD 12,000 DEM / DESP USD 4,800",
    "DESP USD 4,800 DEM USD 12,000",
    "DEM/DESP USD 12,000/4,800 PDPR",
    "DEM & DES: 12K / 4.8K",
    "DEM/DESP USD 500 / USD 200 PER HOUR",
  )

  expect values_of(:demurrage, recap) == [:cents_per_day(1_200_000)]
  expect values_of(:despatch, recap) == [:cents_per_day(480_000)]
  expect unrecognised_in(recap) == ""
}

test "a K after a pair is for its first figure too, unless that's a thousand or more" {
  recap = "DEM/DESP USD {each("12/4.8K", "12.000/4.8K", "12,000/4.8K", "12000/4.8K")}"
  expect values_of(:demurrage, recap) == [:cents_per_day(1_200_000)]
  expect values_of(:despatch, recap) == [:cents_per_day(480_000)]
}

test "a row of dots before a figure is no decimal point" {
  dots = each("..", "......", " ...")
  expect values_of(:demurrage, "DEMURRAGE{dots}15000") == [:cents_per_day(1_500_000)]
  expect values_of(:laytime, "LAYTIME{dots}5 DAYS") == [:minutes(5 * 1440)]
  expect values_of(:laytime, "LAYTIME{dots} .5 DAYS") == [:minutes(720)]
}

test "freight and commission aren't taken for demurrage" {
  recap = each(
    "FRT USD 25 DEM USD 12,000",
    "DEM USD 12,000 DHD USD 25 PMT",
    "ADDCOM ON FRT/DEM 3.75%, DEM USD 12,000",
    "DEM USD 12,000\nMT PACIFIC",
  )

  expect values_of(:demurrage, recap) == [:cents_per_day(1_200_000)]
}

test "a rate must be in the currency that was asked for" {
  expect scan("DEM €100", :eur).statements[0].value == :cents_per_day(10_000)
  expect scan("DEM 100", :eur).statements[0].value == :cents_per_day(10_000)
  expect scan("DEM $100", :eur).statements[0].value is :faulty(:wrong_unit, _)
  expect values_of(:despatch, "DEM/DESP EUR 200 / 100") is [:faulty(:wrong_unit, _)]
}

test "a rate that isn't exact cents per day is faulty" {
  (written, expected) = each(
    ("EUR 12,000", "wrong_unit"),
    ("$12,000 SGD PDPR", "wrong_unit"),
    ("USD 5/MT", "wrong_unit"),
    ("USD 70,000 PER WEEK", "wrong_unit"),
    ("USD 70,000\nPER VOYAGE", "wrong_unit"),
    ("USD 1.2 MIO", "wrong_unit"),
    ("72 HRS", "wrong_unit"),
    ("25% OF DEM", "wrong_unit"),
    ("USD 12.500", "unreadable"),
    ("USD 12 500", "unreadable"),
    ("USD 125OO", "unreadable"),
    ("12,000 XOF", "unreadable"),
    ("USD 10,000/12,000", "unreadable"),
    ("USD 1,000.005", "not_whole"),
    ("USD 99999999999999999999", "too_large"),
  )

  expect values_of(:despatch, "DESP {written}") is [:faulty(fault, _)] and fault.name == expected
}

const pieces: List<Str> = [
  "LAYTIME", "DEM", "DESP", "DHD", "HALF", "SHINC", "WWDSHEX", "BENDS", "NOT", "NO", "OF", "AND",
  "3", "24", "1/2", "12,500", "9/8", "-5", "K", "HRS", "DAYS", "USD", "€", "PER", "PDPR", "%", "/",
  ",", ".", "\n", "é", "ZQZ", "ZQZ",
]

test "an unknown word is never lost, however the words around it are jumbled" (
  steps: List<(u8, Bool)>,
) {
  var recap = ""
  for (piece, has_space) in steps {
    recap.add(pieces[Int(piece) % pieces.size])
    if has_space { recap.add(" ") }
  }

  found = scan(recap)
  expect found.unrecognised.sum(quote => quote.text.count("ZQZ")) == recap.count("ZQZ")
}

test "an unknown word that spoils a rate is reported too" {
  expect unrecognised_in("DEM12,500ZQZ, DESP USD 5 PER VOYAGE") == "ZQZ|VOYAGE"
}

test "DHD doesn't take a rate from the next line, or from another heading" {
  recap = each("DHD\nUS$ 200 DESPATCH", "DHD US$ 200 DESPATCH", "DHD\nUSD 200")
  expect values_of(:demurrage, recap).is_empty()
}

test "a rate's period may come before its figure" {
  recap = each("demurrage per day pro rata USD 12,000", "DEM PDPR: 12,000", "DEM PHPR AT $500")
  expect values_of(:demurrage, recap) == [:cents_per_day(1_200_000)]
  expect flags_in(recap) == [:pro_rata]
  expect unrecognised_in(recap) == ""

  expect values_of(:demurrage, "DEM PDPR USD 500 PER HOUR") is [:faulty(:wrong_unit, _)]
  expect values_of(:demurrage, "DEM PDPR\n12. COMMISSION").is_empty()
}
