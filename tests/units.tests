// A rate is in the period and the currency that the recap gives it, and in no other clause's.

import recap { FieldError, Quote, read }

import ./desk { Desk, Settled, listed_in, outcome, settled, unrecognised }

test "an hourly rate on the next line isn't the demurrage's period" {
  text = "DEM USD 15,000\nHOURLY RATE FOR CRANES USD 50"
  expect settled(text) == Settled { demurrage: 1_500_000 }
  expect unrecognised(text) == "HOURLY|CRANES|USD|50"
}

test "nor is an hourly word that may start a sentence" {
  expect read<Desk>("DEM USD 15,000\nAN HOUR AFTER BERTHING") fails FieldError {
    field: "demurrage",
    problem: :unreadable,
    ..,
  }
}

// Each gives 500 dollars, and has no period of its own.
const rates: List<Str> = [
  "DEM USD 500",
  "DEM 500",
  "DEM 500 USD",
  "DESP $0.5K",
  "DEM/DESP USD 500/500",
  "DEM/DESP USD 500 / USD 500",
]

const hourly: List<Str> = ["HOURLY", "PH", "P/H", "p.h.", "AN HOUR"]

test "another matter's clause leaves a rate as it is, or has it refused, and never changes it" {
  rate = rates[each(0..rates.size)]
  refused = "{if rate.starts_with("DEM") { "demurrage" } else { "despatch" }} unreadable []"
  for word in hourly {
    for gap in ["\n", "\n- ", ".\n"] {
      for priced in ["RATE FOR CRANES USD 50", "HIRE: $50", "RATE USD 50", "SHORE CRANE EUR 50"] {
        text = "{rate}{gap}{word} {priced}"
        expect (text, settled(text)) == (text, settled(rate))
        expect unrecognised(text).starts_with(word.trim_suffix("."))
      }
    }

    // These may just as well go on with the rate.
    for gap in ["\n", ". "] {
      for doubtful in ["REPORTS", "FOR ALL TIME LOST", "7", "NET WTS", "NET\nUSD 50"] {
        text = "{rate}{gap}{word} {doubtful}"
        expect (text, outcome(text)) == (text, refused)
      }
    }
  }
}

test "an hourly word before the next heading may be either rate's, if it starts the line" {
  expect outcome("DEM USD 12,000\nHOURLY DESPATCH RATE USD 250") == "demurrage unreadable []"
  expect settled("DEM USD 500.- PH DESP USD 250.- PH")
    == Settled { demurrage: 1_200_000, despatch: 600_000 }
}

test "an hourly word that starts nothing else is the rate's, even in a later clause" {
  rate = rates[each(0..rates.size)]
  for word in hourly + ["PER HOUR", "PHPR"] {
    for gap in ["\n", ".- "] {
      for after in ["", " OR PRO RATA", " WTS", " 72 HRS SHINC", "\nCRANES USD 50", ", WIBON"] {
        text = "{rate}{gap}{word}{after}"
        expect (text, settled(text)) == (text, settled("{rate} {word}{after}"))
        expect (settled(text).demurrage else settled(text).despatch) == 1_200_000
      }
    }
  }
}

test "a rate per hour, per ton or in euros isn't taken as dollars a day" {
  (text, problem) = each(
    ("USD 500 DEM PER HOUR", "unreadable"),
    ("HOURLY DEMURRAGE RATE USD 500", "unreadable"),
    ("DEM USD 500/- PER HOUR", "unreadable"),
    ("DEM USD 0.50 PER DAY PER MT", "wrong_unit"),
    ("DEM USD 70,000.- WEEKLY", "wrong_unit"),
    ("DEM 12,000 PDPR (EUR)", "wrong_unit"),
    ("DEM $12,000 CAD 72 HRS SHINC", "wrong_unit"),
  )

  expect outcome(text) == "demurrage {problem} []"
}

// Each is 500 dollars a day as it stands, and has a place that's still the rate's.
const shapes: List<Str> = [
  "DEM USD 500#",
  "USD 500 DEM#",
  "DEM USD 500 PRO RATA#",
  "DEM USD 500 DHD WTS BENDS#",
  "DEM USD 500.-#",
  "DEM USD 500,-#",
  "DEM USD 500/-#",
  "DEM 500 U.S.D.#",
  "DHD USD 500 WTS#",
  "DEM/DESP USD 500/250 PRO RATA#",
  "DEM/DESP USD 500 / USD 250 WTS#",
]

const endings: List<Str> = ["", " OR PRO RATA", " 72 HRS SHINC", "\nWIBON", ", 5% COMM"]

fn is_refused(text: Str) -> Bool { outcome(text).starts_with("demurrage ") }

test "wherever a rate says that it's by the hour, it's 24 times its figure or else refused" {
  unit = each(" PER HOUR", "/HR", " HOURLY", " PHPR", " PER RUNNING HOUR", " FOR THE HOUR")
  for shape in shapes {
    for ending in endings {
      text = shape.replace("#", unit) + ending
      expect (text, is_refused(text) or settled(text).demurrage == 1_200_000) == (text, true)
    }
  }
}

test "wherever a rate says that it measures something else, it's refused" {
  unit = each(
    " PER MT",
    "/GRT",
    " PMT",
    " PMT/DAY",
    " PER WEEK",
    " WEEKLY",
    " PER MINUTE",
    " (EUR)",
    " CAD",
  )
  for shape in shapes + ["DEM USD 500 PDPR#", "USD 500 PER DAY DEM#"] {
    for ending in endings {
      text = shape.replace("#", unit) + ending
      expect (text, is_refused(text)) == (text, true)
    }
  }
}

test "a period before the heading is the rate's too, unless it ends another matter" {
  period = each("HOURLY", "WEEKLY", "MONTHLY")
  for rate in ["DEM USD 500", "DEMURRAGE RATE: 500", "DEM/DESP USD 500/250", "DHD USD 500"] {
    expect (rate, is_refused("{period} {rate}")) == (rate, true)
    expect settled("HIRE USD 9 {period} {rate}") == settled(rate)
    expect settled("{period}\n{rate}") == settled(rate)
  }
}

test "the units of whatever comes next leave a rate as it is" {
  after = each(
    " LUMPSUM FREIGHT USD 200,000",
    " WEEKLY REPORTS",
    " MT PACIFIC",
    " / MT PACIFIC",
    " DWT 50,000",
    ", GRT/NRT 32,000/19,000",
    ". DWT/GRT 58,000/32,000",
    " EUR 25 PMT",
    " 8,000 MT",
    " FRT USD 25 PER MT",
    " OR PRO RATA PER HOUR",
    " HD PER HOUR USD 10",
    "\nDWT:\n50,000",
    " PER C/P",
    " USD",
  )

  expect settled("DEM USD 500 PER DAY{after}").demurrage == 50_000
}

test "the error for a unit that stands apart quotes it, and it's listed too" {
  expect read<Desk>("USD 500 DEM PER HOUR") fails FieldError {
    stated: some(Quote { text: "USD 500 DEM PER HOUR", line: 1 }),
    ..,
  }

  expect listed_in("USD 500 DEM PER HOUR") == "PER|HOUR"
}

test "P/HR and PHR after a rate are per hour" {
  text = "DEM USD 500 {each("P/HR", "P/HOUR", "PHR")} DHD"
  expect settled(text)
    == Settled { demurrage: 1_200_000, despatch: 600_000, flags: [:half_despatch] }
  expect unrecognised(text) == ""
}

test "P/DAY after a rate is per day, and P/MT is refused" {
  expect settled("DEM USD 500 P/DAY") == Settled { demurrage: 50_000 }
  expect unrecognised("DEM USD 500 P/DAY") == ""
  expect outcome("DEM USD 0.50 P/MT") == "demurrage wrong_unit []"
}

const units: List<Str> = [
  "HR", "hour", "RUNNING HOUR", "WORKING HOUR", "DAY", "RUNNING DAY", "WWD", "MINUTE", "WEEK",
  "MONTH", "MT", "TON", "CBM",
]

const more_shapes: List<Str> = [
  "DEM 500#",
  "DEM $0.5K#",
  "USD 500# DEM",
  "DEM USD 500 PDPR#",
  "DEM PDPR USD 500#",
  "DEM USD 500\n#",
  "DEM/DESP USD 500/250#",
  "DEM/DESP USD 500# / 250#",
  "DEM USD 500, DESP USD 250#",
]

test "anywhere after a rate, P/ before a unit reads as PER does, and PHR as PH does" {
  shape = (shapes + more_shapes)[each(0..shapes.size + more_shapes.size)]
  var spellings: List<(Text, Text)> = [(" PHR", " PH"), (" p.h.r.", " p.h.")]
  for unit in units {
    for short in [" P/", " p/ "] { spellings.push(("{short}{unit}", " PER {unit}")) }
  }

  for (short, usual) in spellings {
    for ending in endings {
      text = shape.replace("#", short) + ending
      expect (text, outcome(text)) == (text, outcome(shape.replace("#", usual) + ending))
    }
  }
}

test "with no rate before them, P/ and PHR read as any unknown word does" {
  shape = each(
    "DEM # USD 500",
    "# USD 500 DEM",
    "# DEM USD 500",
    "24 RUNNING HOURS #",
    "LAYTIME 3 DAYS 12 HRS #",
    "LOAD 8,000 MT # SHEX BENDS",
  )

  for short in ["PHR", "P/HR", "P/DAY", "P/MT"] {
    text = shape.replace("#", short)
    unknown = shape.replace("#", short.replace("P", "Q"))
    expect (text, outcome(text), listed_in(text))
      == (text, outcome(unknown), listed_in(unknown).replace("Q", "P"))
  }
}

test "a rate is refused if unrecognised words hide its unit" {
  (text, problem) = each(
    ("DEM USD 500 NET PER HOUR", "unreadable"),
    ("DEM USD 500 NET/HR", "unreadable"),
    ("DEM USD 0.50 PER DAY NET PMT", "wrong_unit"),
  )

  expect outcome(text) == "demurrage {problem} []"
}

test "other unrecognised words after a rate leave it as it is" {
  after = each(
    " NET PER DAY",
    " WIBON",
    " AS PER C/P",
    " FRT USD 21.50 PER MT",
    ", CRANES PER HOUR",
    " GRAND",
    " MXN",
    " P/H/H/D",
  )

  expect settled("DEM USD 500{after}") == Settled { demurrage: 50_000 }
}

const per_units: List<Str> = [
  " PER HOUR",
  "/HR",
  " PH",
  " P/H",
  " P/HR",
  " PHR",
  " HOURLY",
  " AN HOUR",
  " PHPR",
  " PER\nHOUR",
  " PER WORKING HOUR",
  " PER DAY",
  "/DAY",
  " PD",
  " PDPR",
  " PER MINUTE",
  " PER MT",
  "/MT",
  " PMT",
  " P/MT",
  " PER WEEK",
  " WEEKLY",
  " MONTHLY",
  " PER DAY PER MT",
  " PD OR PRO RATA PER HOUR",
]

// Each is listed whole, apart from its linking words and punctuation.
const asides: List<Str> = [
  " NET", " (NET)", " NET OF ALL COMM", " FOR BARGES", " NET/GROSS", " NON TAXABLE", " AS PER C/P",
  " NET USD", " NET BENDS", " FD&D",
]

// The # is in the rate's clause.
const open_shapes: List<Str> = [
  "DEM USD 500#",
  "DEM 0.5K USD#",
  "DEM USD 500 PER DAY#",
  "DEM USD 500 PER CONSEC. DAY#",
  "DEM USD 500 PH#",
  "DEM PDPR USD 500#",
  "DEM PER HOUR USD 500#",
  "USD 500 DEM#",
  "DEM USD 500 PDPR DHD WTS#",
  "DEM/DESP USD 500/250#",
  "DEM/DESP USD 500 / USD 250#",
]

// This is none if the rate is refused.
fn demurrage_in(text: Str) -> Int? {
  if is_refused(text) { none } else { settled(text).demurrage }
}

test "behind unrecognised words, a unit refuses a rate exactly if it would have mattered" {
  shape = open_shapes[each(0..open_shapes.size)]
  plain = demurrage_in(shape.replace("#", ""))
  expect plain is not none
  for unit in per_units {
    has_mattered = demurrage_in(shape.replace("#", unit)) != plain
    for aside in asides {
      text = shape.replace("#", "{aside}{unit}")
      expect (text, demurrage_in(text)) == (text, if has_mattered { none } else { plain })
    }
  }
}

test "a unit after a figure, a heading or the end of the clause is something else's" {
  between =
    each(" FRT 21", " NET DESP", " NET LAYTIME", ", NET", " NET;", ". NET", "\nNET", " NET /")
  for shape in open_shapes {
    for unit in per_units {
      text = shape.replace("#", "{between}{unit}")
      expect (text, demurrage_in(text)) == (text, demurrage_in(shape.replace("#", "")))
    }
  }
}

test "unrecognised words don't hide a period that's before the heading" {
  period = each("HOURLY", "PH", "WEEKLY", "MONTHLY")
  for aside in [" NET", " RATE OF NET", " ALL IN"] {
    expect (aside, is_refused("{period}{aside} DEM USD 500")) == (aside, true)
    for gap in [" 50 ", ", ", ". ", "\n"] {
      expect settled("{period}{aside}{gap}DEM USD 500") == Settled { demurrage: 50_000 }
    }
  }
}

test "the rules on units have the limits that the README gives" {
  expect settled("DEM USD 15 GRAND") == Settled { demurrage: 1500 }
  expect settled("DEM PHR USD 500") == Settled {}
  expect is_refused("DEM USD 500 CRANES PER HOUR")
  expect is_refused("DEM/DESP USD 12,000 / USD 21 PMT")
  text = each(
    "PHR DEM USD 500",
    "DEM $500 MXN",
    "DEM USD 500 A WEEK",
    "DEM USD 500 NET PER VOYAGE",
    "DEM USD 500, NET PER HOUR",
    "DEM USD 500 NET WTS PER HOUR",
    "DEM USD 500 P/T",
  )

  expect settled(text).demurrage == 50_000
}

// Returns the rates, or none for each if either is refused.
fn rates_in(text: Str) -> (Int?, Int?) {
  terms = settled(text) catch _ { return (none, none) }
  (terms.demurrage, terms.despatch)
}

test "whatever its second figure is per, a pair reads as it does with no blanks" {
  headings = each("DEM/DESP", "DESP/DEM", "DEM AND DESP RATE:\n")
  slash = each(" / ", "/ ", " /")
  for unit in per_units + [" PER VOYAGE", "\nPER MT", " PER 24 HRS"] {
    for before in ["", "K", " USD", " CENTS"] {
      text = "{headings} USD 500{slash}250{before}{unit}"
      expect (text, rates_in(text)) == (text, rates_in(text.replace("0{slash}2", "0/2")))
    }
  }

  // The unknown word may be the unit of a figure with no currency of its own, as in "3 GANGS".
  for unit in per_units {
    for aside in [" NET", " NET OF COMM"] {
      text = "{headings} USD 500{slash}250{aside}{unit}"
      expect (text, rates_in(text)) == (text, (none, none))
    }
  }
}
