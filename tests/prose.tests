// Rule 8: a sentence about something else doesn't take or cancel the next one's amount.

import ./desk { Settled, outcome, settled, unrecognised }
import ./voyage { outcomes }

const once = "ONCE ON DEMURRAGE ALWAYS ON DEMURRAGE."
const both_rates = Settled { demurrage: 1_200_000, despatch: 600_000 }

test "a heading leaves a later amount that has its own heading" {
  expect settled("{once}\nUSD 6,000 DESP\nUSD 12,000 DEM") == both_rates
  expect settled("{once} DESPATCH USD 6,000 PDPR")
    == Settled { despatch: 600_000, flags: [:pro_rata] }
}

test "a heading leaves a later amount that measures something else" {
  expect settled("3.75% ADDCOM ON FRT/DEM\n72 HRS SHINC\nDEM USD 12,000")
    == Settled { laytime: 72 * 60, demurrage: 1_200_000, flags: [:shinc] }
  expect settled("DEM USD 12,000\nVSL TO PROCEED WITH UTMOST DESPATCH\n2.5% COMM")
    == Settled { demurrage: 1_200_000 }
  expect settled("72 HRS LAYTIME\nUSD 21 PMT FIOST") == Settled { laytime: 72 * 60 }
}

test "a heading leaves a later amount that has an unrecognised word after it" {
  expect settled("USD 12,000 / USD 6,000 DEM/DESP\nUSD 450,000 FREIGHT") == both_rates
  expect settled("SHIFTING NOT TO COUNT AS LAYTIME.\n12 HRS TT\nLAYTIME 72 HRS")
    == Settled { laytime: 72 * 60 }
  expect settled("72 HRS TOTAL LAYTIME\n12 HRS TT SHINC") == Settled { laytime: 72 * 60 }
}

test "a heading that's left with no amount is listed" {
  expect unrecognised("ADDCOM ON FRT/DEM/DESP\nUSD 450,000 FREIGHT")
    == "ADDCOM|FRT|DEM|DESP|USD|450,000|FREIGHT"
}

test "a heading still takes any other amount" {
  for text in [
    "DEMURRAGE\nUSD 12,000",
    "DEMURRAGE\nUSD 12,000 NET",
    "1. DEMURRAGE\nUSD 12,000 NET",
    "FIOST, DEMURRAGE\nUSD 12,000 NET",
    "AGREED DEMURRAGE:\nUSD 12,000 NET",
    "AGREED DEMURRAGE RATE:\nUSD 12,000 NET",
    "AGREED DEMURRAGE USD 12,000 NET",
    "FRT USD 21 PMT FIOST DEM\nUSD 12,000 PDPR",
    "FRT USD 21 PMT FIOST DEM. USD 12,000 COMM 2.5%",
  ] {
    terms = settled(text)
    expect (text, terms.demurrage, terms.conflicts) == (text, 1_200_000, [])
  }

  expect settled("FRT USD 21 PMT FIOST DEM\nUSD 12,000 DESP USD 6,000") == both_rates
  expect settled("FIOST DEM./DESP. USD 12,000/6,000 NET") == both_rates
  expect settled("USD 12,000 DEM / DESP\nUSD 6,000 NET") == both_rates
  expect settled("USD 12,000 DEM\nUSD 15,000")
    == Settled { demurrage: 1_200_000, conflicts: [:demurrage] }
}

test "an amount that a heading takes is still an error if it can't be used" {
  text = each("DEM 72 HRS", "DEM\n72 HRS", "FIOST DEM\nEUR 500", "FIOST DEM\nUSD 500 PER WEEK")
  expect outcome(text) == "demurrage wrong_unit []"
}

test "a pair of headings leaves a pair of sums" {
  above = each("ADDCOM ON FRT/DEM/DESP", "USD 12,000 / USD 6,000 DEM/DESP")
  expect settled("{above}\nUSD 21 / USD 22 {each("PMT", "FREIGHT")}") == settled(above)
}

test "a heading's dot starts no pair with one rate, and a full stop ends a term" {
  expect settled("ADDCOM ON FRT/DEM. DESP USD 6,000") == Settled { despatch: 600_000 }
  expect settled("UTMOST DESPATCH. FREE PRATIQUE") == Settled {}
  expect settled("AGREED DESPATCH....FREE") == Settled { despatch: 0, flags: [:free_despatch] }
}

test "the limits that README.md gives" {
  expect settled("FIOST DEM\nUSD 12,000 NET") == Settled {}
  expect settled("FIOST DEM\nUSD 12,000 DESP TBA") == Settled { despatch: 1_200_000 }
  expect settled("FIOST DEM\nUSD 12,000 DESP\nUSD 6,000")
    == Settled { despatch: 1_200_000, conflicts: [:despatch] }
  expect settled("ADDCOM ON FRT/DEM. USD 6,000 DESP") == Settled { demurrage: 600_000 }
  expect settled("ADDCOM ON FRT/DEM\nUSD 450,000{each("", " FOR FREIGHT")}")
    == Settled { demurrage: 45_000_000 }
  expect outcome("ADDCOM ON FRT / DEM\n72 HRS SHINC") == "demurrage wrong_unit []"
}

// Each has its own heading and amount.
const headed_lines: List<Str> = [
  "DEM USD 12,000",
  "USD 12,000 DEM",
  "11,000 PDPR DEMURRAGE",
  "USD 12,000 DHD",
  "EUR 500 DEM",
  "DESPATCH USD 6,000",
  "USD 6,000 DESP WTS",
  "USD 6,000 PER DAY PRO RATA DESPATCH",
  "6,000 DESP",
  "HALF DESPATCH USD 6,000",
  "DESP USD 6,000 / USD 12,000 DEM",
  "USD 6,000 DESP USD 12,000 DEM",
  "USD 6,000 DESP 72 HRS SHINC",
  "USD 6,000 DESP 2 SB",
  "DEM/DESP USD 12,000 / USD 6,000",
  "USD 12,000/6,000 DEM/DESP",
  "USD 5,000 / USD 9,000 DESP & DEM",
  "USD 12,000 DEM/DESP",
  "DESP/DEM $6/12K",
  "LAYTIME 72 HRS",
  "4 DAYS TOTAL LAYTIME",
  "72 HRS SHINC LAYTIME",
  "DISCH 2 DAYS LAYTIME",
  "4 DAYS SHINC LAYTIME BENDS",
  "2) USD 5,000 DESP",
  "LOAD USD 10,000 DEM",
  "USD 4,000 DESP AT DISPORT",
  "DEM LOAD USD 500 / DISCH USD 400",
]

const other_matters: List<Str> = [
  "USD 450,000 FREIGHT",
  "USD 21 PMT",
  "USD 21.50 PER MT",
  "USD 21/22 PMT",

  "USD 450,000 LUMPSUM",
  "USD 9,000 DAILY HIRE",
  "2.5% COMM",
  "50% FREIGHT PREPAID",
  "12 HRS TT",
  "12 HRS TT SHINC",
  "50,000 MT",
  "50K MT",
  "2 SB",
]

const sentences: List<Str> = [
  "ONCE ON DEMURRAGE ALWAYS ON DEMURRAGE",
  "VSL TO PROCEED WITH UTMOST DESPATCH",
  "SHIFTING NOT TO COUNT AS LAYTIME",
  "3.75% ADDCOM ON FRT/DEMURRAGE",
  "COMM ON FRT/DEMURRAGE/DESPATCH",
  "1.25% ON DEMURRAGE",
]

test "a sentence between two lines with their own headings and amounts changes nothing" {
  sentence = each(once, "TRANSHIPMENT NOT ALLOWED.")
  above = headed_lines[each(0..headed_lines.size)]
  for below in headed_lines {
    text = "{above}\n{sentence}\n{below}"
    expect (text, outcomes(text)) == (text, outcomes("{above}\n{below}"))
    expect (text, outcomes("{text}\nUSD 70")) == (text, outcomes("{above}\n{below}\nUSD 70"))
  }
}

test "a sentence that ends with a heading changes nothing that follows it" {
  sentence = sentences[each(0..sentences.size)] + each(".\n", "\n", ". ", ". / ", " FOR\r\n- ")
  for below in headed_lines + other_matters {
    // That's no clause's number.
    if below.starts_with("2)") and sentence.ends_with(" ") { continue }
    text = "{sentence}{below}\nDEM USD 700"
    expect (text, outcomes(text)) == (text, outcomes("{below}\nDEM USD 700"))
  }
}

test "another matter's amount changes nothing on the line above it" {
  above = headed_lines[each(0..headed_lines.size)]
  for below in other_matters {
    text = "{above}\n{below}"
    expect (text, outcomes(text)) == (text, outcomes(above))
  }
}

test "the length of a day doesn't decide whether a full stop ends a term" {
  expect outcomes("WWD OF 24 HOURS DESPATCH. FREE") == outcomes("WWD DESPATCH. FREE")
  expect settled("USD 6,000 DESPATCH. FREE PRATIQUE") == Settled { despatch: 600_000 }
}

test "a name that's left at a line's end doesn't take a time that has its own heading" {
  for below in headed_lines {
    above = "USD 3,000 DESP. AT DISPORT"
    expect (below, outcomes("{above}\n{once}\n{below}")) == (below, outcomes("{above}\n{below}"))
  }
}
