// Rule 2: a number in the record is exactly what the recap says. These tests draw a number, write
// it in each way that brokers do, and expect it back.

import recap { FieldError, Terms, read }

data Exact { minutes: Int?, demurrage: Int?, despatch: Int? }

Exact is Terms {
  may build
  minutes as :laytime(:minutes)
  demurrage as :demurrage(:cents_per_day)
  despatch as :despatch(:cents_per_day)
}

type Hundredths = Int where 0 <= it <= 100_000_000_000

// What may come between a heading and its amount.
const leaders: List<Str> = [" ", ": ", ":", ". ", ".", "......", " ... ", " - ", "-", " = ", " AT "]

fn spellings(hundredths: Int) -> List<Text> {
  whole = hundredths / 100
  places = (hundredths % 100).zero_pad(2)
  var written = List<Text>()
  for separator in ["", ",", "'", "’"] {
    grouped = whole.with_commas().replace(",", separator)
    written.extend(["{grouped}.{places}", "{grouped}.{places}00"])
    if places == "00" { written.push(grouped) }
  }

  written
}

test "a rate is read back to the cent" (hundredths: Hundredths) {
  (unit, factor) = each(("", 1), ("K PDPR", 1000), ("/HR", 24), (" THOUSAND HOURLY", 24_000))
  for figure in spellings(hundredths) {
    for leader in leaders {
      text = "DEM{leader}{figure}{unit}\nDESP{leader}${figure}{unit}"
      cents = hundredths * factor
      expect (text, read<Exact>(text).terms)
        == (text, Exact { minutes: none, demurrage: cents, despatch: cents })
    }
  }
}

test "a laytime is read back to the minute, or refused" (hundredths: Hundredths) {
  (unit, factor) = each((" MINS", 1), ("HRS", 60), (" WWD", 1440))
  for figure in spellings(hundredths) {
    for leader in leaders {
      text = "LAYTIME{leader}{figure}{unit}"
      if hundredths * factor % 100 == 0 {
        expect (text, read<Exact>(text).terms.minutes) == (text, some(hundredths * factor / 100))
      } else {
        expect read<Exact>(text) fails FieldError { field: "minutes", problem: :not_whole, .. }
      }
    }
  }
}

test "hours that describe a laytime's days aren't added to them" {
  laytime =
    each("5 DAYS AT 8 HRS", "5 DAYS TO BE OF 8 HRS", "5 WWD 8 HRS PER DAY", "0.5 DAYS (12 HRS)")
  expect read<Exact>("LAYTIME {laytime}") fails FieldError {
    field: "minutes",
    problem: :unreadable,
    ..,
  }
}

// NOTES.md's linking words, apart from AND and OF.
const links: List<Str> = [
  "ALLOWED", "AT", "@", "FOR", "IS", "ON", "RATE", "THE", "TO BE", "TOTAL", "TTL",
]

type Larger = Int where 1 <= it <= 1000
type Smaller = Int where 1 <= it <= 23

test "a smaller time is added only where the recap adds it" (large: Larger, small: Smaller) {
  (unit, minutes, part, part_minutes) =
    each(("DAYS", 1440, "HRS", 60), ("WWD", 1440, "MINS", 1), ("HRS", 60, "MINS", 1))

  for link in [" ", " AND ", " & "] {
    text = "LAYTIME {large} {unit}{link}{small} {part}"
    expect (text, read<Exact>(text).terms.minutes)
      == (text, some(large * minutes + small * part_minutes))
  }

  var others = ["{large}.5 {unit} {small} {part}"].list()
  for link in links {
    for words in [link, "AND {link}", "{link} OF"] {
      others.push("{large} {unit} {words} {small} {part}")
    }
  }

  for period in [" PER DAY", "/DAY", " DAILY", " A DAY", " PER HATCH", " PWWD"] {
    others.push("{large} {unit} {small} {part}{period}")
  }

  for other in others {
    expect read<Exact>("LAYTIME {other}") fails FieldError {
      field: "minutes",
      problem: :unreadable,
      ..,
    }
  }
}

test "each rate of a pair is read back" (first: u16, second: u16) {
  (demurrage, despatch) = (Int(first) + 1, Int(second) + 1)
  text = each(
    "DEM/DESP USD {demurrage}K/{despatch}K",
    "DEM/DESP USD {demurrage}000/{despatch}K",
    "DEM/DESP USD {demurrage}000 / {despatch}K",
    "DEM/DESP USD {demurrage}K / {(despatch * 1000).with_commas()}",
    "DEM/DESP USD {(demurrage * 1000).with_commas()}/{despatch}000",
  )

  expect read<Exact>(text).terms
    == Exact { minutes: none, demurrage: demurrage * 100_000, despatch: despatch * 100_000 }
}

test "the K of a pair is for both figures, even with blanks around the slash" {
  expect read<Exact>("DEM/DESP USD 12 / 6K").terms
    == Exact { minutes: none, demurrage: 1_200_000, despatch: 600_000 }
}

type Thousands = Int where 1 <= it <= 2000

test "a pair reads the same with blanks around its slash" (first: Thousands, second: Thousands) {
  slash = each(" / ", "/ ", " /")
  for places in ["", ".5"] {
    for unit in ["", "K", " THOUSAND", "K PDPR", "K USD", " PER HOUR", "K/HR"] {
      text = "DEM/DESP ${first}{places}{slash}{second}{unit}"
      expect (text, read<Exact>(text).terms) == (text, read<Exact>(text.replace(slash, "/")).terms)
    }
  }
}

test "a figure doesn't take the other's K if it's complete, or is hundreds beside hundreds" {
  (pair, demurrage, despatch) = each(
    ("USD 500 PH / 6K PD", 1_200_000, 600_000),
    ("80 USD / 0.04K", 8000, 4000),
    ("USD 80 / USD 0.04K", 8000, 4000),
    ("USD 900/0.45K", 90_000, 45_000),
    ("USD 900 / 0.45K", 90_000, 45_000),
    ("USD 1.5 / 0.75K", 150_000, 75_000),
  )

  expect read<Exact>("DEM/DESP {pair}").terms == Exact { minutes: none, demurrage, despatch }
}

test "a rate isn't read from just the first part of its figure" {
  figure = each("15, 000", "12, 500 PDPR", "15\t000", "15 - 20K")
  expect read<Exact>("DEM USD {figure}") fails FieldError {
    field: "demurrage",
    problem: :unreadable,
    ..,
  }
}

type Group = Int where 0 <= it <= 999

test "however a rate's figure is broken, it's refused" (high: Group, low: Group) {
  after = each("", ".50", " PDPR", "/DAY", " USD", "K", " DHD", " DESP USD 5", ", WIBON", "\nWIBON")
  for gap in [", ", " ,", " , ", ". ", " ", "  ", "\t", "\u{2009}", "_", "‘", " - ", " -", "—"] {
    expect read<Exact>("DEM USD {high}{gap}{low.zero_pad(3)}{after}") fails FieldError {
      field: "demurrage",
      problem: :unreadable,
      ..,
    }
  }
}

test "a range of rates is refused, with blanks around its dash or without" {
  dash = each("-", " - ", " – ", "—")
  expect read<Exact>("DEM USD 15,000{dash}20,000 PDPR") fails FieldError {
    problem: :unreadable,
    ..,
  }
}

test "a figure that starts something else leaves the rate before it alone" {
  after = each(
    ", 120 HRS SHINC",
    ", 500 MT",
    ", 500 CRANES",
    ", 250 DESP",
    ", 250 USD DESP",
    " 8,000 PWWD",
    " 2.5% COMM",
    " 1/2 DESP",
    " 12. LAYTIME 72 HRS",
    " 12) LAYTIME 72 HRS",
    ". 12. COMMISSION",
    "\n101",
  )

  expect read<Exact>("DEM USD 500{after}").terms.demurrage == 50_000
}

test "despatch at 0.5 of demurrage is half of it" {
  expect read<Exact>("DEM USD 12,000.01, DESP 0.5 OF DEM").terms.despatch == 600_000
}

test "a share of demurrage is half of it or refused, and never a sum of money" {
  share = each(0..100)
  places = share.zero_pad(2)
  for written in ["0.{places}", ".{places}", "{share}%", "{share}/100", "{share} PCT"] {
    for subject in ["DEM", "THE DEMURRAGE RATE"] {
      text = "DEM USD 12,000.01, DESP {written} OF {subject}"
      if share == 50 and written != "50/100" {
        expect (text, read<Exact>(text).terms.despatch) == (text, some(600_000))
      } else {
        expect read<Exact>(text) fails FieldError { field: "despatch", .. }
      }
    }
  }
}
