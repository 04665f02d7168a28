// A rate is in the period and the currency that the recap gives it, and in no other clause's.

import recap { FieldError, read }

import ./desk { Desk, Settled, outcome, settled, unrecognised }

test "an hourly rate on the next line isn't the demurrage's period" {
  text = "DEM USD 15,000\nHOURLY RATE FOR CRANES USD 50"
  expect settled(text) == Settled { demurrage: 1_500_000 }
  expect unrecognised(text) == "HOURLY|CRANES|USD|50"
}

test "nor is an hourly word that may start a sentence" {
  expect read<Desk>("DEM USD 15,000\nAN HOUR AFTER BERTHING") fails FieldError {
    field: "demurrage",
    problem: :unreadable,
    ..,
  }
}

// Each gives 500 dollars, and has no period of its own.
const rates: List<Str> = [
  "DEM USD 500",
  "DEM 500",
  "DEM 500 USD",
  "DESP $0.5K",
  "DEM/DESP USD 500/500",
  "DEM/DESP USD 500 / USD 500",
]

const hourly: List<Str> = ["HOURLY", "PH", "P/H", "p.h.", "AN HOUR"]

test "another matter's clause leaves a rate as it is, or has it refused, and never changes it" {
  rate = rates[each(0..rates.size)]
  refused = "{if rate.starts_with("DEM") { "demurrage" } else { "despatch" }} unreadable []"
  for word in hourly {
    for gap in ["\n", "\n- ", ".\n"] {
      for priced in ["RATE FOR CRANES USD 50", "HIRE: $50", "RATE USD 50", "SHORE CRANE EUR 50"] {
        text = "{rate}{gap}{word} {priced}"
        expect (text, settled(text)) == (text, settled(rate))
        expect unrecognised(text).starts_with(word.trim_suffix("."))
      }
    }

    // These may just as well go on with the rate.
    for gap in ["\n", ". "] {
      for doubtful in ["REPORTS", "FOR ALL TIME LOST", "7", "NET WTS", "NET\nUSD 50"] {
        text = "{rate}{gap}{word} {doubtful}"
        expect (text, outcome(text)) == (text, refused)
      }
    }
  }
}

test "an hourly word before the next heading may be either rate's, if it starts the line" {
  expect outcome("DEM USD 12,000\nHOURLY DESPATCH RATE USD 250") == "demurrage unreadable []"
  expect settled("DEM USD 500.- PH DESP USD 250.- PH")
    == Settled { demurrage: 1_200_000, despatch: 600_000 }
}

test "an hourly word that starts nothing else is the rate's, even in a later clause" {
  rate = rates[each(0..rates.size)]
  for word in hourly + ["PER HOUR", "PHPR"] {
    for gap in ["\n", ".- "] {
      for after in ["", " OR PRO RATA", " WTS", " 72 HRS SHINC", "\nCRANES USD 50", ", WIBON"] {
        text = "{rate}{gap}{word}{after}"
        expect (text, settled(text)) == (text, settled("{rate} {word}{after}"))
        expect (settled(text).demurrage else settled(text).despatch) == 1_200_000
      }
    }
  }
}

test "a rate per hour, per ton or in euros isn't taken as dollars a day" {
  (text, problem) = each(
    ("USD 500 DEM PER HOUR", "unreadable"),
    ("HOURLY DEMURRAGE RATE USD 500", "unreadable"),
    ("DEM USD 500/- PER HOUR", "unreadable"),
    ("DEM USD 0.50 PER DAY PER MT", "wrong_unit"),
    ("DEM USD 70,000.- WEEKLY", "wrong_unit"),
    ("DEM 12,000 PDPR (EUR)", "wrong_unit"),
    ("DEM $12,000 CAD 72 HRS SHINC", "wrong_unit"),
  )

  expect outcome(text) == "demurrage {problem} []"
}
