// Rule 7: a clause's number never becomes an amount in the record, or a conflict in its list.

import recap { read }

import ./desk { Nothing, Settled, outcome, pick, settled, unrecognised }

fn listed_with_lines(text: Str) -> List<(Text, Int)> {
  read<Nothing>(text).unrecognised.map(quote => (quote.text, quote.line))
}

test "a clause's number isn't a laytime" {
  text = "11. LAYTIME 72 HRS\n12. WWD SHEX"
  expect settled(text) == Settled { laytime: 72 * 60, flags: [:shex, :weather_working_days] }
  expect listed_with_lines(text) == [("11", 1), ("12", 2)]
}

test "a numbered line gives nothing to the heading above it" {
  text = "DEMURRAGE\n10) USD 15,000"
  expect settled(text) == Settled {}
  expect unrecognised(text) == "DEMURRAGE|10|USD|15,000"
}

test "the rest of a numbered line is read" {
  text = "1) 72 HRS SHINC\n2) USD 15,000 PDPR DEM\n3) DHD"
  expect settled(text) == Settled {
    laytime: 72 * 60,
    demurrage: 1_500_000,
    despatch: 750_000,
    flags: [:shinc, :half_despatch, :pro_rata],
  }

  expect unrecognised(text) == "1|2|3"
}

test "any other figure that starts a line is still an amount" {
  (text, hours) = each(("3.5 WWD SHEX", 84), ("12 WWD SHEX", 288))
  expect settled(text) == Settled { laytime: hours * 60, flags: [:shex, :weather_working_days] }
}

// Each of these could take a figure or a word from the next line.
const line_ends: List<Str> = [
  "LAYTIME",
  "LAYTIME 3",
  "LAYTIME 3 DAYS",
  "LAYTIME 3 DAYS AND",
  "5 WWD",
  "DEM",
  "DEM AT",
  "DEM USD",
  "DEM PDPR",
  "DEM 500",
  "DEM USD 500",
  "DEM USD 500 PER",
  "DEM USD 500 P/",
  "DEM /",
  "DEM/DESP",
  "DEM/DESP USD 500",
  "DEM/DESP USD 500 /",
  "USD 500 DEM",
  "USD 500/250 DEM/DESP",
  "DESP",
  "DHD",
  "USD",
  "72",
  "WIBON",
  "DEM USD 500.",
]

// Each of these could make an amount of a figure before it, or go on with one.
const line_starts: List<Str> = [
  "WWD SHEX", "HRS SHINC", "DAYS LAYTIME", "RUNNING HOURS", "72 HRS SHINC", "-72 HRS SHINC",
  "12 HRS", ".5 WWD", "USD 15,000", "USD DEM", "EUR", "250", "000", "K", "% DESPATCH", "/ 250",
  "USD 600 DEM", "DESP USD 500/250", "PER HOUR", "HOURLY", "HOURLY DEM USD 600", "PDPR DEM",
  "PER MT", "DAY", "REVERSIBLE", "HD", "BENDS", "NOR SHINC",
]

const margins: List<Str> = ["", "  ", "\t", "\u{a0}", "\u{feff}"]
const closers: List<Str> = [". ", ") ", "] ", ".\t", ")\u{a0}", ".   "]

type Number = Int where 0 <= it <= 99
type Pieces = List<u8> where it.size <= 4

test "a line reads as it does without its number, which is listed" (
  number: Number,
  style: (u8, u8),
  pieces: Pieces,
) {
  line = pieces.map(piece => pick(line_starts + line_ends, piece)).join(" ")
  for digits in ["{number}", number.zero_pad(2)] {
    text = "{pick(margins, style.0)}{digits}{pick(closers, style.1)}{line}"
    expect (text, outcome(text)) == (text, outcome(line))
    expect listed_with_lines(text) == [(digits, 1)] + listed_with_lines(line)
  }
}

test "a numbered line adds nothing to the line above, any more than if a word came between them" {
  (number, closer) = each(("50", ". "), ("7", ") "), ("24", ".\n"))
  for above in line_ends {
    for line in line_starts {
      text = "{above}\n{number}{closer}{line}"
      apart = "{above}\nZQZ\n{line}"
      expect (text, outcome(text)) == (text, outcome(apart))
      expect (text, listed_with_lines(text).map(((words, _)) => words))
        == (text, listed_with_lines(apart).map(((words, _)) => words.replace("ZQZ", number)))
    }
  }
}

test "a day's length on a numbered line is no laytime, and no part of the one above" {
  link = each("\n2. OF ", "\n2) OF ", " OF\n2. ", " OF\n2) ")
  expect settled("LOAD 8,000 MT PWWD{link}24 HRS SHEX")
    == Settled { flags: [:shex, :weather_working_days] }

  text = "LAYTIME 5 WWD{link}8 HRS SHEX"
  expect settled(text) == Settled { laytime: 120 * 60, flags: [:shex, :weather_working_days] }
  expect unrecognised(text) == "2|8|HRS"
}

test "a NOT that ends a line negates what's after the next line's number, and a NO doesn't" {
  expect settled("NOT\n2) SHINC") == Settled {}
  expect unrecognised("NOT\n2) SHINC") == "NOT|2|SHINC"
  expect settled("GEARED: NO\n2) SHINC") == Settled { flags: [:shinc] }
}

test "the rule has the limits that the README gives" {
  expect settled("{each("(12)", "12.)", "- 12.")} WWD SHEX").laytime == 288 * 60
  expect settled("100. WWD SHEX").laytime == 2400 * 60
  expect settled("72. HRS SHINC") == Settled { flags: [:shinc] }
}
