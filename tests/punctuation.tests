// Where a clause ends decides whose an amount is, so each way to end one has to read the same.

import recap { read }

import ./desk { Nothing, Settled, outcome, pick, settled }

test "a notice's time isn't the laytime when the notice is in initials" {
  matter = each("N.O.R.", "T.T.")
  expect settled("{matter} 6 HRS SHINC\nLAYTIME 72 HRS SHEX")
    == Settled { laytime: 72 * 60, flags: [:shex] }
}

test "hours after days in initials are part of the laytime" {
  expect settled("LAYTIME 3 W.W.D. 12 HRS").laytime == 84 * 60
}

test "a carriage return or a word processor's line break ends a line" {
  line_break = each("\r", "\u{b}", "\u{2028}")
  expect settled("GEARED: NO{line_break}DESPATCH USD 500") == Settled { despatch: 50_000 }
  expect settled("NOR WIBON{line_break}72 HRS SHINC")
    == Settled { laytime: 72 * 60, flags: [:shinc] }
}

test "the last word of a sentence doesn't make despatch free, or half" {
  before = each("GEARED: NO", "TAX FREE", "ADVANCE 50%")
  expect settled("DEM USD 12,000. {before}. DESPATCH USD 5,000")
    == Settled { demurrage: 1_200_000, despatch: 500_000 }
}

const initials: List<Str> = [
  "NOR", "TT", "FIO", "WWD", "WD", "PWWD", "PD", "PH", "PDPR", "USD", "PMT", "DHD", "FD", "SHEX",
]

const pieces: List<Str> = [
  "LAYTIME", "LAYTIME 3", "3", "12 HRS", "24 HRS", "OF 24 HRS", "72 RUNNING HOURS", "SHINC",
  "BENDS", "DEM", "DESP", "DEM 500", "USD 500", "PRO RATA", "K", "NOT", "ZQZ",
]

const gaps: List<Str> = [" ", " ", " ", " ", " ", "\n", ", ", " / "]

type Word = initials(u8) | piece(u8)
type Words = List<(Word, u8)> where it.size <= 8

fn dotted(word: Str) -> Text { word.char_list().map(letter => "{letter}.").join("") }

test "the dots in initials change neither the record nor the conflicts" (words: Words) {
  var plain = "", with_dots = ""
  for (word, gap) in words {
    (written, in_initials) = match word {
      :initials(choice) => (pick(initials, choice), dotted(pick(initials, choice)))
      :piece(choice) => (pick(pieces, choice), Text(pick(pieces, choice)))
    }

    plain.add(written + pick(gaps, gap))
    with_dots.add(in_initials + pick(gaps, gap))
  }

  expect (with_dots, outcome(with_dots)) == (with_dots, outcome(plain))
}

// Drawn recaps seldom have a given three in a row, so this tries every one.
test "whatever is on each side of initials, their dots change nothing" {
  word = initials[each(0..initials.size)]
  for before in pieces {
    for after in pieces {
      text = "{before} {dotted(word)} {after} SHINC"
      expect (text, outcome(text)) == (text, outcome("{before} {word} {after} SHINC"))
    }
  }
}

// These are all that Unicode has.
const line_breaks: List<Str> = ["\r\n", "\r", "\u{b}", "\u{c}", "\u{85}", "\u{2028}", "\u{2029}"]

fn lines_listed(text: Str) -> List<Int> {
  read<Nothing>(text).unrecognised.map(quote => quote.line)
}

test "every kind of line break reads as a line feed does" (words: Words) {
  var text = ""
  for (word, gap) in words {
    text.add(match word {
      :initials(choice) => pick(initials, choice)
      :piece(choice) => pick(pieces, choice)
    })

    text.add(pick([" ", "\n", "\n\n"], gap))
  }

  for line_break in line_breaks {
    other = text.replace("\n", line_break)
    expect (other, outcome(other), lines_listed(other))
      == (other, outcome(text), lines_listed(text))
  }
}

test "no kind of line break ends a clause before a day's length" {
  line_break = line_breaks[each(0..line_breaks.size)]
  expect settled("NOR 2 DAYS{line_break}OF 24 HRS SHINC") == Settled {}
}

// Each ends with a whole word that could start a term.
const sentences: List<Str> = [
  "GEARED: NO", "TAX FREE", "ADVANCE 50%", "ADVANCE 50 PERCENT", "SECOND HALF", "HOLDS 1/2",
  "HOLDS ½", "ETA SATURDAY", "CLOSED SATURDAYS", "DESP HALF", "DESP 50%",
]

const terms: List<Str> = [
  "DESPATCH USD 5,000",
  "DESP HALF DEM",
  "DEM USD 500",
  "DHD",
  "SHINC",
  "SHEX",
  "REVERSIBLE",
  "WTS",
  "SUNDAYS AND HOLIDAYS EXCEPTED",
  "LAYTIME 72 HRS",
]

test "a full stop after a whole word keeps two sentences apart, as a line break does" {
  stop = each(". ", ".", "... ")
  for before in sentences {
    for after in terms {
      text = "DEM USD 500\n{before}{stop}{after}"
      expect (text, outcome(text)) == (text, outcome("DEM USD 500\n{before}\n{after}"))
    }
  }
}

test "a dot after a short form or a heading keeps nothing apart" {
  text =
    each("DESP. FREE", "DESPATCH.....HALF DEM", "50 PCT. DESP", "SAT. SHEX", "NO. 5 DAYS SHINC")
  expect settled("DEM USD 500, {text}") == settled("DEM USD 500, {text.replace(".", " ")}")
}
