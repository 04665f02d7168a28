// Rule 9: the hours in "PWWD OF 24 HRS" say how long a day is, and are never a laytime.

import recap { FieldError, Flag, Quote, Terms, read }

import ./desk { Desk, Settled, conflicts_in, listed_in, outcome, pick, settled, unrecognised }
import ./voyage { outcomes }

data NeedsLaytime { laytime: Int }

NeedsLaytime is Terms {
  may build
  laytime as :laytime(:hours)
}

test "loading rates per day of 24 hours give no laytime" {
  text = "LOAD 8,000 MT PWWD OF 24 HRS SSHEX EIU\nDISCH 5,000 MT PWWD OF 24 HRS SSHEX EIU\n"
    + "DEM USD 16,000 PDPR DHD"
  expect settled(text) == Settled {
    demurrage: 1_600_000,
    despatch: 800_000,
    flags: [:sshex, :weather_working_days, :even_if_used, :half_despatch, :pro_rata],
  }

  expect unrecognised(text) == "LOAD|8,000|MT|24|HRS|DISCH|5,000|MT|24|HRS"
  expect read<Desk>(text).unrecognised.map(quote => quote.line) == [1, 1, 1, 1, 1, 2, 2, 2, 2, 2]
  expect read<NeedsLaytime>(text) fails FieldError { field: "laytime", problem: :missing, .. }
}

test "the laytime after such a loading rate is kept, with no conflict" {
  text = "LOAD 8,000 MT PER WEATHER WORKING DAY OF 24 CONSECUTIVE HOURS SHINC\nLAYTIME 6 WWD"
  expect settled(text) == Settled { laytime: 144 * 60, flags: [:shinc, :weather_working_days] }
  expect unrecognised(text) == "LOAD|8,000|MT|PER|24|CONSECUTIVE HOURS"
}

test "24 hours straight after PWWD need no OF" {
  expect settled("LOAD 8,000 MT PWWD (24 CONSEC HRS) SHEX UU BENDS")
    == Settled { flags: [:shex, :weather_working_days, :unless_used, :both_ends] }
}

test "OF may follow a term or a line break, and give any number of hours" {
  text = each(
    "LOAD 8,000 MT PWWD SHEX OF 24 RUNNING HOURS",
    "LOAD 8,000 MT PER WWD\nOF 24 HRS SHEX",
    "LOAD 8,000 MT PWWD OF 8 HRS SHEX",
  )

  expect settled(text) == Settled { flags: [:shex, :weather_working_days] }
}

test "the length of the laytime's own days isn't listed" {
  text = each(
    "LAYTIME 5 DAYS WWD OF 24 HRS SHEX",
    "LAYTIME 5 WWD (24 CONSECUTIVE HOURS) SHEX",
    "LAYTIME 5 WWD OF 24 CONSECUTIVE HOURS SHEX",
  )

  expect settled(text) == Settled { laytime: 120 * 60, flags: [:shex, :weather_working_days] }
  expect unrecognised(text) == ""
}

test "a laytime in days of another length is refused" {
  laytime = each("LAYTIME 5 WWD OF 8 HRS", "LAYTIME 5 DAYS WWD OF 8 HRS")
  expect read<Desk>("{laytime} SHEX") fails FieldError {
    field: "laytime",
    problem: :unreadable,
    stated: some(Quote { text: laytime, line: 1 }),
  }
}

test "demurrage per day of 24 hours gives no laytime, and the terms after it are read" {
  (term, flag) = each(("SHINC", Flag.shinc), ("OR PRO RATA", Flag.pro_rata))
  text = "DEM USD 16,000 PER DAY OF 24 HOURS {term}"
  expect settled(text) == Settled { demurrage: 1_600_000, flags: [flag] }
  expect unrecognised(text) == "24|HOURS"
}

test "hours anywhere else are still laytime" {
  expect settled("LAYTIME OF 24 HRS SHINC") == Settled { laytime: 24 * 60, flags: [:shinc] }
  expect settled("LOAD 8,000 MT PWWD\n24 HRS SHINC")
    == Settled { laytime: 24 * 60, flags: [:shinc, :weather_working_days] }
  expect settled("DEM USD 4,500 PDPR 24 HRS SHINC")
    == Settled { laytime: 24 * 60, demurrage: 450_000, flags: [:shinc, :pro_rata] }
  expect settled("LAYTIME 3 WWD 12 HRS SHINC")
    == Settled { laytime: 84 * 60, flags: [:shinc, :weather_working_days] }
}

const weather_days: List<Str> = [
  "WWD",
  "wwds",
  "W.W.D.",
  "WW. DAYS",
  "WEATHER WORKING DAY",
  "PWWD",
  "P.W.W.D.",
]

const other_days: List<Str> = [
  "DAY", "days", "RUNNING DAY", "WD", "W.D.", "WORKING DAYS", "PD", "P/D", "DAILY", "A DAY", "PDPR",
  "P.D.P.R.",
]

// Each has the words that are listed for it.
const hours: List<(Str, Str)> = [
  ("HRS", "HRS"),
  ("hour", "hour"),
  ("RH", "RH"),
  ("RUNNING HOURS", "RUNNING HOURS"),
  ("CONSEC. HRS", "CONSEC. HRS"),
  ("CONSECUTIVE\nHOURS", "CONSECUTIVE|HOURS"),
]

test "a rate's day of any length is listed, and the rest is read as it is without it" {
  rate = each("LOAD 8,000 MT", "LOAD 8,000 MT PER", "DEM USD 100", "DEM USD 100 PER")
  (link, figure) = each((" OF ", "24"), ("\nOF\n", "8"), (" SSHEX\nEIU OF ", "22.5"))
  for day in weather_days + other_days {
    before = "{rate} {day}{link.cut_text("OF").0.trim_end()}"
    without = outcome("{before} SSHEX BENDS\n6 WWD")
    for (unit, listed) in hours {
      text = "{rate} {day}{link}{figure} {unit} SSHEX BENDS\n6 WWD"
      expect (text, outcome(text)) == (text, without)
      expect (text, read<NeedsLaytime>(text).terms.laytime) == (text, 144)
      expect "|{listed_in(text)}|".contains("|{figure}|{listed}|")
    }
  }
}

test "straight after a weather working day, 24 hours are its length, and others are laytime" {
  day = weather_days[each(0..weather_days.size)]
  (opening, closing) = each((" ", ""), (" (", ")"), ("[", "]"), (" - ", ""))
  for (unit, listed) in hours {
    text = "LOAD 8,000 MT PER {day}{opening}24 {unit}{closing} SHEX"
    expect (text, settled(text)) == (text, Settled { flags: [:shex, :weather_working_days] })
    expect unrecognised(text) == "LOAD|8,000|MT|PER|24|{listed}"
  }

  expect settled("LOAD 8,000 MT PER {day}{opening}72 HRS{closing} SHEX").laytime == 72 * 60
}

test "a laytime's own days are 24 hours long, or else it's refused" {
  (shape, total) = each(
    ("LAYTIME 5 DAYS#", 120),
    ("LAYTIME 5 WD SHEX UU#", 120),
    ("LAYTIME 5 DAYS\nWWD#", 120),
    ("LAYTIME 5 DAYS PWWD#", 120),
    ("LAYTIME 5 DAYS SHEX/UU REVERSIBLE, WWD#", 120),
    ("LAYTIME 5 DAYS OF 24 HRS WWD#", 120),
    ("LAYTIME 5 DAYS# AND 12 HRS", 132),
    ("LAYTIME 5 DAYS 12 HRS WWD#", 132),
    ("5 DAYS# LAYTIME", 120),
    ("5 DAYS LAYTIME WWD#", 120),
    ("5 DAYS# SHINC", 120),
    ("5 WWD#", 120),
  )

  for (unit, _) in hours {
    for link in [" OF ", "\nOF ", " OF\n"] {
      text = shape.replace("#", "{link}24 {unit}")
      expect (text, settled(text))
        == (text, Settled { ..settled(shape.replace("#", "")), laytime: total * 60 })
      expect (text, unrecognised(text)) == (text, "")

      for figure in ["8", "25", "24.5", "8/24"] {
        expect read<Desk>(shape.replace("#", "{link}{figure} {unit}")) fails FieldError {
          field: "laytime",
          problem: :unreadable,
          ..,
        }
      }
    }
  }
}

test "the length of any other day is listed, and leaves the laytime alone" {
  shape = each(
    "LAYTIME 120 HRS WWD#",
    "LAYTIME 5 DAYS LOAD 8,000 MT PWWD#",
    "LAYTIME 5 DAYS\nPWWD# 8,000 MT",
    "LAYTIME 5 DAYS, WORKING DAY# FOR STEVEDORES",
    "LAYTIME 5 DAYS DEM USD 100 PER DAY#",
    "LAYTIME 5 DAYS FD PWWD#",
    "LAYTIME 5 WWD NOTICE 2 DAYS#",
    "LOAD 8,000 MT PWWD# 5 WWD",
  )

  figure = each("8", "24")
  text = shape.replace("#", " OF {figure} HRS")
  expect settled(text).laytime == 120 * 60
  expect unrecognised(text).contains("{figure}|HRS")
}

test "laytimes in days of different lengths conflict" {
  expect conflicts_in("5 WWD OF 8 HRS, 5 WWD OF 10 HRS") == [:laytime]
  expect conflicts_in("5 WWD OF 24 HRS, 5 DAYS WWD OF 8 HRS") == [:laytime]
  expect conflicts_in("5 WWD OF 8 HRS, 5 WWD OF 8 HRS").is_empty()
}

test "a length is listed in its place, and pieces that touch are listed as one" {
  expect unrecognised("DEM PER WD OF 8HRS USD 100 PER WD OF 9 HRS ZQZ") == "WD|8HRS|WD|9|HRS|ZQZ"
}

test "a line break in a length ends no clause, and a full stop before it does" {
  expect settled("NOR 2 DAYS\nOF 24 HRS SHINC") == Settled {}
  expect settled("LOAD 8,000 MT PWWD. 24 HRS SHINC").laytime == 24 * 60
  expect settled(each("5 WD. OF 24 HRS SHEX", "5 WD. SHEX")) == Settled { flags: [:shex] }
  expect settled(each("5 W.D. OF 24 HRS SHEX", "5 W.D. SHEX"))
    == Settled { laytime: 120 * 60, flags: [:shex, :working_days] }
}

test "the rule has the limits that the README gives" {
  text = each(
    "PWWD OF 24 WORKING HOURS SHEX",
    "PWWD, OF 24 HRS SHEX",
    "PWWD SHEX/UU OF 24 HRS SHEX",
    "PWWD\n24 HRS SHEX",
  )

  expect settled("LOAD 8,000 MT {text}").laytime == 24 * 60
  expect settled("DEM USD 500 PER DAY (24 HRS) SHINC").laytime == 24 * 60
  expect settled("LOAD 8,000 MT PWWD 24 HRS SHINC").laytime is none
}

test "working hours in a demurrage rate's period are still no laytime" {
  text = "DEM USD 100 PER DAY OF 24 WORKING HOURS SHINC"
  expect settled(text) == Settled { demurrage: 10_000, flags: [:shinc] }
  expect unrecognised(text) == "24|WORKING HOURS"
}

// None of these is a length of time, or makes one with a word for a day.
const timeless: List<Str> = [
  "LAYTIME", "DEM", "DESP", "DHD", "FD", "DEM USD 100 PER", "LOAD 8,000 MT", "PER", "SHINC", "SHEX",
  "UU", "BENDS", "OR PRO RATA", "REVERSIBLE", "NOR", "NOT", "NO", "ZQZ", "OF", "AND", "PMT", "PHR",
]

const times: List<Str> = [
  "3",
  "LAYTIME 3",
  "USD 100",
  "12 HRS",
  "24 HRS",
  "72 RUNNING HOURS",
  "OF 8 HRS",
  "30 MINS",
  "OF 24 WORKING HOURS",
  "1/2 DESP",
]

const gaps: List<Str> = [
  " ", " ", " ", " ", " ", "\n", ", ", ". ", "/", " / ", " (", " -", " –", "..", ": NO, ", "\n2) ",
]

const links: List<Str> = [" OF ", " of ", "\nOF ", " OF\n"]

// A day comes with choices of how to write its length.
type Word = timeless(u8) | time(u8) | day(u8, u8, u8)
type Words = List<(Word, u8)> where it.size <= 12

// Writes the words, with this many hours after each day, if a figure is given.
fn jumbled(words: Words, figure: Str?) -> Text {
  var text = ""
  for (word, gap) in words {
    match word {
      :timeless(choice) => text.add(pick(timeless, choice))
      :time(choice) => text.add(pick(times, choice))
      :day(choice, link, unit) => {
        text.add(pick(weather_days + other_days, choice))
        if figure is some(count) { text.add("{pick(links, link)}{count} {pick(hours, unit).0}") }
      }
    }

    text.add(pick(gaps, gap))
  }

  text
}

test "whatever words are around it, the length of a day is never the laytime" (words: Words) {
  text = jumbled(words.filter(((word, _)) => word is not :time(_)), each("24", "8", "72"))
  expect read<NeedsLaytime>(text) fails FieldError { problem: :missing, .. }
}

test "a half with a minus sign is a figure, which the heading before it takes" {
  expect read<NeedsLaytime>("LAYTIME -1/2 DESP") fails FieldError { problem: :wrong_unit, .. }
}

test "adding OF 24 HOURS after a day changes neither the record nor the conflicts" (words: Words) {
  without = jumbled(words, none)

  // These run together into one unknown word, so there's no word for a day to add anything after.
  if ["P/D", "P.", "W.", "A DAY"].any(initial => without.contains("P/D/{initial}")) { return }

  text = jumbled(words, "24")
  expect (text, outcome(text)) == (text, outcome(without))
}

test "a dash after the last dot of a day is a bullet, with its length or without" {
  length = each("", " OF 24 HOURS", " OF 24 HOURS OF 24 RH")
  dash = each("-", "–")
  expect settled("DEM USD 500 P.D.{length} {dash}72 HRS SHINC")
    == Settled { laytime: 72 * 60, demurrage: 50_000, flags: [:shinc] }
  expect settled("DEM USD 500 P.D.{length} {dash}1/2 DESP").despatch == 25_000
  expect settled("LOAD PER W.W.D.{length} {dash}24 HRS {dash}72 HRS SHINC").laytime == 72 * 60

  // With no dot, it's a minus sign.
  expect read<Desk>("DEM USD 500 PD{length} {dash}72 HRS SHINC") fails FieldError {
    field: "laytime",
    problem: :unreadable,
    ..,
  }
}

// Drawn recaps seldom have a given day, gap and word in a row, so this tries every one.
test "whatever comes straight after a day, adding OF 24 HOURS changes nothing" {
  day = (weather_days + other_days)[each(0..weather_days.size + other_days.size)]
  for gap in Set.of(gaps) {
    for after in timeless + times + ["50% DESP", ".5 DAYS", "24 HRS -72 HRS"] {
      for before in ["DEM USD 500", "LAYTIME 5"] {
        text = "{before} {day} OF 24 HOURS{gap}{after} SHINC"
        expect (text, outcome(text)) == (text, outcome("{before} {day}{gap}{after} SHINC"))
      }
    }
  }
}

test "initials that a slash joins are one unknown word, and no word for a day" {
  expect unrecognised("P/D/P.D.P.R.") == "P/D/P.D.P.R"
}

test "a line break inside a day's length puts nothing after it on a later line" {
  length = each("\nOF 24 HRS", " OF\n24 HRS", " OF 24 CONSECUTIVE\nHOURS")
  for (before, after) in [
    ("DEM USD 100 PER WWD", " PMT"),
    ("DEM USD 100 PD", ". EUR"),
    ("LAYTIME 2 WWD", ". NOT ALLOWED"),
    ("LOAD 2 WWD", ". SHEX"),
    ("DEM L/D USD 100 PD", ". WTS / USD 50"),
  ] {
    text = "{before}{length}{after}"
    expect (text, outcomes(text)) == (text, outcomes("{before}{after}"))
  }
}
