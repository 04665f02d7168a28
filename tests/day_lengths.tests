// The hours in "PWWD OF 24 HRS" say how long a day is, and are never a laytime.

import recap { FieldError, Flag, Quote, Terms, read }

import ./desk { Desk, Settled, settled, unrecognised }

data NeedsLaytime { laytime: Int }

NeedsLaytime is Terms {
  may build
  laytime as :laytime(:hours)
}

test "loading rates per day of 24 hours give no laytime" {
  text = "LOAD 8,000 MT PWWD OF 24 HRS SSHEX EIU\nDISCH 5,000 MT PWWD OF 24 HRS SSHEX EIU\n"
    + "DEM USD 16,000 PDPR DHD"
  expect settled(text) == Settled {
    demurrage: 1_600_000,
    despatch: 800_000,
    flags: [:sshex, :weather_working_days, :even_if_used, :half_despatch, :pro_rata],
  }

  expect unrecognised(text) == "LOAD|8,000|MT|24|HRS|DISCH|5,000|MT|24|HRS"
  expect read<Desk>(text).unrecognised.map(quote => quote.line) == [1, 1, 1, 1, 1, 2, 2, 2, 2, 2]
  expect read<NeedsLaytime>(text) fails FieldError { field: "laytime", problem: :missing, .. }
}

test "the laytime after such a loading rate is kept, with no conflict" {
  text = "LOAD 8,000 MT PER WEATHER WORKING DAY OF 24 CONSECUTIVE HOURS SHINC\nLAYTIME 6 WWD"
  expect settled(text) == Settled { laytime: 144, flags: [:shinc, :weather_working_days] }
  expect unrecognised(text) == "LOAD|8,000|MT|PER|24|CONSECUTIVE HOURS"
}

test "24 hours straight after PWWD need no OF" {
  expect settled("LOAD 8,000 MT PWWD (24 CONSEC HRS) SHEX UU BENDS")
    == Settled { flags: [:shex, :weather_working_days, :unless_used, :both_ends] }
}

test "OF may follow a term or a line break, and give any number of hours" {
  text = each(
    "LOAD 8,000 MT PWWD SHEX OF 24 RUNNING HOURS",
    "LOAD 8,000 MT PER WWD\nOF 24 HRS SHEX",
    "LOAD 8,000 MT PWWD OF 8 HRS SHEX",
  )

  expect settled(text) == Settled { flags: [:shex, :weather_working_days] }
}

test "the length of the laytime's own days isn't listed" {
  text = each(
    "LAYTIME 5 DAYS WWD OF 24 HRS SHEX",
    "LAYTIME 5 WWD (24 CONSECUTIVE HOURS) SHEX",
    "LAYTIME 5 WWD OF 24 CONSECUTIVE HOURS SHEX",
  )

  expect settled(text) == Settled { laytime: 120, flags: [:shex, :weather_working_days] }
  expect unrecognised(text) == ""
}

test "a laytime in days of another length is refused" {
  laytime = each("LAYTIME 5 WWD OF 8 HRS", "LAYTIME 5 DAYS WWD OF 8 HRS")
  expect read<Desk>("{laytime} SHEX") fails FieldError {
    field: "laytime",
    problem: :unreadable,
    stated: some(Quote { text: laytime, line: 1 }),
  }
}

test "demurrage per day of 24 hours gives no laytime, and the terms after it are read" {
  (term, flag) = each(("SHINC", Flag.shinc), ("OR PRO RATA", Flag.pro_rata))
  text = "DEM USD 16,000 PER DAY OF 24 HOURS {term}"
  expect settled(text) == Settled { demurrage: 1_600_000, flags: [flag] }
  expect unrecognised(text) == "24|HOURS"
}

test "hours anywhere else are still laytime" {
  expect settled("LAYTIME OF 24 HRS SHINC") == Settled { laytime: 24, flags: [:shinc] }
  expect settled("LOAD 8,000 MT PWWD\n24 HRS SHINC")
    == Settled { laytime: 24, flags: [:shinc, :weather_working_days] }
  expect settled("DEM USD 4,500 PDPR 24 HRS SHINC")
    == Settled { laytime: 24, demurrage: 450_000, flags: [:shinc, :pro_rata] }
  expect settled("LAYTIME 3 WWD 12 HRS SHINC")
    == Settled { laytime: 84, flags: [:shinc, :weather_working_days] }
}
