// Notices, subjects, payments and turn time count days too, and their terms aren't the laytime's.

import recap { read }

import ./desk { Desk, Settled, settled, unrecognised }

test "a notice's SHINC isn't the laytime's" {
  text = "NOR TO BE TENDERED ATDN SHINC\nLAYTIME 72 HRS SHEX"
  expect settled(text) == Settled { laytime: 72, flags: [:shex] }
  expect unrecognised(text) == "NOR|TENDERED|ATDN|SHINC"
  expect read<Desk>(text).unrecognised.all(quote => quote.line == 1)
}

test "a loading rate's terms are read, and those of subjects and turn time aren't" {
  text = "SUB STEM/SHIPPERS APPROVAL WITHIN 24 HRS SHINC\n"
    + "LOAD 10,000 MT PWWD SSHEX EIU\n12 HRS TT UU"
  expect settled(text) == Settled { flags: [:sshex, :weather_working_days, :even_if_used] }

  listed = read<Desk>(text).unrecognised.map(quote => (quote.text, quote.line))
  expect listed.has(("SHINC", 1)) and listed.has(("UU", 3))
}

test "a laytime with no day-counting term doesn't get one from the subjects" {
  text = "LAYTIME 72 HRS\nSUBS TO BE LIFTED WITHIN 24 HRS SHEX"
  expect settled(text) == Settled { laytime: 72 }
  expect unrecognised(text) == "SUBS|LIFTED|WITHIN|24|HRS|SHEX"
}

test "a term is still read in the laytime's clause, or in one of its own" {
  text = each(
    "NOR WIBON / 72 HRS SHINC",
    "LAYTIME 72 HRS AFTER NOR SHINC",
    "LAYTIME 72 HRS\nNOR WWWW, SHINC",
  )

  expect settled(text) == Settled { laytime: 72, flags: [:shinc] }
  expect settled("LAYTIME 72 HRS SHINC\nSHEX")
    == Settled { laytime: 72, flags: [:shinc], conflicts: [:day_counting] }
}
