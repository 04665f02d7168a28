// Sums of money don't pair, but discharging mustn't get loading's.

import recap { End, FieldError, Quote, read_end }

import ./desk { Nothing, Settled, settled }
import ./voyage { ends, listed }

// The field that's refused as unreadable for each end, or else what happened.
fn refused(text: Str) -> Text {
  outcomes = End.all.map(end => "{settled(text, end)}" catch FieldError(error) {
    if error.problem is :unreadable { error.field } else { "{error}" }
  })

  if outcomes[0] == outcomes[1] { outcomes[0] } else { "{outcomes}" }
}

test "a rate after a name for both is refused before a second sum with no heading" {
  text = each(
    "DEM L/D USD 28,000 / USD 25,000 PDPR",
    "DEM L/D USD 28,000/USD 25,000",
    "DEM L/D USD 28,000 PDPR / 25,000 PDPR",
  )

  expect refused(text) == "demurrage"
  expect refused("DESP L/D USD 8,000 / USD 5,000") == "despatch"
  expect refused("DHD L/D USD 28,000{each("/USD 25,000", " / 25,000")}") == "demurrage"
}

test "that's so however the rate and the sum are written" {
  first = each(
    "DEM L/D USD 28,000",
    "DISCH AND LOAD: DEM $28K/DAY",
    "L/D USD 28,000 DEM",
    "DEM L/D\nUSD 28,000 PDPR",
    "DEM L/D USD 28,000 NET/DAY",
    "DEM L/D USD 28,000 PER DAY OF\n24 HOURS DHD WTS",
    "DHD L/D USD 28,000 PD",
    "DEM/DESP L/D USD 28,000/14,000 PD",
  )

  slash = each("/", " / ", " /\n")
  for second in [
    "USD 25,000",
    "25,000 USD",
    "EUR 25,000",
    "$25K/DAY",
    "25K PD",
    "25,000 PD NET",
    "USD 0.50 PMT",
    "USD 25,000 PDPR DHD",
    "USD 25,000 HD",
    "USD 25,000 DESP USD 9",
    "USD 25,000\nDESP",
  ] {
    text = "{first}{slash}{second}"
    expect (text, refused(text)) == (text, "demurrage")
  }

  expect refused("{first} / {each("25,000", "25,000 NET", "25K NET", "0.50 PMT")}") == "demurrage"
}

test "a second sum that has a heading is read as it was" {
  both = Settled { demurrage: 2_800_000, despatch: 1_400_000 }
  text = each(
    "DEM L/D USD 28,000 / DESP USD 14,000",
    "DEM/DESP L/D USD 28,000 / USD 14,000",
    "DEM L/D USD 28,000 / USD 14,000 DESP",
    "DEM L/D USD 28,000 / USD 14,000 PD FOR DESP 2.5% COMM",
    "L/D USD 28,000 / USD 14,000 DEM/DESP",
  )

  expect ends(text) == (both, both)
  expect ends("DEM L/D USD 5/USD 4 AT DISPORT")
    == (Settled { demurrage: 500 }, Settled { demurrage: 400, conflicts: [:demurrage] })
}

test "a slash before anything but a sum, or on another line, refuses nothing" {
  after = each(
    " / FRT USD 21 PMT",
    "/DAY",
    " /",
    " / 12 HRS TT",
    " / 8,000 CBM",
    " / 8K MT PER DAY",
    " / 8,000 METRIC TONS",
    " / 2.5% COMM",
    " / 2.5 PER CENT",
    " / 1-2 SB",
    " / FRT USD 21 / USD 20",
    "\nFRT USD 21 / USD 20",
    "\n/ USD 25,000",
  )

  only = Settled { demurrage: 2_800_000 }
  expect ends("DEM L/D USD 28,000{after}") == (only, only)
}

test "only a rate that's after a name for both is refused, and only for an end" {
  text = each("", "L/D\n", "L/D SB, ", "L/D TERMS: LOAD ") + "DEM USD 5 / USD 4"
  expect settled(text, :loading) == Settled { demurrage: 500 }
  expect settled("L/D DEM USD 5 / USD 4") == Settled { demurrage: 500 }
  expect refused("DEM L/D USD 5 / DESP L/D USD 2 / USD 1") == "despatch"

  expect settled("L/D 2 DAYS / 3 DAYS DEM USD 5 / USD 4", :discharging) fails FieldError {
    field: "demurrage",
    problem: :unreadable,
    ..,
  }
}

test "a refused rate is quoted with the second sum, and is otherwise like any that can't be used" {
  text = "DEM L/D USD 28,000 / USD 25,000"
  expect settled(text, :loading) fails FieldError { stated: some(Quote { text, line: 1 }), .. }
  expect listed(text) == "USD|25,000"

  expect settled("{text}\nDISCH DEM USD 4", :discharging)
    == Settled { demurrage: 400, conflicts: [:demurrage] }
  expect read_end<Nothing>("{text}\n{text}", :loading).conflicts.is_empty()
  expect read_end<Nothing>("{text}\nDEM L/D USD 28,000 / USD 9", :loading).conflicts.size == 1
}
