// Rule 11: two times are never added when a bracket opens between them.

import recap { FieldError, Quote, read }

import ./desk { Desk, outcome, settled }

test "hours in brackets aren't added to a laytime's days" {
  text = each("LAYTIME 5 WWD (8 HRS) SHEX", "5 WWD [8 HRS] SHEX", "LAYTIME 3 DAYS (12 HRS)")
  expect outcome(text) == "laytime unreadable []"
}

test "brackets around a whole laytime, or around what isn't added, change nothing" {
  (text, hours) = each(
    ("LAYTIME 5 WWD (24 HRS)", 120),
    ("LAYTIME 5 DAYS (OF 24 WORKING HOURS)", 120),
    ("LAYTIME (3 DAYS 12 HRS)", 84),
    ("LAYTIME 3 WWD 12 HRS", 84),
    ("LAYTIME 72 HRS (3 DAYS)", 72),
  )

  expect settled(text).laytime == hours
}

test "a laytime that's refused for a bracket is quoted whole" {
  expect read<Desk>("3 DAYS (12 HRS 30 MINS) SHINC") fails FieldError {
    stated: some(Quote { text: "3 DAYS (12 HRS 30 MINS", line: 1 }),
    ..,
  }
}
