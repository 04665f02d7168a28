// Rule 10: two times are never added when a bracket opens between them.

import recap { FieldError, Quote, Terms, read }

import ./desk { Desk, outcome, settled }

test "hours in brackets aren't added to a laytime's days" {
  text = each("LAYTIME 5 WWD (8 HRS) SHEX", "5 WWD [8 HRS] SHEX", "LAYTIME 3 DAYS (12 HRS)")
  expect outcome(text) == "laytime unreadable []"
}

test "brackets around a whole laytime, or around what isn't added, change nothing" {
  (text, hours) = each(
    ("LAYTIME 5 WWD (24 HRS)", 120),
    ("LAYTIME 5 DAYS (OF 24 WORKING HOURS)", 120),
    ("LAYTIME (3 DAYS 12 HRS)", 84),
    ("LAYTIME 3 WWD 12 HRS", 84),
    ("LAYTIME 72 HRS (3 DAYS)", 72),
  )

  expect settled(text).laytime == hours * 60
}

test "a laytime that's refused for a bracket is quoted whole" {
  expect read<Desk>("3 DAYS (12 HRS 30 MINS) SHINC") fails FieldError {
    stated: some(Quote { text: "3 DAYS (12 HRS 30 MINS", line: 1 }),
    ..,
  }
}

data Exact { minutes: Int }

Exact is Terms {
  may build
  minutes as :laytime(:minutes)
}

// Each is a laytime of 3 days, 12 hours and 30 minutes. A bracket may open at a # or a ^, and a #
// comes after one of the times and before another.
const sums: List<Str> = [
  "^3 ^DAYS #12 #HRS #30 ^MINS^",
  "3 WEATHER ^WORKING ^DAYS# AND #12 HRS #& #30 ^MINS",
  "3 WWD #24 #HRS #12 RUNNING #HOURS 30 MINS",
  "3 W.W.D.#OF #24 CONSEC #HRS #AND 12 HRS 30 MINS",
  "^3.5 DAYS #OF #24 WORKING #HOURS #30 ^MINS",
]

test "wherever a bracket opens between two times, they're refused, and elsewhere they're added" {
  shape = each("LAYTIME @", "@ LAYTIME", "@ SHINC", "DEM USD 500\nLAYTIME:\n@ SHEX UU")
  for sum in sums {
    for at, place in sum.bytes {
      if place is not '#' | '^' { continue }
      for bracket in ["(", "[", "((", "() ", ")", "]"] {
        written = "{sum[..at]}{bracket}{sum[at + 1..]}".replace("#", "").replace("^", "")
        text = shape.replace("@", written)
        if place == '#' and bracket is not ")" | "]" {
          expect (text, outcome(text)) == (text, "laytime unreadable []")
        } else {
          expect (text, read<Exact>(text).terms.minutes) == (text, 84 * 60 + 30)
        }
      }
    }
  }
}
