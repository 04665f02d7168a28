// The headings that an end's amounts have from a name, or from another clause.

import recap { FieldError, read_end }

import ./voyage { Agreed, Call, agreed, ends, laytimes, listed, unasked }

test "a name that starts a clause heads a time" {
  text = each(
    "DISCH PORT 48 HRS, LOAD PORT 36 HRS",
    "LOAD 1 DAY 12 HRS DISCH 2 DAYS",
    "AT LOADPORT: 36 HRS/FOR DISCHARGING 48 HRS",
    "LOADING:\n36 HRS\nDISCH. 48 HRS",
    "LOADING TIME ALLOWED 36 HRS\nDISCH 48 HRS LAYTIME",
  )

  expect ends(text) == (Agreed { laytime: 2160 }, Agreed { laytime: 2880 })
  expect listed(text) == ""
}

test "a name heads nothing but a time, and only at the start of its clause" {
  (text, words) = each(
    ("LOAD 1 SB", "1|SB"),
    ("LOAD USD 5", "USD|5"),
    ("SHIFTING LOAD 2 HRS", "SHIFTING|2|HRS"),
    ("LOAD\n48 HRS DISCH", "48|HRS"),
  )

  expect ends(text) == (Agreed {}, Agreed {})
  expect listed(text) == words
}

test "a time under a name follows the old rules" {
  expect agreed(
    each("LOAD 48/72 HRS", "LOAD 5 WWD OF 8 HRS", "LOAD 5 DAYS (8 HRS)"),
    :loading,
  ) fails FieldError { field: "laytime", problem: :unreadable, .. }
  expect laytimes("1. LOAD 2 DAYS\n2. DISCH\n3. 3 DAYS") == (2880, none)
  expect unasked("L/D 72 HRS", :loading) == "L/D 72 HRS"
}

test "an end's own term is kept over one for both, which the other end has" {
  text = "SHEX BENDS\nLOAD 2 DAYS SHINC"
  expect ends(text)
    == (
      Agreed { laytime: 2880, flags: [:shinc, :both_ends], conflicts: [:day_counting] },
      Agreed { flags: [:shex, :both_ends] },
    )

  expect read_end<Call>(text, :loading).conflicts[0].others.map(quote => quote.text) == ["SHEX"]
}

test "a heading that's alone in its clause heads an end's amount in the next" {
  text = "LAYTIME:\nLOAD 36 HRS\nDISCH 48 HRS\nDEMURRAGE:\nLOAD USD 5"
  expect ends(text) == (Agreed { laytime: 2160, demurrage: 500 }, Agreed { laytime: 2880 })
  expect listed(text) == ""

  expect ends("DEMURRAGE\nLOAD 2 DAYS").0 == Agreed { laytime: 2880 }
  expect ends("COMM ON DEM\nLOAD USD 5").0 == Agreed {}
}
