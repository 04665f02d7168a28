// The headings that an end's amounts have from a name, or from another clause.

import recap { FieldError, Flag, read_end }

import ./desk { Desk, Settled, settled }
import ./voyage { ends, laytimes, listed, unasked }

test "a name that starts a clause heads a time" {
  text = each(
    "DISCH PORT 48 HRS, LOAD PORT 36 HRS",
    "LOAD 1 DAY 12 HRS DISCH 2 DAYS",
    "AT LOADPORT: 36 HRS/FOR DISCHARGING 48 HRS",
    "LOADING:\n36 HRS\nDISCH. 48 HRS",
    "LOADING TIME ALLOWED 36 HRS\nDISCH 48 HRS LAYTIME",
  )

  expect ends(text) == (Settled { laytime: 2160 }, Settled { laytime: 2880 })
  expect listed(text) == ""
}

test "a name heads nothing but a time, and only at the start of its clause" {
  (text, words) = each(
    ("LOAD 1 SB", "1|SB"),
    ("LOAD USD 5", "USD|5"),
    ("SHIFTING LOAD 2 HRS", "SHIFTING|2|HRS"),
    ("LOAD\n48 HRS DISCH", "48|HRS"),
  )

  expect ends(text) == (Settled {}, Settled {})
  expect listed(text) == words
}

test "a time under a name follows the old rules" {
  expect settled(
    each("LOAD 48/72 HRS", "LOAD 5 WWD OF 8 HRS", "LOAD 5 DAYS (8 HRS)"),
    :loading,
  ) fails FieldError { field: "laytime", problem: :unreadable, .. }
  expect laytimes("1. LOAD 2 DAYS\n2. DISCH\n3. 3 DAYS") == (2880, none)
  expect unasked("L/D 72 HRS", :loading) == "L/D 72 HRS"
}

test "an end's own term is kept over one for both, which the other end has" {
  text = "SHEX BENDS\nLOAD 2 DAYS SHINC"
  expect ends(text)
    == (
      Settled { laytime: 2880, flags: [:shinc, :both_ends], conflicts: [:day_counting] },
      Settled { flags: [:shex, :both_ends] },
    )

  expect read_end<Desk>(text, :loading).conflicts[0].others.map(quote => quote.text) == ["SHEX"]
}

test "a heading that's alone in its clause heads an end's amount in the next" {
  text = "LAYTIME:\nLOAD 36 HRS\nDISCH 48 HRS\nDEMURRAGE:\nLOAD USD 5"
  expect ends(text) == (Settled { laytime: 2160, demurrage: 500 }, Settled { laytime: 2880 })
  expect listed(text) == ""

  expect ends("DEMURRAGE\nLOAD 2 DAYS").0 == Settled { laytime: 2880 }
  expect ends("COMM ON DEM\nLOAD USD 5").0 == Settled {}
}

test "a slash extends the first end's heading, and its word for another matter" {
  text = "LOAD: 2 DAYS SHINC\nDISCH: 5 DAYS SHEX UU\nTT LOAD 6 HRS / DISCH 24 HRS\n"
    + "DEM LOAD USD 28,000 / DISCH USD 25,000.01 PDPR DHD LTS BENDS"
  shared: List<Flag> = [:half_despatch, :working_time_saved, :pro_rata, :both_ends]
  expect ends(text)
    == (
      Settled {
        laytime: 2880,
        demurrage: 2_800_000,
        despatch: 1_400_000,
        flags: [Flag.shinc] + shared,
      },
      Settled {
        laytime: 7200,
        demurrage: 2_500_001,
        despatch: 1_250_000,
        flags: [Flag.shex, Flag.unless_used] + shared,
      },
    )

  expect listed(text) == "TT|6|HRS|24|HRS"
  expect read_end<Desk>(text, :loading).unrecognised.all(quote => quote.line == 3)
}

test "the first end's heading covers the second's time" {
  text = each(
    "LAYTIME 36 HRS LOAD#48 HRS DISCH",
    "LAYTIME LOAD 36 HRS#DISCH 48 HRS",
    "36 HRS LAYTIME LOAD#48 HRS LAYTIME DISCH",
    "DISCH 48 HRS#36 HRS LOAD",
    "LAYTIME:\nLOAD 36 HRS#48 HRS DISCH",
  ).replace("#", each("/", " / ", " /\n"))

  expect ends(text) == (Settled { laytime: 2160 }, Settled { laytime: 2880 })
  expect listed(text) == ""
}

test "the first end's heading covers the second's rate" {
  text = each(
    "DEM LOAD USD 5#DISCH USD 4",
    "LOAD DEM 5#DISCH 4",
    "USD 5 DEM LOAD#USD 4 DISCH",
    "DEM USD 5/DAY AT LOADPORT#USD 4/DAY AT DISPORT",
    "DEMURRAGE:\nLOAD USD 5#DISCH USD 4",
  ).replace("#", each("/", " / "))

  expect ends(text) == (Settled { demurrage: 500 }, Settled { demurrage: 400 })
  expect listed(text) == ""
}

test "both headings cover a pair of rates, and DHD covers as a whole" {
  expect ends("DEM/DESP LOAD USD 5/3 / DISCH USD 4/1")
    == (Settled { demurrage: 500, despatch: 300 }, Settled { demurrage: 400, despatch: 100 })
  expect ends("DHD LOAD USD 5 / DISCH USD 4").1
    == Settled { demurrage: 400, despatch: 200, flags: [:half_despatch] }
  expect ends("LOAD USD 5 DHD / DISCH USD 4").1 == Settled { demurrage: 400 }
}

test "a heading covers only an amount of its kind that has none of its own, after a slash" {
  expect ends("LOAD 2 DAYS DEM USD 5 / DISCH 3 DAYS").1 == Settled { laytime: 4320 }
  expect ends("DEM LOAD USD 5 / DISCH USD 2 DESP").1 == Settled { despatch: 200 }
  expect ends("DEM LOAD USD 5 / DISCH USD 4 DESP USD 1").1
    == Settled { demurrage: 400, despatch: 100 }

  text = each(
    "DEM LOAD USD 5, DISCH USD 4",
    "DEM LOAD USD 5 DISCH USD 4",
    "DEM LOAD USD 5 / DISCH FREIGHT USD 4",
    "DEM LOAD USD 5 / DISCH 4 PCT",
    "DEM PER HOUR LOAD USD 5 / DISCH USD 4",
    "LOAD 2 DAYS DEM USD 5 / DISCH 4 BERTHS",
  )

  expect ends(text).1 == Settled {}
  expect listed(text).contains("4")
}

test "the period of a covered rate isn't the laytime's kind of day" {
  expect ends("DEM LOAD 5 PWWD / DISCH 4 PWWD")
    == (Settled { demurrage: 500 }, Settled { demurrage: 400 })
}

test "a word for another matter sets aside both ends' times and terms" {
  text = each(
    "TT LOAD 6 HRS SHINC#DISCH 24 HRS SHEX UU",
    "NOR SHINC AT LOADPORT UU#SHEX AT DISPORT",
  ).replace("#", each("/", " / ", " "))
  expect ends(text) == (Settled {}, Settled {})
  expect listed(text).contains("SHEX")
}

test "a word for another matter leaves a laytime that has its heading, and later clauses" {
  expect ends("LAYTIME 36 HRS AFTER NOR LOAD / 48 HRS SHEX DISCH").1
    == Settled { laytime: 2880, flags: [:shex] }
  expect laytimes("TT LOAD 6 HRS / DISCH 24 HRS / LOAD 2 DAYS / DISCH 3 DAYS") == (2880, 4320)
  expect laytimes("LOAD 2 DAYS NOR WIBON DISCH 3 DAYS") == (2880, 4320)
}

test "a cut takes no term from the matter that its clause is about" {
  expect ends(each("NOR LOAD SHINC L/D SHEX", "NOR L/D SHINC DISCH SHEX"))
    == (Settled {}, Settled {})
}
