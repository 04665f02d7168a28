// Rule 15: a term that's for one end alone never reaches the other end's record or conflicts.

import recap { Conflict, FieldError, Quote, Terms, read, read_end }

import ./desk { Desk, Settled, settled, unrecognised }
import ./voyage { ends, laytimes, listed, unasked }

const shinc = Settled { flags: [:shinc] }
const shex = Settled { flags: [:shex] }

test "each end has its own terms, by any of its names, and the other's are unasked" {
  loading = each("LOAD", "loading", "LOADPORT", "LOAD PORT", "AT LOADING PORT")
  discharging = each("DISCH", "DISCHARGE", "Discharging", "DISPORT", "DISCHARGE PORT")
  text = "{loading}: SHINC / SHEX {discharging}"
  expect ends(text) == (shinc, shex)
  expect (unasked(text, :loading), unasked(text, :discharging)) == ("SHEX", "SHINC")
  expect listed(text) == ""
}

test "a reading for no end knows no names" {
  text = "SHINC LOAD / SHEX DISCH"
  expect settled(text) == Settled { flags: [:shinc], conflicts: [:day_counting] }
  expect unrecognised(text) == "LOAD|DISCH"
}

test "a clause with a name for both ends, or with none, is for both" {
  text = each("", "L/D", "LOAD/DISCH", "DISCH / LOAD", "LOAD PORT AND DISPORT", "LOAD & DISCH PORT")
    + " SHINC"
  expect ends(text) == (shinc, shinc)
  expect listed(text) == ""
}

test "a clause that names the other end is cut at the last slash, or else before the name" {
  expect ends(each("LOAD SHINC/SHEX DISCH", "LOAD SHINC DISCH SHEX", "DISCH SHEX LOAD SHINC"))
    == (shinc, shex)
  expect ends("LOAD SHEX/UU/SHINC DISCH") == (Settled { flags: [:shex, :unless_used] }, shinc)
  expect ends("L/D TERMS: LOAD SHINC DISCH SHEX") == (shinc, shex)
}

test "a slash that means PER, or joins DEM/DESP, parts nothing" {
  per = each("/", " / ")
  expect ends("LOAD DEM USD 5{per}HR SHINC DISCH DEM/DESP USD 4/2 LOAD UU")
    == (
      Settled { demurrage: 12_000, flags: [:shinc, :unless_used] },
      Settled { demurrage: 400, despatch: 200 },
    )
}

test "a clause of only day-counting terms, UU or EIU goes with the one before it on its line" {
  gap = each(", ", " / ", ". ", "; ")
  expect ends("LOAD WWD{gap}SHEX{gap}AND UU\nDISCH SHINC")
    == (Settled { flags: [:shex, :weather_working_days, :unless_used] }, shinc)

  expect ends("SHINC/LOAD{gap}SHEX/DISCH") == (shinc, shex)
  expect ends("LOAD UU\nSHEX").1 == shex
  expect ends("LOAD UU{gap}SHEX WIBON").1 == shex
}

test "the flags in a clause with BENDS are for both ends, and its amounts aren't" {
  flags: List<recap.Flag> = [:shinc, :unless_used, :both_ends]
  expect ends("LOAD DEM USD 5 SHINC BENDS, UU")
    == (Settled { demurrage: 500, flags }, Settled { flags })
  expect ends(each("LOAD SHINC NOT BENDS", "LOAD SHINC BENDS: NO")) == (shinc, Settled {})
}

test "an end's own statement is kept over one for both, and the rest are in the recap's order" {
  text = "SHEX BENDS\nLOAD SHINC\nFHEX\nLOAD SSHEX"
  expect read_end<Desk>(text, :loading).conflicts == [
    Conflict {
      term: :day_counting,
      kept: Quote { text: "SHINC", line: 2 },
      others: [
        Quote { text: "SHEX", line: 1 },
        Quote { text: "FHEX", line: 3 },
        Quote { text: "SSHEX", line: 4 },
      ],
    },
  ]

  expect ends("DEM USD 5\nDEM USD 4 AT DISPORT")
    == (Settled { demurrage: 500 }, Settled { demurrage: 400, conflicts: [:demurrage] })
}

test "half despatch still wins, and halves the end's own demurrage" {
  expect ends("DHD\nLOAD DEM USD 10 DESP USD 3\nDISCH DEM USD 8")
    == (
      Settled { demurrage: 1000, despatch: 500, flags: [:half_despatch], conflicts: [:despatch] },
      Settled { demurrage: 800, despatch: 400, flags: [:half_despatch] },
    )
}

test "half despatch is for its own clause, even straight after another's DEM" {
  half = each(" / HD", ". HALF DESPATCH")
  halved = Settled { demurrage: 800, despatch: 400, flags: [:half_despatch] }
  expect ends("LOAD USD 8 DEM / DISCH USD 8 DEM{half}") == (halved, halved)
  expect ends("DISCH DEM USD 8, LOAD USD 8 DEM{half} AT DISPORT")
    == (Settled { demurrage: 800 }, halved)
}

test "one time for both ends is the voyage's total" {
  text = each("LAYTIME 72 HRS TTL SHINC", "LAYTIME 72 HRS SHINC FOR LOADING AND DISCHARGING")
  expect ends(text) == (shinc, shinc)
  expect unasked(text, each(recap.End.all)) == "LAYTIME 72 HRS"
  expect listed(text) == ""
}

test "a total conflicts with another total, and not with an end's time" {
  expect ends("LAYTIME 72 HRS\nLAYTIME 36 HRS LOAD") == (Settled { laytime: 2160 }, Settled {})
  expect settled("LAYTIME 72 HRS\nLAYTIME 4 DAYS", :loading)
    == Settled { conflicts: [:total_laytime] }
}

test "an amount that can't be used is an error for its own end alone" {
  text = "LOAD DEM EUR 5\nDISCH DEM USD 4"
  expect settled(text, :loading) fails FieldError { field: "demurrage", problem: :wrong_unit, .. }
  expect settled(text, :discharging) == Settled { demurrage: 400 }
}

test "an amount on a later line is for its heading's end" {
  expect ends("DEM AT LOADPORT:\nUSD 5") == (Settled { demurrage: 500 }, Settled {})
  expect ends("DEM USD 5\nDAILY LOAD REPORTS").1 == Settled { demurrage: 500 }
}

test "nothing is read from one end's clause into the other's" {
  expect ends("DEM AT LOADPORT\nUSD 5 AT DISPORT") == (Settled {}, Settled {})
  expect laytimes("LOAD LAYTIME 3 DAYS DISCH 12 HRS SHINC") == (4320, 720)
  expect laytimes("LOAD LAYTIME 3 DAYS / DISCH WWD OF 8 HRS") == (4320, none)
  expect ends("DEM USD 5\nLOAD PER HOUR").1 == Settled { demurrage: 500 }
  expect ends("FREIGHT\nUSD 25\nLOAD DEM USD 5").0 == Settled { demurrage: 500 }
}

test "an hour that may be a cargo rate's still refuses the rate before it" {
  expect settled("DEM USD 5\nHOURLY LOAD RATE", :discharging) fails FieldError {
    field: "demurrage",
    problem: :unreadable,
    ..,
  }
}

test "a negation stops at a name, and an answer of NO passes one" {
  expect ends("GEAR NOT AT LOADPORT\nSHINC") == (shinc, shinc)
  expect listed("DHD LOAD: NO") == "DHD LOAD: NO"
  expect listed("GEAR NOT AT LOADPORT\nSHINC") == "GEAR|NOT"
  expect ends(each("SHINC AT LOADPORT: NO\nDISCH SHEX", "LOAD SHINC: NO DISCH SHEX"))
    == (Settled {}, shex)
}

data Notice { is_wibon: Bool, is_load: Bool }

Notice is Terms {
  may build
  is_wibon as :abbreviation("WIBON")
  is_load as :abbreviation("LOAD")
}

test "a caller's own abbreviation is for its clause's end, and is unasked at the other" {
  text = "SHINC\nLOAD UU WIBON WIPON EIU\nWTS"
  expect read_end<Notice>(text, :loading).terms.is_wibon

  other = read_end<Notice>(text, :discharging)
  expect not other.terms.is_wibon
  expect other.unasked.map(quote => quote.text) == ["SHINC", "UU", "WIBON", "EIU", "WTS"]
  expect other.unrecognised.map(quote => quote.text) == ["WIPON"]
}

test "a caller's own abbreviation is for both ends as any flag is" {
  text = each("WIBON", "LOAD WIBON BENDS", "LOAD WIBON, DISCH WIBON")
  expect read_end<Notice>(text, each(recap.End.all)).terms.is_wibon
}

test "a name is a caller's own abbreviation only in a reading for no end" {
  expect read<Notice>("LOAD").terms.is_load
  expect not read_end<Notice>("LOAD", :loading).terms.is_load
}
