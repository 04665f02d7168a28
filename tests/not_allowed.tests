// NOT ALLOWED negates nothing past a line break, a full stop or a dash.

import recap { Terms, read }

import ./desk { Settled, settled, unrecognised }
import ./voyage { outcomes }

test "a term after a sentence that ends with NOT ALLOWED is read" {
  text = "TRANSHIPMENT NOT ALLOWED{each(".\n", ". ", " - ")}DEM USD 12,000"
  expect settled(text) == Settled { demurrage: 1_200_000 }
  expect unrecognised(text) == "TRANSHIPMENT|NOT"
  expect settled("PART CARGO NOT ALLOWED\nLAYTIME 72 HRS") == Settled { laytime: 72 * 60 }
}

data House { is_shinc: Bool, is_shex: Bool = true }

House is Terms {
  may build
  is_shinc as :flag(:shinc)
  is_shex as :flag(:shex)
}

test "a SHINC after it doesn't become the default SHEX" {
  expect read<House>("LAYTIME 72 HRS\nTRANSHIPMENT NOT ALLOWED.\nSHINC").terms
    == House { is_shinc: true, is_shex: false }
}

test "NOT and NOT TO BE still negate the next line, and NOT ALLOWED the rest of its own" {
  negation = each("NOT\n", "NOT TO BE\n", "NOT ALLOWED ", "NOT-ALLOWED ", "NOT\nALLOWED ")
  expect settled("LAYTIME 72 HRS {negation}SHINC") == Settled { laytime: 72 * 60 }
  expect settled("LAYTIME 72 HRS NOT TO BE\nREVERSIBLE") == Settled { laytime: 72 * 60 }
}

const terms: List<Str> = [
  "DEM USD 12,000", "USD 6,000 DESP", "DHD USD 500", "FREE DESPATCH", "LAYTIME 72 HRS",
  "3 WWD SHEX", "SHINC", "SHEXUU", "REVERSIBLE", "NON-REVERSIBLE", "WTS BENDS", "LOAD 2 DAYS SHINC",
  "BENDS", "CARGO 50,000 MT", "NOT SHEX", "2. SHINC",
]

test "whatever follows the end of a NOT ALLOWED reads as it does after an unknown word" {
  ending = each("\n", ".\r\n", ". ", " - ", "-", " – ", "—", " FOR\n", " AT THE - ", "\n\nTOTAL ")
  for words in ["NOT ALLOWED", "is not allowed", "NOT TO BE ALLOWED", "NOT\nALLOWED"] {
    for before in ["", "LOAD 2 DAYS SHEX "] {
      for after in terms {
        text = "{before}LIGHTERAGE {words}{ending}{after}"
        plain = text.replace("NOT\nA", "ZQZ\nA").replace(words, "ZQZ")
        expect (text, outcomes(text)) == (text, outcomes(plain))
        expect (text, read<House>(text).terms) == (text, read<House>(plain).terms)
      }
    }
  }
}
