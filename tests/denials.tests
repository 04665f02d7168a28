// Each way to say no. Rule 13: a term that's answered no never sets its own flag.

import recap { Flag, Quote, Terms, read }

import ./desk { Desk, Nothing, Settled, outcome, settled, unrecognised }
import ./voyage { outcomes }

// Ways to set each flag, when they follow the right words.
const spellings: List<(Flag, Str)> = [
  (:shinc, "SHINC|Sundays & holidays included"),
  (:shex, "S.H.E.X."),
  (:sshinc, "SATURDAYS, SUNDAYS AND HOLIDAYS INCLUDED"),
  (:sshex, "SAT. SHEX"),
  (:fhinc, "FHINC"),
  (:fhex, "fhex"),
  (:running_days, "RH|RUNNING DAYS"),
  (:working_days, "WD"),
  (:weather_working_days, "WWD|PWWD|WWD OF 24 HOURS|WWD (24 HRS)"),
  (:unless_used, "UU|UNLESS USED"),
  (:even_if_used, "EIU"),
  (:half_despatch, "DHD|HD|1/2 DESP|DESP 50% OF DEM|HALF DESPATCH RATE"),
  (:free_despatch, "FD|FREE DESPATCH|NO DESPATCH"),
  (:working_time_saved, "WTS|LAYTIME SAVED"),
  (:all_time_saved, "ATS"),
  (:reversible, "REVERSIBLE"),
  (:non_reversible, "NON-REVERSIBLE|NOT REVERSIBLE"),
  (:pro_rata, "PRO RATA|PDPR|PHPR"),
  (:both_ends, "BENDS|B/E"),
]

const befores: List<Str> = [
  "", "LAYTIME ", "LAYTIME 3 ", "LAYTIME 72 HRS ", "72 HRS ", "5 WWD ", "DEM 500 ", "DEM USD 500 ",
  "DEM USD 500 PER ", "USD 500 ", "USD 500 PWWD ", "NOR ", "FIOST, ", "3) ", "SHEX UU WTS\n",
]

const endings: List<Str> = ["", "\nSHINC", ". 72 HRS SHEX", ", FD", "; DEM 9", " | UU", " / BENDS"]

// Answers: a NO or a NOT ALLOWED that follows its term.

test "an answer of NO doesn't set the flag that it denies" {
  text = "LAYTIME 72 HRS\nREVERSIBLE: NO\nSHINC: NO"
  expect settled(text) == Settled { laytime: 72 * 60, flags: [:non_reversible] }
  expect read<Desk>(text).unrecognised == [Quote { text: "SHINC: NO", line: 3 }]
}

test "a YES, or a NO that starts a term of its own, leaves the flag set" {
  expect settled("LAYTIME 72 HRS REVERSIBLE: YES")
    == Settled { laytime: 72 * 60, flags: [:reversible] }
  expect settled("LAYTIME 72 HRS SHINC: NO DESPATCH")
    == Settled { laytime: 72 * 60, despatch: 0, flags: [:shinc, :free_despatch] }
}

// The flags that are set. A recap that's refused sets none.
fn flags_in(text: Str) -> List<Flag> {
  (settled(text) catch _ { return [] }).flags
}

test "no flag is set by words that are answered NO, whatever comes before them" {
  answer = each(": NO", ":no", " : (No)", ".....: NO.")
  expect spellings.map(((flag, _)) => flag) == Flag.all.list()
  for (flag, ways) in spellings {
    for words in ways.split('|') {
      for before in befores + ["NOT ", "NO ", "NOT NOT ", "GEARED: NO "] {
        text = "{before}{words}{answer}"
        expect (text, flags_in(text).has(flag)) == (text, flags_in(before).has(flag))
      }
    }
  }
}

test "words that are answered NO read as they do after NOT" {
  ending = endings[each(0..endings.size)]
  for (_, ways) in spellings {
    for words in ways.split('|') {
      // Two negations in a row undo each other.
      if words is "NO DESPATCH" | "NON-REVERSIBLE" | "NOT REVERSIBLE" { continue }
      for before in befores {
        text = "{before}{words}: NO{ending}"
        expect (text, outcome(text)) == (text, outcome("{before}NOT {words}{ending}"))
      }
    }
  }
}

test "a NO answers all the abbreviations that are run together before it, and no others" {
  expect settled("SHEXUUBE: NO") == Settled {}
  expect unrecognised("SHEXUUBE: NO") == "SHEXUUBE: NO"
  expect settled("SHEX UU: NO/WTS") == Settled { flags: [:shex, :working_time_saved] }
}

test "a NO that's no answer to a term leaves it set" {
  after = each(
    " - NO",
    "? NO",
    ": N",
    ": NOT",
    ":\nNO",
    "\n: NO",
    ": NO THANKS",
    " LAYTIME: NO",
    "\nALLOWED: NO",
  )
  expect settled("REVERSIBLE{after}") == Settled { flags: [:reversible] }
}

data Own { is_wibon: Bool, is_gencon: Bool, is_covered: Bool }

Own is Terms {
  may build
  is_wibon as :abbreviation("WIBON")
  is_gencon as :abbreviation("GENCON94")
  is_covered as :abbreviation("FD&D")
}

test "the caller's own abbreviation isn't set by an answer of NO, and is listed" {
  word = each("WIBON", "w.i.b.o.n.", "Gencon94", "FD&D", "WIBON ALLOWED")
  for ending in endings {
    for before in befores {
      expect read<Own>("{before}{word}: YES{ending}").terms != read<Own>("").terms

      text = "{before}{word}: NO{ending}"
      expect (text, read<Own>(text).terms) == (text, read<Own>("NOT {word}").terms)
      expect read<Own>(text).unrecognised == read<Nothing>(text).unrecognised
    }
  }
}

test "an answer is only for the word that it follows" {
  reading = read<Own>("GEARED: NO\nWIBON GENCON94: NO, WIBON: NO")
  expect reading.terms == Own { is_wibon: true, is_gencon: false, is_covered: false }
  expect reading.unrecognised.map(quote => quote.text).join("|") == "GEARED|NO|GENCON94|NO|WIBON|NO"
}

test "NOT ALLOWED at the end of a flag's clause is an answer" {
  expect settled("LAYTIME 72 HRS, REVERSIBLE NOT ALLOWED")
    == Settled { laytime: 72 * 60, flags: [:non_reversible] }
  expect unrecognised("SHINC NOT ALLOWED.") == "SHINC NOT ALLOWED"
}

test "any other NOT ALLOWED, or a NONE, leaves a flag set" {
  after = each(
    " NOT ALLOWED TO SAIL AT NIGHT",
    " NOT ALLOWED - FIOST",
    " NOT ALLOWED AT LOADPORT",
    " NOT TO BE ALLOWED",
    " NOT PERMITTED",
    "\nNOT ALLOWED",
    " NOT\nALLOWED",
    ": NONE",
  )

  expect settled("LAYTIME 72 HRS SHINC{after}") == Settled { laytime: 72 * 60, flags: [:shinc] }
}

test "every flag reads before NOT ALLOWED as it does before a colon and NO" {
  ending = endings[each(0..endings.size)]
  for words in spellings.flat_map(((_, ways)) => ways.split('|').list()) + ["WIBON", "SHEXUU"] {
    for before in befores + ["LOAD "] {
      text = "{before}{words} NOT ALLOWED{ending}"

      // Before a figure, "NO." would stand for a number.
      answered = "{before}{words}: NO{ending.replace(". ", ".\n")}"
      expect (text, outcomes(text)) == (text, outcomes(answered))
      expect (text, read<Own>(text).terms) == (text, read<Own>(answered).terms)
    }
  }
}

test "a despatch heading that's answered no reads as NO DESPATCH, in every setting" {
  answer = each(": NO", ":none", " NOT ALLOWED", " is not allowed", ".....: NONE")
  for heading in ["DESPATCH", "DESP.", "DISPATCH MONEY", "DES RATE"] {
    for before in befores + ["LOAD ", "DEM USD 500 DHD, ", "DEM USD 500 LOAD / DISCH "] {
      for ending in endings + ["\nUSD 250"] {
        text = "{before}{heading}{answer}{ending}"

        // A dot ends an end's clause, so a UU after the answer is then for both ends.
        has_dot = "{heading}{answer}".has('.')
        after = if has_dot and ending == " | UU" { "\nUU" } else { ending }
        expect (text, outcomes(text)) == (text, outcomes("{before}NO DESPATCH{after}"))
      }
    }
  }
}

// Negations: how far a NOT reaches into the words after it.

test "an OR NOT that ends a line or a sentence negates nothing after it" {
  text = "WHETHER IN BERTH OR NOT{each("\n2. ", "\n", ". ", ")\r\n", ".\n")}"
  expect settled("{text}LAYTIME 72 HRS") == Settled { laytime: 72 * 60 }
  expect settled("{text}72 HRS SHINC") == Settled { laytime: 72 * 60, flags: [:shinc] }
  expect settled("{text}REVERSIBLE") == Settled { flags: [:reversible] }
  expect unrecognised("{text}SHINC").starts_with("WHETHER|IN|BERTH|OR|NOT")
}

test "any other NOT still negates what follows it" {
  expect settled("LAYTIME 72 HRS NOT\nSHINC") == Settled { laytime: 72 * 60 }
  expect settled(each("SHINC: NO, OR NOT SHEX", "OR. NOT\nSHEX", "OR NOT TO BE\nSHEX"))
    == Settled {}
  expect settled("OR NOT REVERSIBLE") == Settled { flags: [:non_reversible] }
}

test "NOT BE doesn't set the flag that it denies" {
  text = "LAYTIME 72 HRS, SHALL NOT BE REVERSIBLE"
  expect settled(text) == Settled { laytime: 72 * 60 }
  expect unrecognised(text) == "SHALL|NOT BE REVERSIBLE"
  expect unrecognised("MAY BE REVERSIBLE OR NOT. BE ADVISED") == "MAY|BE|OR|NOT|BE|ADVISED"
}

test "every flag reads after NOT BE as it does after NOT TO BE" {
  link = each(" ", "\n", " ALLOWED ", " ALLOWED.\n", " AT LOADPORT ")
  for (_, ways) in spellings {
    for words in ways.split('|') {
      for before in befores {
        text = "{before}SHALL NOT BE{link}{words}"
        expect (text, outcomes(text)) == (text, outcomes(text.replace("NOT BE", "NOT TO BE")))
      }
    }
  }
}

test "a term after a sentence that ends with NOT ALLOWED is read" {
  text = "TRANSHIPMENT NOT ALLOWED{each(".\n", ". ", " - ")}DEM USD 12,000"
  expect settled(text) == Settled { demurrage: 1_200_000 }
  expect unrecognised(text) == "TRANSHIPMENT|NOT"
  expect settled("PART CARGO NOT ALLOWED\nLAYTIME 72 HRS") == Settled { laytime: 72 * 60 }
}

data House { is_shinc: Bool, is_shex: Bool = true }

House is Terms {
  may build
  is_shinc as :flag(:shinc)
  is_shex as :flag(:shex)
}

test "a SHINC after it doesn't become the default SHEX" {
  expect read<House>("LAYTIME 72 HRS\nTRANSHIPMENT NOT ALLOWED.\nSHINC").terms
    == House { is_shinc: true, is_shex: false }
}

test "NOT and NOT TO BE still negate the next line, and NOT ALLOWED the rest of its own" {
  negation = each("NOT\n", "NOT TO BE\n", "NOT ALLOWED ", "NOT-ALLOWED ", "NOT\nALLOWED ")
  expect settled("LAYTIME 72 HRS {negation}SHINC") == Settled { laytime: 72 * 60 }
  expect settled("LAYTIME 72 HRS NOT TO BE\nREVERSIBLE") == Settled { laytime: 72 * 60 }
}

const terms: List<Str> = [
  "DEM USD 12,000", "USD 6,000 DESP", "DHD USD 500", "FREE DESPATCH", "LAYTIME 72 HRS",
  "3 WWD SHEX", "SHINC", "SHEXUU", "REVERSIBLE", "NON-REVERSIBLE", "WTS BENDS", "LOAD 2 DAYS SHINC",
  "BENDS", "CARGO 50,000 MT", "NOT SHEX", "2. SHINC",
]

test "whatever follows the end of a NOT ALLOWED reads as it does after an unknown word" {
  ending = each("\n", ".\r\n", ". ", " - ", "-", " – ", "—", " FOR\n", " AT THE - ", "\n\nTOTAL ")
  for words in ["NOT ALLOWED", "is not allowed", "NOT TO BE ALLOWED", "NOT\nALLOWED"] {
    for before in ["", "LOAD 2 DAYS SHEX "] {
      for after in terms {
        text = "{before}LIGHTERAGE {words}{ending}{after}"
        plain = text.replace("NOT\nA", "ZQZ\nA").replace(words, "ZQZ")
        expect (text, outcomes(text)) == (text, outcomes(plain))
        expect (text, read<House>(text).terms) == (text, read<House>(plain).terms)
      }
    }
  }
}
