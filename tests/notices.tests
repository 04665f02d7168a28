// Notices, subjects, payments and turn time count days too, and their terms aren't the laytime's.

import recap { Flag, Term, read }

import ./desk { Desk, Settled, pick, settled, unrecognised }

test "a notice's SHINC isn't the laytime's" {
  text = "NOR TO BE TENDERED ATDN SHINC\nLAYTIME 72 HRS SHEX"
  expect settled(text) == Settled { laytime: 72 * 60, flags: [:shex] }
  expect unrecognised(text) == "NOR|TENDERED|ATDN|SHINC"
  expect read<Desk>(text).unrecognised.all(quote => quote.line == 1)
}

test "a loading rate's terms are read, and those of subjects and turn time aren't" {
  text = "SUB STEM/SHIPPERS APPROVAL WITHIN 24 HRS SHINC\n"
    + "LOAD 10,000 MT PWWD SSHEX EIU\n12 HRS TT UU"
  expect settled(text) == Settled { flags: [:sshex, :weather_working_days, :even_if_used] }

  listed = read<Desk>(text).unrecognised.map(quote => (quote.text, quote.line))
  expect listed.has(("SHINC", 1)) and listed.has(("UU", 3))
}

test "a laytime with no day-counting term doesn't get one from the subjects" {
  text = "LAYTIME 72 HRS\nSUBS TO BE LIFTED WITHIN 24 HRS SHEX"
  expect settled(text) == Settled { laytime: 72 * 60 }
  expect unrecognised(text) == "SUBS|LIFTED|WITHIN|24|HRS|SHEX"
}

test "a term is still read in the laytime's clause, or in one of its own" {
  text = each(
    "NOR WIBON / 72 HRS SHINC",
    "LAYTIME 72 HRS AFTER NOR SHINC",
    "LAYTIME 72 HRS\nNOR WWWW, SHINC",
  )

  expect settled(text) == Settled { laytime: 72 * 60, flags: [:shinc] }
  expect settled("LAYTIME 72 HRS SHINC\nSHEX")
    == Settled { laytime: 72 * 60, flags: [:shinc], conflicts: [:day_counting] }
}

const other_matters: List<Str> = [
  "NOR", "NOTICE", "NOTICES", "SUB", "SUBS", "SUBJECT", "SUBJECTS", "PAYABLE", "TT", "TURN",
  "nor", "N.O.R.",
]

const spellings: List<(Flag, Str)> = [
  (:shinc, "SHINC"),
  (:shinc, "Sundays & holidays included"),
  (:shex, "S.H.E.X."),
  (:shex, "SUNDAYS AND HOLIDAYS EXCLUDED"),
  (:sshinc, "SSHINC"),
  (:sshinc, "SATURDAYS, SUNDAYS AND HOLIDAYS INCLUDED"),
  (:sshex, "satshex"),
  (:sshex, "SAT. SHEX"),
  (:fhinc, "FHINC"),
  (:fhinc, "FRIDAYS AND HOLIDAYS INCLUDED"),
  (:fhex, "FHEX"),
  (:fhex, "FRIDAY HOLIDAYS EXCEPTED"),
  (:unless_used, "UU"),
  (:unless_used, "unless used"),
  (:even_if_used, "EIU"),
  (:even_if_used, "EVEN IF USED"),
]

// These start no other matter, and the punctuation in them ends no clause.
const asides: List<Str> = ["ATDN", "NORTH", "WITHIN 1.5 DAYS", "LOAD 8,000 MT", "FROM 8/17 HRS"]

const links: List<Str> = [" ", "/", " - ", ": ", " AND "]
const endings: List<Str> = ["\n", "\r\n", ". ", ".", ", ", ";", "|", " / ", "/ ", "\t/", "\u{a0}/"]

type Piece = other_matter(u8) | term(u8) | aside(u8) | laytime
type Pieces = List<(Piece, u8)> where 1 <= it.size <= 5
type Clauses = List<(Pieces, u8)> where it.size <= 6

test "each term is either the laytime's or listed, as its clause decides" (clauses: Clauses) {
  var text = "", listed = List<Text>(), stated = List<Flag>(), laytime: Int? = none
  for (pieces, ending) in clauses {
    has_laytime = pieces.any(((piece, _)) => piece is :laytime)
    for at, (piece, link) in pieces {
      if at > 0 { text.add(pick(links, link)) }
      match piece {
        :other_matter(choice) => {
          text.add(pick(other_matters, choice))
          listed.push(pick(other_matters, choice).trim_suffix("."))
        }
        :term(choice) => {
          (flag, spelling) = pick(spellings, choice)
          text.add(spelling)
          if not has_laytime and pieces[..at].any(((before, _)) => before is :other_matter(_)) {
            listed.push(spelling.trim_suffix("."))
          } else {
            stated.push(flag)
          }
        }
        :aside(choice) => {
          text.add(pick(asides, choice))
          for word in pick(asides, choice).words() { listed.push(word) }
        }
        :laytime => {
          text.add("LAYTIME 72 HRS")
          laytime = 72 * 60
        }
      }
    }

    text.add(pick(endings, ending))
  }

  flags = Flag.all.filter(flag => stated.first_where(first => first.term == flag.term) == flag)
  conflicts = Term.all.filter(term => { Set.of(stated.filter(flag => flag.term == term)).size > 1 })

  expect (text, settled(text)) == (text, Settled { laytime, flags, conflicts })
  expect unrecognised(text) == listed.join("|")
}

test "no clause about another matter changes the terms of a recap" {
  terms = each("LAYTIME 72 HRS", "3 WWD SHEX UU\nDEM USD 100 DHD", "LOAD 8,000 MT SHINC EIU")
  after = each("", " BENDS", " BOTH ENDS", " EIU", " AND UU BENDS", " PRO RATA")
  for matter in other_matters {
    for (_, spelling) in spellings {
      clause = "{matter} WITHIN 24 HRS {spelling}{after}"
      expect (clause, settled("{clause}\n{terms}\n{clause}")) == (clause, settled(terms))
    }
  }
}

test "abbreviations that are run together are set aside together" {
  expect settled("NOR SHEXUUBE") == Settled {}
  expect unrecognised("NOR SHEXUUBE") == "NOR|SHEXUUBE"
}

test "the rest of a notice's clause is still read" {
  expect settled("NOR SHINC BENDS USD 100 DEM WTS BENDS")
    == Settled { demurrage: 10_000, flags: [:working_time_saved, :both_ends] }
  expect settled("SUB DETAILS DEM / HD SHINC, DEM 100").flags == [:shinc, :half_despatch]
  expect unrecognised("NOR NOT SHINC") == "NOR|NOT SHINC"
}

test "laytime is read from a clause wherever its heading is" {
  text = each("LAYTIME:\n72 HRS AFTER NOR SHINC", "NOR SHINC 72 HRS LAYTIME", "NOR/72 HRS SHINC")
  expect settled(text) == Settled { laytime: 72 * 60, flags: [:shinc] }
}

test "the rule has the limits that the README gives" {
  taken = each("NOR WWWW, SHINC", "SHINC FOR NOTICES", "DOCS WITHIN 2 DAYS SHINC")
  expect settled(taken) == Settled { flags: [:shinc] }
  expect settled("NOR WIBON/LOAD 8,000 MT SHINC") == Settled {}
  expect settled("24 HRS SHINC NOTICE").laytime == 24 * 60
  for text in ["LAYTIME 6 HRS AFTER NOR", "NOTICE TIME ALLOWED 6 HRS"] {
    expect settled(text).laytime == 6 * 60
  }
}

test "turn time that's allowed isn't laytime" {
  text = "TURN TIME ALLOWED 12 HRS SHINC\nLAYTIME 72 HRS SHEX"
  expect settled(text) == Settled { laytime: 72 * 60, flags: [:shex] }
  expect unrecognised(text) == "TURN|TIME|12|HRS|SHINC"
}

test "any other time that's allowed is laytime" {
  before = each("", "BERTH IN TURN\n", "BERTH IN TURN. ", "IN TURN, ", "TURN TIME 6 HRS ")
  expect settled("{before}TIME ALLOWED 72 HRS") == Settled { laytime: 72 * 60 }
}

test "turn time reads the same with ALLOWED and without, however it's written" {
  turn_time = each("TURN TIME", "turn-time", "Turn  Time:", "NO TURN TIME", "(TURN) TIME")
  for shape in [
    "# 12 HRS", "# 12 RH SHINC UU", "12 HRS #", "12 HRS # 6 HRS", "#\n1 DAY", "# SHEX",
  ] {
    for terms in ["", "LAYTIME 72 HRS SHEX\n", "3 WWD, "] {
      plain = terms + shape.replace("#", turn_time)
      for allowed in ["ALLOWED", "IS ALLOWED", "ALLOWED AT", "TOTAL ALLOWED"] {
        text = terms + shape.replace("#", "{turn_time} {allowed}")
        expect (text, settled(text), unrecognised(text))
          == (text, settled(plain), unrecognised(plain))
      }
    }
  }
}
