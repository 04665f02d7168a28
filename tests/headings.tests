// Each amount goes to its own heading, and to no other.

import ./desk { Settled, outcome, settled, unrecognised }
import ./voyage { outcomes }

test "the laytime after a rate's heading isn't a second rate" {
  expect settled("USD 12,000 DEM 72 HRS SHINC")
    == Settled { laytime: 72 * 60, demurrage: 1_200_000, flags: [:shinc] }
}

test "an amount reads the same on either side of its heading, whatever is measured next" {
  (heading, amount) = each(("DEM", "USD 500"), ("DESP", "USD 250 PDPR"), ("LAYTIME", "4 DAYS"))
  for next in ["72 HRS SHINC", "3 WWD", "8,000 MT PWWD", "2.5% COMM", "50,000 DWT"] {
    if heading == "LAYTIME" and next is "72 HRS SHINC" | "3 WWD" { continue }
    text = "{amount} {heading} {next}"
    expect (text, settled(text)) == (text, settled("{heading} {amount}, {next}"))
  }
}

test "a second rate after the heading is still a conflict, even if it can't be used" {
  second = each("USD 600", "EUR 500", "500 EUR", "USD 12.500", "USD 500 PER WEEK")
  expect settled("USD 500 DEM {second}") == Settled { demurrage: 50_000, conflicts: [:demurrage] }
}

test "a pair of rates isn't swapped" {
  text = each(
    "DESP/DEM USD 6,000 / 12,000",
    "DEM RATE / DESP RATE: USD 12,000 / 6,000",
    "USD 12,000 / USD 6,000 DEM/DESP",
  )

  expect settled(text) == Settled { demurrage: 1_200_000, despatch: 600_000 }
}

test "each rate of a pair goes to the heading in its place" (demurrage: u16, despatch: u16) {
  (one, other, first, second) =
    each(("DEM", "DESP", demurrage, despatch), ("DESP", "DEM", despatch, demurrage))

  expected = Settled { demurrage: Int(demurrage) * 100, despatch: Int(despatch) * 100 }
  for rates in ["USD {first}/{second}", "USD {first} / {second} PD", "${first} / ${second}"] {
    for link in ["/", " / ", " AND ", " & ", " RATE / ", " RATE AND "] {
      for text in ["{one}{link}{other} RATE: {rates}", "{rates} {one}{link}{other}"] {
        if text.starts_with("USD 1/2 DESP") { continue }  // That's half despatch.
        expect (text, settled(text), unrecognised(text)) == (text, expected, "")
      }

      text = "{one}{link}\n{other} {rates}"
      expect (text, settled(text)) == (text, expected)
    }
  }
}

test "two headings that only happen to meet are no pair" {
  (text, demurrage, despatch) = each(
    ("COMM ON DEM /\nDESP USD 250", none, some(25_000)),
    ("COMM ON DEM\nDESP USD 250 / USD 500 DEM", some(50_000), some(25_000)),
    ("COMM ON DESP / DEM USD 500", some(50_000), none),
    ("USD 250 DESP / DEM USD 500", some(50_000), some(25_000)),
    ("COMM ON DESP / DEM USD 500 / USD 250 DESP", some(50_000), some(25_000)),
    ("USD 25 / USD 500 DEM / DESP USD 250", some(50_000), some(25_000)),
    ("FRT USD 25 / USD 500 DEM/DESP", some(50_000), none),
  )

  expect settled(text) == Settled { demurrage, despatch }
}

test "the commission on demurrage and despatch is neither rate" {
  text = "ADDCOM ON FRT/DEM/DESP 3.75%\nDEM USD 12,000, DESP USD 5,000"
  expect settled(text) == Settled { demurrage: 1_200_000, despatch: 500_000 }
}

test "no commission clause changes the terms of a recap, and its headings are listed" {
  terms = each("", "DEM USD 500", "DEM USD 500 DHD", "DEM/DESP USD 500/250", "DESP USD 250")
  for headings in ["DEM", "DEM/DESP", "DESP/DEM", "DEM AND DESP", "DEM / DESP AT"] {
    for percentage in ["3.75%", "2.5 PCT", "5 PERCENT"] {
      clause = "COMM ON FRT/{headings} {percentage}"
      expect (clause, settled("{clause}\n{terms}\n{clause}")) == (clause, settled(terms))
      expect unrecognised(clause).count("DE") == headings.count("DE")
    }
  }
}

test "a pair per ton or per week isn't read per day" {
  rates = each("USD 0.50 / 0.25 PER MT", "USD 0.50 / USD 0.25 PMT", "USD 12,000 / 6,000 PER WEEK")
  expect outcome("DEM/DESP {rates}") == "demurrage wrong_unit []"
}

test "a quantity, a percentage or a time after the slash isn't the pair's" {
  after = each("8,000 MT", "8,000 MT PER DAY", "2.5% COMM", "2.5 PER CENT COMM", "2 CRANES")
  expect settled("DEM/DESP USD 12,000 / {after}") == Settled { demurrage: 1_200_000 }
  expect settled("DEM/DESP USD 12,000 / 72 HRS SHINC")
    == Settled { laytime: 72 * 60, demurrage: 1_200_000, flags: [:shinc] }
}

test "a commission on demurrage and a displacement are only listed" {
  text = "DISP: 61,250 MT\nDEM USD 12,000\n1.25% ON DEMURRAGE"
  expect settled(text) == Settled { demurrage: 1_200_000 }
  expect unrecognised(text) == "DISP|61,250|MT|1.25%|DEMURRAGE"
}

test "any other quantity or percentage beside despatch is still an error" {
  expect outcome(each("DESP: 61,250 MT", "DISP USD 0.50 MT", "DISP 72 HRS", "25% DESPATCH"))
    == "despatch wrong_unit []"
  expect settled("USD 6,000 DISP{each(" ", "\n")}50,000 MT WHEAT") == Settled { despatch: 600_000 }
}

// In these, N is the figure.
const commissions_and_displacements: List<Str> = [
  "<N>% ON DEMURRAGE",
  "<N> PCT DEM",
  "<N> PERCENT ON THE DEM/DESP",
  "<N>% ON DESP AND DEM",
  "<N>/2.5% ON DEM/DESP",
  "DISP: <N> MT",
  "disp <N> tonnes",
  "DISP. <N> M/T",
  "DISP:\n<N> MTS",
  "DISP <N>K METRIC TONS",
  "<N> MT DISP",
  "50,000 DWT DISP: <N> MT",
  "FRT/DEM DISP <N> MT",
]

test "no commission or displacement changes a recap's terms, and all of it is listed" (
  number: u16,
) {
  figure = if number % 2 == 0 { Int(number).with_commas() } else { "{number % 10}.25" }
  for shape in commissions_and_displacements {
    clause = shape.replace("<N>", figure)
    if clause.starts_with("50% ON DESP") { continue }  // That's half despatch.
    expect (clause, unrecognised(clause).contains(figure)) == (clause, true)
    expect (clause, unrecognised(clause).upper_ascii().count("D"))
      == (clause, clause.upper_ascii().replace("AND", "").count("D"))
    for terms in ["", "USD 500 DEM", "DEM USD 500 DHD", "USD 250 DESP", "72 HRS SHINC"] {
      text = "{clause}\n{terms}\n{clause}"
      expect (text, outcomes(text)) == (text, outcomes(terms))
    }
  }
}

test "50% straight before despatch is half despatch, and no commission" {
  expect settled("DEM USD 500, 50% ON DESP AND DEM").despatch == 25_000
}
