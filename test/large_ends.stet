// Reads recaps of some megabytes for an end, in the shapes that could make finding whose clause it
// is take quadratic time.

import recap

import ./repeats { Piece, reads_each }

const count = 200_000

data Fixture { laytime: Int, demurrage: Int, is_reversible: Bool = true, is_wipon: Bool = true }

Fixture is recap.Terms {
  may build
  laytime as :laytime(:hours)
  demurrage as :demurrage(:cents_per_day)
  is_reversible as :flag(:reversible)
  is_wipon as :abbreviation("WIPON")
}

const pieces: List<Piece> = [
  ("LOAD 8,000 MT PWWD OF 24 HRS SHEX EIU / DISCH 7,000 MT PWWD SHINC\n", 0, 0),
  ("LOAD ", 0, 0),
  ("LOAD\n", 0, 0),
  ("LOAD DISCH ", 0, 0),
  ("LOAD / ", 0, 0),
  ("L/D AND ", 0, 0),
  (", SHEX", 0, 0),
  ("LOAD 8,000 MT SHEX ", 0, 0),
  ("LOAD 3 DAYS OF 24 HRS, ", 0, 1),
  ("L/D 8,000/6,000 MT PD ", 0, 0),
  ("L/D 150 / 48 HRS, ", 0, 0),
  ("L/D 8,000 MT SHEX/6,000 MT SHINC\n", 0, 0),
  ("DEM LOAD USD 100 / DISCH USD 50 / ", 0, 0),
  ("TT LOAD 6 HRS / DISCH 24 HRS SHINC\n", 6, 0),
  ("QTY 55,000 MT 10 PCT MOLOO ", 3, 1),
  ("LOAD 1,000 MT PER HATCH PD ", 3, 1),
  ("NOT LOAD WIBON ", 2, 0),
  ("DISCH NOT SHEX NO WIBON, WIBON: NO\n", 4, 0),
  ("L/D DEM USD 100 ", 0, 0),
  ("DEM L/D USD 100 / USD 50 PD\n", 3, 1),
  ("DEM L/D USD 100 / USD 50 / ", 2, 1),
]

fn main() -> u8 {
  terms = "CARGO 50,000 MT, LOAD 150 HRS, LOAD 8,000 MT PD, DEM USD 100"
  expected = Fixture { laytime: 150, demurrage: 10_000 }
  if not reads_each(terms, pieces, count, :loading, expected) { return 1 }

  // One slash, at the end of the line, refuses all of these rates.
  text = "LOAD 150 HRS, LOAD DEM USD 100\n" + "L/D DEM USD 100 ".repeat(count) + "/ USD 50"
  if recap.read_end<Fixture>(text, :loading).conflicts[0].others.size != count {
    Log.line("wrong reading for a line of rates")
    return 1
  }

  0
}
