// Reads recaps of some megabytes, in the shapes that could make looking past a heading, a NOT or a
// slash take quadratic time.

import recap

import ./repeats { Piece, reads_each }

const count = 100_000

data Fixture { laytime: Int, demurrage: Int, despatch: Int }

Fixture is recap.Terms {
  may build
  laytime as :laytime(:hours)
  demurrage as :demurrage(:cents_per_day)
  despatch as :despatch(:cents_per_day)
}

const pieces: List<Piece> = [
  ("ALWAYS ON DEMURRAGE.\nUSD 50 DESP\n", 2, 0),
  ("USD 100 DEM\n", 0, 0),
  ("USD 100 DEM:\n", 0, 0),
  ("UTMOST DESPATCH. FREE ", 3, 0),
  ("1.25% ON DEM, DISP: 61,250 MT\n", 5, 0),
  ("LIGHTERAGE NOT ALLOWED AND THE\n", 2, 0),
  ("NOT BE SHEX, SHEX NOT ALLOWED\n", 2, 0),
  ("DESP: NONE, ", 0, 1),
  ("DEM/DESP USD 90 / USD 50 AT DISPORT\n", 0, 0),
  ("USD 100 / USD 50 DEM / DESP AT LOADPORT, ", 0, 0),
  ("DEM/DESP USD 100 NET NET / ", 3, 0),
  ("L/D 3 DAYS / CQD\n", 1, 0),
  ("L/D CQD ", 1, 0),
  ("L/D 2 1/2 DAYS ", 3, 0),
]

fn main() -> u8 {
  terms = "LOAD 72 HRS, DEM USD 100 DHD"
  expected = Fixture { laytime: 72, demurrage: 10_000, despatch: 5000 }
  if not reads_each(terms, pieces, count, :loading, expected) { return 1 }

  0
}
