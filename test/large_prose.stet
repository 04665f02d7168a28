// Reads recaps of some megabytes, in the shapes that could make looking past a heading, a NOT or a
// slash take quadratic time.

import recap

const repeats = 100_000

data Fixture { laytime: Int, demurrage: Int, despatch: Int }

Fixture is recap.Terms {
  may build
  laytime as :laytime(:hours)
  demurrage as :demurrage(:cents_per_day)
  despatch as :despatch(:cents_per_day)
}

fn main() -> u8 {
  // Each piece is repeated after the terms, and leaves that many words or conflicts each time.
  for (piece, unrecognised, disputes) in [
    ("ALWAYS ON DEMURRAGE.\nUSD 50 DESP\n", 2, 0),
    ("USD 100 DEM\n", 0, 0),
    ("USD 100 DEM:\n", 0, 0),
    ("UTMOST DESPATCH. FREE ", 3, 0),
    ("1.25% ON DEM, DISP: 61,250 MT\n", 5, 0),
    ("LIGHTERAGE NOT ALLOWED AND THE\n", 2, 0),
    ("NOT BE SHEX, SHEX NOT ALLOWED\n", 2, 0),
    ("DESP: NONE, ", 0, 1),
    ("DEM/DESP USD 90 / USD 50 AT DISPORT\n", 0, 0),
    ("USD 100 / USD 50 DEM / DESP AT LOADPORT, ", 0, 0),
    ("DEM/DESP USD 100 NET NET / ", 3, 0),
    ("L/D 3 DAYS / CQD\n", 1, 0),
    ("L/D CQD ", 1, 0),
    ("L/D 2 1/2 DAYS ", 3, 0),
  ] {
    text = "LOAD 72 HRS, DEM USD 100 DHD\n" + piece.repeat(repeats)
    reading = recap.read_end<Fixture>(text, :loading)
    is_right = reading.terms == Fixture { laytime: 72, demurrage: 10_000, despatch: 5000 }
      and reading.unrecognised.size == unrecognised * repeats
      and reading.conflicts.sum(conflict => conflict.others.size) == disputes * repeats
    if not is_right {
      Log.line("wrong reading for {piece}")
      return 1
    }
  }

  0
}
