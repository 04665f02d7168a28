// Reads recaps of some megabytes, in the shapes that could make a careless scan take quadratic
// time.

import recap

import ./repeats { Piece, reads_each }

const count = 200_000

data Fixture { laytime: Int, demurrage: Int, despatch: Int }

Fixture is recap.Terms {
  may build
  laytime as :laytime(:hours)
  demurrage as :demurrage(:cents_per_day)
  despatch as :despatch(:cents_per_day)
}

const pieces: List<Piece> = [
  ("LAYTIME 4 DAYS DEM USD 200 PDPR WIBON\n", 1, 2),
  ("USD 200 DEM ", 0, 1),
  ("NOT AND THE OF, ", 1, 0),
  ("AND ", 0, 0),
  ("SHINCWTS", 0, 0),
  ("DHD PER WWD OF 24 RH FD&D ", 5, 0),
  ("LOAD PWWD OF 24 HRS\n", 3, 0),
  ("3 DAYS OF 24 HRS SHINC ", 0, 0),
  ("PD. OF 24 HRS -72 HRS SHINC ", 3, 0),
  ("P.D. OF 24 HRS -72 HRS SHINC ", 5, 0),
  ("HD PWWD ", 1, 0),
  ("PWWD ", 0, 0),
  ("DEM USD 100 DHD WTS, GRT/NRT ", 2, 0),
  ("DEM USD 100\nHOURLY CRANE HIRE USD 50\n", 5, 0),
  ("USD 100/50 DEM AND DESP, ", 0, 0),
  ("NOR SHEX ", 2, 0),
  ("SUBS UU BENDS, ", 3, 0),
  ("1) 72 HRS SHINC\n", 1, 0),
  ("1. ", 1, 0),
  ("NOT\n1. 2. SHEX\n", 4, 0),
  ("LAYTIME 3 DAYS (12 HRS) ", 0, 1),
  ("DEM USD 100 P/DAY NET PER DAY ", 3, 0),
  ("DEM/DESP USD 100 / 50 NET PMT\n", 2, 2),
  ("SHEXUU: NO, ", 1, 0),
  ("AND: NO, ", 1, 0),
  ("TURN TIME ALLOWED 12 HRS ", 4, 0),
]

fn main() -> u8 {
  terms = "72 HRS SHINC, DEM USD 100 DHD"
  expected = Fixture { laytime: 72, demurrage: 10_000, despatch: 5000 }
  if not reads_each(terms, pieces, count, none, expected) { return 1 }

  // These negations touch, so they're all one entry.
  text = "{terms}\n" + "NO%".repeat(count)
  if recap.read<Fixture>(text).unrecognised.size != 1 {
    Log.line("wrong reading for a run of negations")
    return 1
  }

  0
}
