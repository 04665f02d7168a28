// Rule 11: no part of a number such as "2 1/2" ever becomes a laytime.

import recap { End, FieldError }

import ./desk { Settled, pick, settled }
import ./voyage { ends, laytimes, listed }

test "two and a half days for both ends are listed, and are neither end's" {
  (number, entries) = each(("2 1/2", "2|1/2"), ("2-1/2", "2-1/2"))
  text = "LAYTIME L/D {number} DAYS SHINC"
  expect ends(text) == (Settled { flags: [:shinc] }, Settled { flags: [:shinc] })
  expect listed(text) == "LAYTIME|{entries}|DAYS"
}

test "a fraction by itself is still a pair, even after a rate" {
  expect laytimes("L/D 2/3 DAYS SHINC") == (2880, 4320)
  expect laytimes("L/D 1/2 DAY") == (1440, 2880)
  expect laytimes("L/D DEM USD 500 2/3 DAYS SHINC") == (2880, 4320)
}

const fractions: List<Str> = ["1/2", "1/4", "3/4", "2/3", "7/8", "1 / 2", "3 /4", "½"]
const links: List<Str> = [" ", "-", " - ", " -", "–", " AND ", " & "]
const units: List<Str> = ["DAYS", "HRS SHINC", "WWD OF 24 HRS SHEX", "WWDSHEX", "DAYS LAYTIME"]

test "no part of a whole number and a fraction is ever a laytime" (whole: u8, unit: u8) {
  for fraction in fractions {
    for link in links {
      time = "{whole}{link}{fraction} {pick(units, unit)}"
      for lead in [
        "", "LAYTIME ", "LOAD ", "L/D ", "LAYTIME L/D ", "L/D CQD / ", "DEM USD 5 L/D ",
      ] {
        text = lead + time
        found = settled(text).laytime catch FieldError(_) { none }
        expect (text, found) == (text, none)
        for end in End.all {
          own = settled(text, end).laytime catch FieldError(_) { none }
          expect (text, end, own) == (text, end, none)
        }
      }
    }
  }
}

test "such a time for both ends is no error, and conflicts with nothing" (whole: u8, unit: u8) {
  for fraction in fractions {
    for link in links {
      for lead in ["L/D", "LAYTIME LOAD/DISCH:", "DISCH & LOAD LAYTIME"] {
        text = "{lead} {whole}{link}{fraction} {pick(units, unit)}\nLAYTIME 60 HRS\nLOAD 2 DAYS"
        (loading, discharging) = ends(text)
        expect (text, loading.laytime, discharging.laytime) == (text, 2880, none)
        expect (text, loading.conflicts, discharging.conflicts) == (text, [], [])
        expect (text, listed(text).contains("{whole}")) == (text, true)
      }
    }
  }
}

test "a short figure after a slash is the whole number, whatever its dash" {
  expect settled("CQD / 2–1 / 2 HRS SHINC").laytime == none
}

test "such a time keeps its side of a slash" {
  (loading, discharging) = ends("L/D 2 1/2 DAYS SHINC{each("/", " / ")}3 DAYS SHEX")
  expect (loading, discharging)
    == (Settled { flags: [:shinc] }, Settled { laytime: 4320, flags: [:shex] })
  expect ends("L/D CQD / 2 1/2 DAYS SHINC") == (Settled {}, Settled { flags: [:shinc] })
}

test "figures that only look like one are read as they stand" {
  expect settled("LAYCAN 1-5 / 6 DAYS SHINC").laytime == 144 * 60
  expect settled("L/D 36-40/48 HRS", :discharging).laytime == 2880
  expect settled("DEM 500 1/2 DESP").despatch == 25_000
  expect settled("DEM/DESP USD 12,000 / 6,000 2/3 DAYS NOTICE").despatch == 600_000
}
