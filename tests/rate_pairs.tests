// Rule 15: blanks around the slash of a pair of rates never change which end gets them.

import recap { End }

import ./desk { Settled, settled }
import ./voyage { ends, unasked }

const at_loadport = "DEM/DESP USD 12,000 / USD 6,000 AT LOADPORT"
const loading = Settled { demurrage: 1_200_000, despatch: 600_000 }
const discharging = Settled { demurrage: 1_000_000, despatch: 500_000 }

test "a pair of rates before a name is that end's alone" {
  expect ends(at_loadport) == (loading, Settled {})
  expect unasked(at_loadport, :discharging).count("USD 12,000 / USD 6,000") == 2
  expect ends("{at_loadport}\nDEM/DESP USD 10,000 / USD 5,000 AT DISPORT") == (loading, discharging)
}

test "a slash between other sums still parts the ends" {
  expect ends(each("DEM LOAD", "DEM/DESP AT LOADPORT") + " USD 12,000 / USD 10,000 AT DISPORT")
    == (Settled { demurrage: 1_200_000 }, Settled { demurrage: 1_000_000 })
  expect ends("USD 12,000 DEM / DESP USD 6,000 / USD 450,000 FREIGHT AT LOADPORT")
    == (loading, loading)
  for lead in ["COMM ON DEM /\n", "ALWAYS ON DEMURRAGE. "] {
    expect ends("{lead}DESP USD 6,000 / USD 12,000 DEM AT LOADPORT")
      == (loading, Settled { despatch: 600_000 })
  }

  expect ends("DEM/DESP USD 12,000 / 72 HRS AT LOADPORT").1 == Settled { demurrage: 1_200_000 }
}

// In these, H is the headings, N and M are the names, and P and Q are their pairs.
const layouts: List<Str> = [
  "<H> <P> AT <N>",
  "<H> <N> <P>",
  "<N>: <H> <P>",
  "<P> <H> AT <N>",
  "<N> <P> <H>",
  "<H>:\n<P> <N>",
  "FRT USD 21 <H> <P> AT <N>",
  "<H> <P> <N>, <Q> <H> <M>",
  "<H> <N> <P> / <M> <Q>",
  "<H> <P> <N>/<Q> <M>",
  "<N> <H> <P> <M> <H> <Q>",
  "<N> <P> <H> / <M> <Q> <H>",
]

fn pair_of(shape: Str, rates: Settled, is_despatch_first: Bool) -> Text {
  figures = [rates.demurrage, rates.despatch].map(cents => ((cents else 0) / 100).with_commas())
  (first, second) = if is_despatch_first { (1, 0) } else { (0, 1) }
  shape.replace("<A>", figures[first]).replace("<B>", figures[second])
}

test "a pair goes to the end that it's written for, however its slashes are spaced" {
  end = each(End.all)
  slash = each("/", " / ", " /", "/ ")
  for headings in ["DEM/DESP", "DEM{slash}DESP", "DESP{slash}DEM", "DEM AND DESP"] {
    for shape in ["USD <A>#USD <B>", "USD <A>#<B>", "$<A> PD#$<B> PD", "<A>#<B> USD/DAY"] {
      pair = shape.replace("#", slash)
      is_despatch_first = headings.starts_with("DESP")
      for layout in layouts {
        text = layout
          .replace("<H>", headings)
          .replace("<N>", end.name)
          .replace("<M>", end.other().name)
          .replace("<P>", pair_of(pair, loading, is_despatch_first))
          .replace("<Q>", pair_of(pair, discharging, is_despatch_first))
        other = if layout.contains("<Q>") { discharging } else { Settled {} }
        expect (text, settled(text, end), settled(text, end.other())) == (text, loading, other)
      }
    }
  }
}

test "a pair that isn't read whole is still for one end" {
  pair = each(
    "USD 12,000#6,000 NET",
    "USD 12,000 NET#USD 6,000 NET",
    "USD 12,000 PER DAY PRO RATA#USD 6,000",
    "USD 12,000 PWWD#USD 6,000 PWWD",
    "USD 12,000 PD/PR#USD 6,000 PD/PR",
    "USD 0.50#0.25 PER MT",
  )

  for slash in ["/", " / ", " /\n"] {
    text = "DEM/DESP {pair.replace("#", slash)} AT LOADPORT"
    expect (text, settled(text, :discharging)) == (text, Settled {})
  }
}

test "a time or another matter's sum before the slash starts no pair" {
  lead = each("LOAD 2 DAYS", "LOAD FRT USD 21", "LOAD FRT AT $21")
  for rates in ["USD 12,000/6,000", "USD 12,000 / 6,000", "USD 12,000"] {
    text = "{lead} / {rates} DEM/DESP"
    expect (text, settled(text, :discharging).demurrage) == (text, 1_200_000)
  }
}

test "a pair straight after another is found too" {
  text = "DEM/DESP USD 12,000#6,000 LOAD DEM/DESP USD 10,000#5,000 WTS DISCH"
  expect ends(text.replace("#", " / ")) == ends(text.replace("#", "/"))
}
