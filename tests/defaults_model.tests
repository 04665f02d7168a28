// Compares a record that has defaults with a model, and with the same record without them.

import recap { End, Terms }

import ./desk { pick, reading_for }

data Bare { is_shinc: Bool?, is_shex: Bool?, is_unless_used: Bool?, is_wibon: Bool? }

Bare is Terms {
  may build
  is_shinc as :flag(:shinc)
  is_shex as :flag(:shex)
  is_unless_used as :flag(:unless_used)
  is_wibon as :abbreviation("WIBON")
}

data House {
  is_shinc: Bool? = false,
  is_shex: Bool? = true,
  is_unless_used: Bool? = true,
  is_wibon: Bool? = true,
}

House is Terms {
  may build
  is_shinc as :flag(:shinc)
  is_shex as :flag(:shex)
  is_unless_used as :flag(:unless_used)
  is_wibon as :abbreviation("WIBON")
}

table Word | row: Int {
  shinc    | 0
  shex     | 0
  uu       | 1
  eiu      | 1
  wibon    | 2
}

type Form = stated | negated | answered
type Line { word: Word, form: Form, end: End?, is_notice: Bool }
type Lines = List<Line> where it.size <= 6

fn Line.written(self) -> Text {
  name = if @end is some(end) { end.name } else { "" }
  words = match @form {
    :stated => copy @word.name
    :negated => "NOT {@word.name}"
    :answered => "{@word.name}: NO"
  }

  "{name} {if @is_notice { "NOR" } else { "" }} {words}\n"
}

fn model(lines: [Line], end: End?, word: Word, default: Bool) -> Bool? {
  said = lines.filter(line => {
    is_for_end = end is none or line.end is none or line.end == end
    is_for_end and line.word.row == word.row and (word is :wibon or not line.is_notice)
  })

  stated = said.filter(line => line.form is :stated)
  own = stated.filter(line => end is not none and line.end == end)
  if (own + stated).first() is some(kept) { return kept.word == word }
  if said.any(line => line.word == word) { none } else { default }
}

test "each flag agrees with the model" (lines: Lines, end: End?) {
  text = lines.map(line => line.written()).join("")
  expected = House {
    is_shinc: model(lines, end, :shinc, false),
    is_shex: model(lines, end, :shex, true),
    is_unless_used: model(lines, end, :uu, true),
    is_wibon: model(lines, end, :wibon, true),
  }

  expect (text, reading_for<House>(text, end).terms) == (text, expected)
}

const pieces: List<Str> = [
  "LOAD", "DISCH", "L/D", "LAYTIME", "DEM", "DHD", "NOR", "NOT", "NO", ": NO", "BENDS", "SHINC",
  "SHEX", "SHEXUU", "EIU", "WIBON", "GENCON94", "8,000 MT", "2 WWD", "OF 24 HRS", "USD 500", "AT",
  "/", ",", ".", "\n", "\n2. ",
]

test "a default changes no list, and no flag that the recap settles" (steps: List<u8>, end: End?) {
  text = steps.map(step => pick(pieces, step)).join(" ")
  bare = reading_for<Bare>(text, end)
  house = reading_for<House>(text, end)
  expect (text, house.unrecognised, house.unasked, house.conflicts)
    == (text, bare.unrecognised, bare.unasked, bare.conflicts)
  expect (text, house.terms.is_shinc == true and house.terms.is_shex == true) == (text, false)

  for (found, settled, default) in [
    (house.terms.is_shinc, bare.terms.is_shinc, false),
    (house.terms.is_shex, bare.terms.is_shex, true),
    (house.terms.is_unless_used, bare.terms.is_unless_used, true),
    (house.terms.is_wibon, bare.terms.is_wibon, true),
  ] {
    may_be_denied = text.words().any(word => word is "NO" | "NOT")
    if not (found is none and settled is none and may_be_denied) {
      expect (text, found) == (text, some(settled else default))
    }
  }
}
