import recap { End, FieldError, Terms, read, read_end }

import ./desk { Desk, Nothing, Settled, error_for, settled }
import ./voyage { ends, listed }

const cargo = Settled { cargo: 50_000_000 }

test "the cargo is the tonnes after its word, and is for both ends" {
  word = each("CARGO", "Quantity:", "QTY OF", "CARGO QUANTITY", "LOAD QTY", "CARGO:\n")
  text =
    "{word} {each("50,000 MT", "50000MTS", "50K TONNES", "50,000 M/T", "50,000.0 METRIC TONS")}"
  expect ends(text) == (cargo, cargo)
  expect listed(text) == ""
}

test "the cargo is the tonnes before a tolerance, which is still listed" {
  (tolerance, words) = each(
    ("10 PCT MOLOO", "10|PCT|MOLOO"),
    ("(5% MOLCO)", "5%|MOLCO"),
    ("2.5 PERCENT MOLCHOPT", "2.5|PERCENT|MOLCHOPT"),
  )

  text = "{each("", "CARGO ", "DISCH ", "USD 25 ")}50,000 MT {tolerance}"
  expect ends(text) == (cargo, cargo)
  expect listed(text).ends_with(words)
}

test "no other tonnes are the cargo" {
  text = each(
    "50,000 MT WHEAT",
    "CARGO ABT 50,000 MT",
    "CARGO 50,000 CBM",
    "CARGO 50,000\nMT PACIFIC",
    "CARGO\n2. 50,000 MT",
    "50,000 MT 10 PCT",
    "50,000 MT MOLOO",
    "NOT CARGO 50,000 MT",
  )

  expect ends(text) == (Settled {}, Settled {})
  expect listed(text).contains("50,000")
}

test "a reading for no end has no cargo" {
  reading = read<Desk>("CARGO 50,000 MT")
  expect reading.terms.cargo is none
  expect reading.unrecognised.map(quote => quote.text) == ["CARGO", "50,000", "MT"]
}

type Tonnes = Int where 1000 <= it <= 60_000

data Parcel { cargo: Tonnes }

Parcel is Terms {
  may build
  cargo as :cargo(:tonnes)
}

test "a cargo is exact in its field's unit, and inside its range, or else is an error" {
  expect settled("CARGO 52,345.678 MT", :loading).cargo == 52_345_678
  expect read_end<Parcel>("CARGO 60,000 MT", :loading).terms.cargo == 60_000
  expect error_for<Parcel>("CARGO 52,345.678 MT", :loading)
    == `cargo: "CARGO 52,345.678 MT" on line 1 isn't a whole number in the field's unit`
  expect error_for<Parcel>("QTY 60,001 MT", :loading)
    == `cargo: "QTY 60,001 MT" on line 1 is outside its range (at least 1000 and at most 60000 tonnes)`
  expect error_for<Parcel>("", :loading) == "cargo: the recap doesn't state it"
}

test "a cargo that could be two numbers is an error" {
  text = each(
    "CARGO 52.345 MT",
    "CARGO 50/55,000 MT",
    "CARGO 50 000 MT",
    "50, 500 MT 10% MOLOO",
    "50,000 - 55,000 MT 10% MOLOO",
    "50,000 / 55,000 MT 10% MOLOO",
    "50,000 TO 55,000 MT 10% MOLOO",
  )

  expect settled(text, :loading) fails FieldError { field: "cargo", problem: :unreadable, .. }
}

test "the first cargo is kept in a conflict, even over one in the end's own clause" {
  kept = Settled { cargo: 50_000_000, conflicts: [:cargo] }
  expect ends("CARGO 50,000 MT\n{each("", "LOAD ")}QTY 55,000 MT") == (kept, kept)
  expect ends("CARGO 50,000 MT\nQTY 50K TONS") == (cargo, cargo)
}

test "the bill of lading's weight replaces the cargo, with no conflict" {
  text = each("", "CARGO 50,000 MT", "CARGO 50,000 MT\nQTY 55,000 MT", "CARGO 52.345 MT")
  expect settled(text, each(End.all), 52_345_678) == Settled { cargo: 52_345_678 }
  expect error_for<Parcel>(text, :loading, 52_345_678)
    == "cargo: its value isn't a whole number in the field's unit"
}

test "the recap's cargo is unasked if no field asks for it" {
  reading = read_end<Nothing>("CARGO 50,000 MT", :loading, bill_of_lading: each(none, some(1)))
  expect reading.unasked.map(quote => quote.text) == ["CARGO 50,000 MT"]
}
