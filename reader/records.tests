// Each of these stops the build of a program that declares such a field.

import ./vocabulary { meanings }

expect mistake_in(:laytime(:hours), true, false) == "asks for a number, so it can't be a Bool"

expect mistake_in(each(:flag(:shinc), :abbreviation("WIBON")), false, false)
  == "asks for a flag, so it has to be a Bool"

test "a flag can't have a default, though a number can" {
  expect mistake_in(:flag(:shinc), true, true) is not none
  expect mistake_in(:flag(:shinc), true, false) is none
  expect mistake_in(:laytime(:hours), false, true) is none
}

test "an abbreviation of the caller's own is one word that the reader doesn't know" {
  expect mistake_in(:abbreviation(each("WIBON", "C/P", "gencon94")), true, false) is none
  expect mistake_in(:abbreviation(each("SHINC", "shexuu", "FREE IN", "W.I.B.O.N", "")), true, false)
    is not none
}

test "a known word isn't the caller's own, even if it's listed when it stands alone" {
  expect mistake_in(:abbreviation(each("WD", "DEM")), true, false) is not none
}

// The ship's cover is always listed, so a field can ask for it.
test "nothing else in the vocabulary can be the caller's own" {
  for phrase, meaning in meanings {
    if meaning.role is :unknown { continue }
    is_allowed = mistake_in(:abbreviation(phrase), true, false) is none
    expect (phrase, is_allowed) == (phrase, meaning.role is :defence_cover)
  }
}
