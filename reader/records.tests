// Each of these stops the build of a program that declares such a field.

import ./vocabulary { meanings }

expect mistake_in(:laytime(:hours), true) == "asks for a number, so it can't be a Bool"

expect mistake_in(each(:flag(:shinc), :abbreviation("WIBON")), false)
  == "asks for a flag, so it has to be a Bool"

test "two flags can't both be true by default if they rule each other out" {
  expect rival_of(:shinc, [:unless_used, :shex]) == :shex
  expect rival_of(:shex, [:unless_used, :shex]) is none
  expect mistake_in(:flag(:shinc), true) is none
  expect mistake_in(:laytime(:hours), false) is none
}

test "an abbreviation of the caller's own is one word that the reader doesn't know" {
  expect mistake_in(:abbreviation(each("WIBON", "C/P", "gencon94")), true) is none
  expect mistake_in(:abbreviation(each("SHINC", "shexuu", "FREE IN", "W.I.B.O.N", "")), true)
    is not none
}

test "a known word isn't the caller's own, even if it's listed when it stands alone" {
  expect mistake_in(:abbreviation(each("WD", "DEM")), true) is not none
}

// The ship's cover is always listed, so a field can ask for it.
test "nothing else in the vocabulary can be the caller's own" {
  for phrase, meaning in meanings {
    if meaning.role is :unknown(_) { continue }
    is_allowed = mistake_in(:abbreviation(phrase), true) is none
    expect (phrase, is_allowed) == (phrase, meaning.role is :defence_cover)
  }
}
