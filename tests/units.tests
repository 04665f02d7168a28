// A rate is in the period and the currency that the recap gives it, and in no other clause's.

import recap { FieldError, read }

import ./desk { Desk, Settled, settled, unrecognised }

test "an hourly rate on the next line isn't the demurrage's period" {
  text = "DEM USD 15,000\nHOURLY RATE FOR CRANES USD 50"
  expect settled(text) == Settled { demurrage: 1_500_000 }
  expect unrecognised(text) == "HOURLY|CRANES|USD|50"
}

test "nor is an hourly word that may start a sentence" {
  expect read<Desk>("DEM USD 15,000\nAN HOUR AFTER BERTHING") fails FieldError {
    field: "demurrage",
    problem: :unreadable,
    ..,
  }
}
