// What reading a figure and its unit gives.

import ./arithmetic { Fault }
import ./phrases { Phrase }
import ./terms { Value }

pub data Amount {
  value: Value,
  // How many phrases it takes.
  size: Int,
  // Whether the figure has nothing beside it to say what it measures.
  is_bare: Bool = false,
}

pub fn faulty(fault: Fault, phrases: [Phrase]) -> Amount {
  words = phrases.map(phrase => phrase.spelling).join(" ")
  Amount { value: :faulty(fault, words), size: phrases.size }
}
