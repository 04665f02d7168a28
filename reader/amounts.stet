// What reading a figure and its unit gives.

import ./arithmetic { Fault }
import ./phrases { Phrase }
import ./terms { Value }

pub data Amount {
  value: Value,
  // How many phrases it takes.
  size: Int,
  // Whether the figure has nothing beside it to say what it measures.
  is_bare: Bool = false,
}

// Whether an amount takes some of these phrases, and none that has to be read or listed by itself.
pub spec fn Amount.fits(self, phrases: [Phrase]) -> Bool {
  1 <= @size <= phrases.size and every at in 0..@size { not phrases[at].stands_apart() }
}

pub fn faulty(fault: Fault, phrases: [Phrase]) -> Amount {
  words = phrases.map(phrase => phrase.spelling).join(" ")
  Amount { value: :faulty(fault, words), size: phrases.size }
}
