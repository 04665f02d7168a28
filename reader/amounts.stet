// What reading a figure and its unit gives.

import ./arithmetic { Fault }
import ./phrases { Phrase }
import ./terms { Value }
import ./vocabulary { usual_spelling }

pub data Amount {
  value: Value,
  // How many phrases it takes.
  size: Int,
  // Whether the figure has nothing beside it to say what it measures.
  is_bare: Bool = false,
}

// Whether an amount takes some of these phrases, and none that has to be read or listed by itself.
pub spec fn Amount.fits(self, phrases: [Phrase]) -> Bool {
  1 <= @size <= phrases.size and every at in 0..@size { not phrases[at].stands_apart() }
}

pub fn faulty(fault: Fault, phrases: [Phrase]) -> Amount {
  words = phrases.map(plain_word).join(" ")
  Amount { value: :faulty(fault, words), size: phrases.size }
}

// The same for each spelling of a unit, and different for "RUNNING DAYS" and "RUNNING HOURS".
fn plain_word(phrase: Phrase) -> Text {
  match phrase.role {
    :time(unit) => unit.name
    :currency(some(currency)) => currency.name
    :per | :slash => "/"
    else => usual_spelling(phrase.spelling)
  }
}
