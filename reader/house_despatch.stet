// Gives despatch its rate when it's half or free by a flag's default.

import ./agreement { demurrage_in, worth }
import ./answers { Answer, Ask, number_of }
import ./arithmetic { RateUnit }
import ./scan { Scan }
import ./terms { Flag, Value }

// The flag for despatch that's true by default, and the demurrage rate that's the default.
pub data HouseDespatch { flag: Flag, demurrage: Value? }

// Takes what each field of a record asks for, and its default.
pub fn house_despatch_of(fields: [(Ask, Answer)]) -> HouseDespatch? {
  var despatch: Flag? = none, demurrage: Value? = none
  for field in fields {
    match field {
      (:flag(flag), :flag(true)) if flag.term is :despatch => despatch = flag
      (:demurrage(unit), :number(count)) => demurrage = match count.checked_mul(unit.in_cents) {
        some(cents) => :cents_per_day(cents)
        none => :faulty(:too_large, "")
      }
      else => {}
    }
  }

  HouseDespatch { flag: try despatch, demurrage }
}

// The rate for a recap that states no despatch. With no demurrage at all, there's none to halve.
pub fn HouseDespatch.rate(self, found: Scan, unit: RateUnit) -> Answer {
  demurrage = demurrage_in(found.statements) else @demurrage
  if Ask.flag(@flag).is_denied(found) or (@flag is :half_despatch and demurrage is none) {
    return :unstated
  }

  number_of(worth(:flag(@flag), demurrage), unit.in_cents)
}
