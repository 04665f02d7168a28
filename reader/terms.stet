// The terms that a recap can state, and the values that it can give them.

import ./arithmetic { Count, Fault }

// Something that a recap settles once. Stating it twice with different values is a conflict.
pub type Term =
  | laytime
  | demurrage
  | despatch
  | day_counting
  | kind_of_day
  | excepted_time
  | despatch_basis
  | reversibility
  | pro_rata
  | both_ends
  // Only a reading for an end has the rest. The total is one time for both ends.
  | total_laytime
  | cargo
  | cargo_rate

pub type End = loading | discharging

pub fn End.other(self) -> End {
  claim result != self

  if self is :loading { :discharging } else { :loading }
}

// One way to settle a term. Flags that share a term rule each other out.
pub table Flag         | term: Term {
  shinc                | :day_counting  // Sundays and holidays included
  shex                 | :day_counting  // Sundays and holidays excepted
  sshinc               | :day_counting  // Saturdays, Sundays and holidays included
  sshex                | :day_counting  // Saturdays, Sundays and holidays excepted
  fhinc                | :day_counting  // Fridays and holidays included
  fhex                 | :day_counting  // Fridays and holidays excepted
  running_days         | :kind_of_day
  working_days         | :kind_of_day
  weather_working_days | :kind_of_day
  unless_used          | :excepted_time
  even_if_used         | :excepted_time
  half_despatch        | :despatch
  free_despatch        | :despatch
  working_time_saved   | :despatch_basis
  all_time_saved       | :despatch_basis
  reversible           | :reversibility
  non_reversible       | :reversibility
  pro_rata             | :pro_rata
  both_ends            | :both_ends
}

pub type Currency = usd | eur | gbp

// A faulty value keeps its words, which are all there is to tell it from another.
pub type Value =
  | minutes(Count)
  | cents_per_day(Count)
  | kilograms(Count)
  | kilograms_per_day(Count)
  | flag(Flag)
  | faulty(Fault, Text)

// A piece of a recap as it was written, and the line that it starts on, counting from 1.
pub data Quote { text: Text, line: Int }

// The quote of what the caller gives, which is nowhere in the recap.
pub const no_words = Quote { text: "", line: 0 }

// One place where a recap says no to a flag, or to words that may be a flag of the caller's own, as
// in "NOT SHEX" and "WIBON: NO". It states nothing, but keeps that flag from its default.
pub data Denial { subject: Subject, owner: End? }

pub type Subject = flag(Flag) | words(Text)

// One place where a recap gives a term a value.
pub data Statement {
  term: Term,
  value: Value,
  quote: Quote,
  // The quote's position in the recap.
  start: Int,
  // The end that it's for, unless that's both.
  owner: End? = none,
  // What keeps laytime from being worked out from this cargo rate, even if its value can be used.
  obstacle: Fault? = none,
}

pub spec fn are_for_no_end(statements: [Statement]) -> Bool {
  every stated in statements { stated.owner is none }
}
