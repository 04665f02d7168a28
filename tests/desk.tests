// A record with every term, for the tests that read whole recaps as a desk receives them.

import recap { End, FieldError, Flag, Kilograms, Reading, Term, Terms, read, read_end }

pub data Desk {
  laytime: Int?,
  cargo: Int?,
  rate: Int?,
  demurrage: Int?,
  despatch: Int?,
  is_shinc: Bool,
  is_shex: Bool,
  is_sshinc: Bool,
  is_sshex: Bool,
  is_fhinc: Bool,
  is_fhex: Bool,
  is_running_days: Bool,
  is_working_days: Bool,
  is_weather_working_days: Bool,
  is_unless_used: Bool,
  is_even_if_used: Bool,
  is_half_despatch: Bool,
  is_free_despatch: Bool,
  is_working_time_saved: Bool,
  is_all_time_saved: Bool,
  is_reversible: Bool,
  is_non_reversible: Bool,
  is_pro_rata: Bool,
  is_both_ends: Bool,
}

pub Desk is Terms {
  may build
  laytime as :laytime(:minutes)
  cargo as :cargo(:kilograms)
  rate as :cargo_rate(:tonnes_per_day)
  demurrage as :demurrage(:cents_per_day)
  despatch as :despatch(:cents_per_day)
  is_shinc as :flag(:shinc)
  is_shex as :flag(:shex)
  is_sshinc as :flag(:sshinc)
  is_sshex as :flag(:sshex)
  is_fhinc as :flag(:fhinc)
  is_fhex as :flag(:fhex)
  is_running_days as :flag(:running_days)
  is_working_days as :flag(:working_days)
  is_weather_working_days as :flag(:weather_working_days)
  is_unless_used as :flag(:unless_used)
  is_even_if_used as :flag(:even_if_used)
  is_half_despatch as :flag(:half_despatch)
  is_free_despatch as :flag(:free_despatch)
  is_working_time_saved as :flag(:working_time_saved)
  is_all_time_saved as :flag(:all_time_saved)
  is_reversible as :flag(:reversible)
  is_non_reversible as :flag(:non_reversible)
  is_pro_rata as :flag(:pro_rata)
  is_both_ends as :flag(:both_ends)
}

// What a reading says of the terms, in Desk's units. The flags are those that are set, in the order
// of Flag's cases.
pub data Settled {
  laytime: Int? = none,
  cargo: Int? = none,
  rate: Int? = none,
  demurrage: Int? = none,
  despatch: Int? = none,
  flags: List<Flag> = [],
  conflicts: List<Term> = [],
}

// Reads for an end if it's given one. `weight` is then the bill of lading's.
pub fn reading_for<R: Terms>(text: Str, end: End?, weight: Kilograms? = none) -> Reading<R> {
  if end is some(own) { read_end<R>(text, own, weight) } else { read<R>(text) }
}

pub fn settled(text: Str, end: End? = none, weight: Kilograms? = none) -> Settled {
  reading = reading_for<Desk>(text, end, weight)
  terms = reading.terms
  Settled {
    laytime: terms.laytime,
    cargo: terms.cargo,
    rate: terms.rate,
    demurrage: terms.demurrage,
    despatch: terms.despatch,
    flags: Flag.all.filter(flag => is_set(terms, flag)),
    conflicts: reading.conflicts.map(conflict => conflict.term),
  }
}

pub fn unrecognised(text: Str) -> Text {
  read<Desk>(text).unrecognised.map(quote => quote.text).join("|")
}

// This record asks for nothing, so it's filled from any recap.
pub data Nothing {}

pub Nothing is Terms { may build }

pub fn conflicts_in(text: Str, end: End? = none) -> List<Term> {
  reading_for<Nothing>(text, end).conflicts.map(conflict => conflict.term)
}

pub fn listed_in(text: Str) -> Text {
  read<Nothing>(text).unrecognised.map(quote => quote.text).join("|")
}

// The record and its conflicts, or else which field is refused and why.
pub fn outcome(text: Str, end: End? = none, weight: Kilograms? = none) -> Text {
  "{settled(text, end, weight)}" catch FieldError(error) {
    "{error.field} {error.problem} {conflicts_in(text, end)}"
  }
}

// The error as a user sees it.
pub fn error_for<R: Terms>(text: Str, end: End? = none, weight: Kilograms? = none) -> Text {
  _ = reading_for<R>(text, end, weight) catch error { return "{error}" }
  "no error"
}

pub fn pick<T: Copy>(choices: [T], choice: u8) -> T { choices[Int(choice) % choices.size] }

fn is_set(terms: Desk, flag: Flag) -> Bool {
  match flag {
    :shinc => terms.is_shinc
    :shex => terms.is_shex
    :sshinc => terms.is_sshinc
    :sshex => terms.is_sshex
    :fhinc => terms.is_fhinc
    :fhex => terms.is_fhex
    :running_days => terms.is_running_days
    :working_days => terms.is_working_days
    :weather_working_days => terms.is_weather_working_days
    :unless_used => terms.is_unless_used
    :even_if_used => terms.is_even_if_used
    :half_despatch => terms.is_half_despatch
    :free_despatch => terms.is_free_despatch
    :working_time_saved => terms.is_working_time_saved
    :all_time_saved => terms.is_all_time_saved
    :reversible => terms.is_reversible
    :non_reversible => terms.is_non_reversible
    :pro_rata => terms.is_pro_rata
    :both_ends => terms.is_both_ends
  }
}
