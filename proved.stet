// The package's promises, proved for every recap through to the fields of three sample records.

import ./reader/agreement { is_disputed, kept, quotes_the_dispute }
import ./reader/answers { amount_stated }
import ./reader/ends { for_end, is_open_to }
import ./reader/records { filled }
import ./reader/scan { Scan, scan }
import ./reader/terms { Statement, Term }
import ./recap {
  Conflict, Currency, End, FieldError, Flag, Kilograms, Reading, Terms, read, read_end,
}

type Laytime = Int where 12 <= it <= 240
type Demurrage = Int where 100 <= it <= 10_000_000
type Despatch = Int where 0 <= it <= 4_000_000

data Sample {
  laytime: Laytime,
  demurrage: Demurrage,
  despatch: Despatch,
  is_shinc: Bool,
  is_shex: Bool,
}

Sample is Terms {
  may build
  laytime as :laytime(:hours)
  demurrage as :demurrage(:cents_per_day)
  despatch as :despatch(:cents_per_day)
  is_shinc as :flag(:shinc)
  is_shex as :flag(:shex)
}

// A reading for no end keeps each term's first statement, except that half despatch beats any
// other.
pub proof fn first_statement_is_kept(recap: Str, currency: Currency, term: Term) {
  claim if scan(recap, currency) returns found {
    first = found.statements.first_where(stated => stated.term == term)
    half = found.statements.first_where(stated => stated.value == :flag(:half_despatch))
    kept(found.statements, term) == if term is :despatch { half else first } else { first }
  }
}

pub fn read_sample(recap: Str) -> Reading<Sample> {
  spec statements = scan(recap).statements
  spec has_half_despatch = statements.any(stated => {
    stated.term == :despatch and stated.value == :flag(:half_despatch)
  })

  spec day_counting = statements.first_where(stated => stated.term == :day_counting)?.value
  spec laytime_fits = amount_stated(statements, :laytime) is some(minutes)
    and minutes % 60 == 0
    and 12 * 60 <= minutes <= 240 * 60
  spec demurrage_fits =
    amount_stated(statements, :demurrage) is some(cents) and 100 <= cents <= 10_000_000
  spec despatch_fits = amount_stated(statements, :despatch) is some(cents) and cents <= 4_000_000

  claim if succeeds { not (result.terms.is_shinc and result.terms.is_shex) }
  claim if succeeds { result.terms.is_shinc == (day_counting == :flag(:shinc)) }
  claim if succeeds { result.terms.is_shex == (day_counting == :flag(:shex)) }
  claim if succeeds and has_half_despatch { result.terms.despatch == result.terms.demurrage / 2 }

  // No amount is clamped or rounded into its range, and none that's inside it is refused. The error
  // names the first field that can't be filled.
  claim succeeds == (laytime_fits and demurrage_fits and despatch_fits)
  claim if succeeds {
    amount_stated(statements, :laytime) == some(result.terms.laytime * 60)
  }

  claim if succeeds {
    amount_stated(statements, :demurrage) == some(result.terms.demurrage)
  }

  claim if succeeds {
    amount_stated(statements, :despatch) == some(result.terms.despatch)
  }

  claim if not laytime_fits { fails FieldError { field: "laytime", .. } }
  claim if laytime_fits and not demurrage_fits { fails FieldError { field: "demurrage", .. } }
  claim if laytime_fits and demurrage_fits and not despatch_fits {
    fails FieldError { field: "despatch", .. }
  }

  // A term is listed if two of its statements have different values, and not otherwise.
  claim if succeeds {
    every term: Term {
      result.conflicts.any(conflict => conflict.term == term) == is_disputed(statements, term)
    }
  }

  claim if succeeds {
    result.conflicts.all(conflict => quotes_the_dispute(conflict, statements))
  }

  // Half despatch apart, the statement that a conflict keeps is the first.
  claim if succeeds {
    every conflict in result.conflicts {
      (conflict.term is :despatch and has_half_despatch)
        or statements.first_where(stated => stated.term == conflict.term)?.quote == conflict.kept
    }
  }

  // The sample has no abbreviations of its own, so it's told of all that the scan listed.
  claim if succeeds { result.unrecognised == scan(recap).unrecognised }

  read<Sample>(recap)
}

data EndSample { laytime: Int, cargo: Int, cargo_rate: Int, demurrage: Int, is_shinc: Bool }

EndSample is Terms {
  may build
  laytime as :laytime(:minutes)
  cargo as :cargo(:kilograms)
  cargo_rate as :cargo_rate(:tonnes_per_day)
  demurrage as :demurrage(:cents_per_day)
  is_shinc as :flag(:shinc)
}

pub fn read_end_sample(recap: Str, end: End, bill_of_lading: Kilograms?) -> Reading<EndSample> {
  spec statements = scan(recap, is_by_end: true).statements
  spec has_own_time = statements.any(stated => stated.term is :laytime and stated.owner == end)

  // With no time stated for the end, the record's laytime is its cargo divided by its rate, to
  // within half a minute. Otherwise it's a time that's stated for that end.
  claim if succeeds and not has_own_time {
    daily = result.terms.cargo_rate * 1000
    daily > 0 and -daily < 2 * (result.terms.laytime * daily - result.terms.cargo * 1440) <= daily
  }

  claim if succeeds and has_own_time {
    any stated in statements {
      stated.owner == end and stated.value is :minutes(minutes) and minutes == result.terms.laytime
    }
  }

  claim if succeeds and bill_of_lading is some(weight) {
    result.terms.cargo == weight and result.conflicts.all(conflict => conflict.term is not :cargo)
  }

  // Nothing that's the other end's alone reaches the record or the conflicts.
  claim if succeeds {
    any stated in statements {
      stated.owner != end.other()
        and stated.value is :kilograms_per_day(daily)
        and daily == result.terms.cargo_rate * 1000
    }
  }

  claim if succeeds {
    any stated in statements {
      stated.owner != end.other()
        and stated.term is :demurrage
        and stated.value is :cents_per_day(cents)
        and cents == result.terms.demurrage
    }
  }

  claim if succeeds and result.terms.is_shinc {
    any stated in statements {
      stated.owner != end.other() and stated.value == :flag(:shinc)
    }
  }

  claim if succeeds {
    every conflict in result.conflicts {
      is_open_to(end, conflict.kept, statements)
        and every quote in conflict.others { is_open_to(end, quote, statements) }
    }
  }

  reading = read_end<EndSample>(recap, end, bill_of_lading)

  // The record and the conflicts are made from just the statements that count for the end.
  spec own = for_end(scan(recap, is_by_end: true), end, bill_of_lading).statements
  prove kept(own, :cargo_rate) is some(rate)
    and statements.has(rate)
    and rate.owner != end.other()
    and amount_stated(own, :cargo_rate) == some(reading.terms.cargo_rate * 1000)
    and rate.value is :kilograms_per_day(_)
  prove kept(own, :demurrage) is some(rate)
    and statements.has(rate)
    and rate.owner != end.other()
    and amount_stated(own, :demurrage) == some(reading.terms.demurrage)
    and rate.value is :cents_per_day(_)
  prove reading.terms.is_shinc == (kept(own, :day_counting)?.value == :flag(:shinc))
  proof conflicts_are_open(reading.conflicts, own, statements, end)
  reading
}

proof fn conflicts_are_open(
  conflicts: [Conflict],
  own: [Statement],
  statements: [Statement],
  end: End,
) {
  require every conflict in conflicts {
    quotes_the_dispute(conflict, own) and is_disputed(own, conflict.term)
  }

  require every counted in own {
    is_open_to(end, counted.quote, statements) or not is_disputed(own, counted.term)
  }

  claim every conflict in conflicts {
    is_open_to(end, conflict.kept, statements)
      and every quote in conflict.others { is_open_to(end, quote, statements) }
  }
}

data HouseSample {
  demurrage: Int?,
  despatch: Int?,
  is_shinc: Bool = false,
  is_shex: Bool = true,
  is_half_despatch: Bool = true,
  is_reversible: Bool? = false,
}

HouseSample is Terms {
  may build
  demurrage as :demurrage(:cents_per_day)
  despatch as :despatch(:cents_per_day)
  is_shinc as :flag(:shinc)
  is_shex as :flag(:shex)
  is_half_despatch as :flag(:half_despatch)
  is_reversible as :flag(:reversible)
}

// `read` and `read_end` both fill a record this way, from what counts for them.
pub fn fill_house_sample(found: Scan) -> HouseSample {
  spec day_counting = kept(found.statements, :day_counting)?.value
  spec reversibility = kept(found.statements, :reversibility)?.value

  // A flag has its default just when nothing on its row is stated, and it isn't denied.
  claim if succeeds { result.is_shinc == (day_counting == :flag(:shinc)) }
  claim if succeeds {
    result.is_shex
      == if day_counting is none {
        not says_no_to(:shex, found)
      } else {
        day_counting == :flag(:shex)
      }
  }

  claim if succeeds {
    result.is_reversible
      == if reversibility is not none {
        some(reversibility == :flag(:reversible))
      } else if says_no_to(:reversible, found) {
        none
      } else {
        some(false)
      }
  }

  claim if found.statements.all(stated => stated.term is not :demurrage | :despatch) { succeeds }

  // No default makes a record contradict itself.
  claim if succeeds { not (result.is_shinc and result.is_shex) }
  claim if succeeds and result.is_half_despatch {
    result.despatch == result.demurrage.map(cents => cents / 2)
  }

  filled<HouseSample>(found)
}

spec fn says_no_to(flag: Flag, found: Scan) -> Bool {
  any denial in found.denials { denial.subject == :flag(flag) }
}
