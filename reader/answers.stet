// What a field can ask of a recap, and the answer in the field's own unit.

import ./agreement { demurrage_in, kept, worth }
import ./arithmetic { CargoRateUnit, Count, Factor, RateUnit, TimeUnit, WeightUnit, in_unit }
import ./errors { Problem, problem_of }
import ./scan { Scan }
import ./terms { Flag, Quote, Statement, Term, Value, no_words }

pub type Ask =
  | laytime(TimeUnit)
  | demurrage(RateUnit)
  | despatch(RateUnit)
  // Only a reading for an end has these two.
  | cargo(WeightUnit)
  | cargo_rate(CargoRateUnit)
  | flag(Flag)
  // A flag of the caller's own, which is set if the recap has this word, such as "WIBON".
  | abbreviation(Str)

// A flag is false if the recap settles its term in some other way.
pub type Answer = unstated | number(Count) | flag(Bool)

internal fn Ask.term(self) -> Term? {
  match self {
    :laytime(_) => :laytime
    :demurrage(_) => :demurrage
    :despatch(_) => :despatch
    :cargo(_) => :cargo
    :cargo_rate(_) => :cargo_rate
    :flag(flag) => flag.term
    :abbreviation(_) => none
  }
}

internal fn Ask.unit_in_words(self) -> Text {
  match self {
    :laytime(unit) => unit.name
    :cargo(unit) => unit.name
    :cargo_rate(unit) => unit.name.replace("_", " ")
    :demurrage(unit) | :despatch(unit) => unit.name.replace("_", " ")
    :flag(_) | :abbreviation(_) => ""
  }
}

// Whether this asks for an abbreviation of the caller's own, and the unrecognised words at this
// position are that, and aren't ruled out.
internal fn Ask.is_for_words(self, found: Scan, at: Int) -> Bool {
  @is_spelled(found.unrecognised[at].text) and not found.ruled_out.has(at)
}

fn Ask.is_spelled(self, words: Str) -> Bool {
  self is :abbreviation(word) and words.replace(".", "").equals_no_case_ascii(word)
}

// Whether this asks for a flag that the recap says no to.
internal fn Ask.is_denied(self, found: Scan) -> Bool {
  found.denials.any(denial => match denial.subject {
    :flag(flag) => self == :flag(flag)
    :words(words) => @is_spelled(words)
  })
}

// Whether what the statement says can show in the field that asks this.
internal fn Ask.is_for(self, stated: Statement) -> Bool {
  if self is :flag(flag) { stated.value == :flag(flag) } else { @term() == stated.term }
}

// The words that an answer comes from.
pub fn source_of(found: Scan, ask: Ask) -> Quote? {
  if ask.term() is some(term) {
    quote = (try kept(found.statements, term)).quote
    return if quote == no_words { none } else { quote }
  }

  for at, words in found.unrecognised {
    if ask.is_for_words(found, at) { return words }
  }

  none
}

pub fn answer(found: Scan, ask: Ask) -> Answer fails Problem {
  match ask {
    :laytime(unit) => number_for(found.statements, :laytime, unit.in_minutes)
    :demurrage(unit) => number_for(found.statements, :demurrage, unit.in_cents)
    :despatch(unit) => number_for(found.statements, :despatch, unit.in_cents)
    :cargo(unit) => number_for(found.statements, :cargo, unit.in_kilograms)
    :cargo_rate(unit) => number_for(found.statements, :cargo_rate, unit.in_kilograms)
    :flag(flag) => match kept(found.statements, flag.term) {
      some(stated) => :flag(stated.value == :flag(flag))
      none => :unstated
    }
    :abbreviation(_) => if source_of(found, ask) is none { :unstated } else { :flag(true) }
  }
}

// The minutes, cents or kilograms that a recap gives a term, if it gives any that can be read.
pub spec fn amount_stated(statements: [Statement], term: Term) -> Int? {
  match (try kept(statements, term)).value {
    :minutes(count) | :cents_per_day(count) | :kilograms(count) | :kilograms_per_day(count) => count
    :flag(:free_despatch) => 0
    :flag(:half_despatch) => {
      :cents_per_day(cents) = (try kept(statements, :demurrage)).value else return none
      cents / 2
    }
    else => none
  }
}

fn number_for(statements: [Statement], term: Term, unit: Factor) -> Answer fails Problem {
  claim match amount_stated(statements, term) {
    some(count) => if count % unit == 0 {
      succeeds and result is :number(units) and units * unit == count
    } else {
      fails :not_whole
    }
    // An amount that can't be used never passes for an unstated one, which would take a default.
    none => if statements.any(stated => stated.term == term) {
      fails
    } else {
      succeeds and result is :unstated
    }
  }

  stated = kept(statements, term) else return :unstated
  number_of(worth(stated.value, demurrage_in(statements)), unit)
}

// Counts what a statement is worth in a field's unit.
pub fn number_of(value: Value, unit: Factor) -> Answer fails Problem {
  match value {
    :minutes(count) | :cents_per_day(count) | :kilograms(count) | :kilograms_per_day(count) =>
      :number(in_unit(count, unit) else fail :not_whole)
    :faulty(fault, _) => fail problem_of(fault)
    // Half despatch is the only flag that `worth` can leave for a rate.
    :flag(_) => fail :no_demurrage
  }
}

// If a recap gives half despatch anywhere, despatch is half of demurrage, rounded down to the cent.
pub proof fn despatch_is_half(found: Scan, demurrage: Count) {
  require found.statements.any(stated => {
    stated.term == :despatch and stated.value == :flag(:half_despatch)
  })

  require demurrage_in(found.statements) == :cents_per_day(demurrage)

  claim answered(found, :demurrage(:cents_per_day)) == :number(demurrage)
  claim answered(found, :despatch(:cents_per_day)) is some(:number(despatch))
    and (2 * despatch == demurrage or 2 * despatch + 1 == demurrage)
}

// No recap sets both SHINC and SHEX, or any other two flags of one term.
pub proof fn flags_exclude_each_other(found: Scan, one: Flag, other: Flag) {
  claim not (is_set(found, :shinc) and is_set(found, :shex))
  claim if one != other and one.term == other.term {
    not (is_set(found, one) and is_set(found, other))
  }
}

// A flag is set only if the recap states it, and always if nothing else settles its term.
pub proof fn flags_follow_the_recap(found: Scan, flag: Flag) {
  spec stated = found.statements.filter(statement => statement.term == flag.term)

  claim if is_set(found, flag) { stated.any(statement => statement.value == :flag(flag)) }
  claim if stated.size > 0 and stated.all(statement => statement.value == :flag(flag)) {
    is_set(found, flag)
  }
}

// Laytime is neither rounded nor refused if the field's unit divides it, and is refused otherwise.
pub proof fn laytime_is_exact(found: Scan, minutes: Count, unit: TimeUnit) {
  require kept(found.statements, :laytime)?.value == :minutes(minutes)

  claim match answered(found, :laytime(unit)) {
    some(:number(count)) => count * unit.in_minutes == minutes
    none => minutes % unit.in_minutes != 0
    else => false
  }
}

// The same goes for a rate.
pub proof fn rates_are_exact(found: Scan, ask: Ask, cents: Count, unit: RateUnit) {
  require ask == :demurrage(unit) or ask == :despatch(unit)
  require ask.term() is some(term) and kept(found.statements, term)?.value == :cents_per_day(cents)

  claim match answered(found, ask) {
    some(:number(count)) => count * (if unit is :dollars_per_day { 100 } else { 1 }) == cents
    none => unit is :dollars_per_day and cents % 100 != 0
    else => false
  }
}

fn answered(found: Scan, ask: Ask) -> Answer? {
  some(answer(found, ask)) catch _ { none }
}

fn is_set(found: Scan, flag: Flag) -> Bool { answered(found, :flag(flag)) == :flag(true) }
