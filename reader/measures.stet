// Tells what an amount measures: money, or else a time, a quantity or a percentage.
//
// A figure often doesn't say, so there are four tests for money. A caller picks one by what a wrong
// guess would cost it. The first two only glance at a word or two, and the others read the rate.
//
//                        USD 500   500   8,000 MT   21 PMT   2 SB   PD USD 500
//     may_be_sum_at        yes     yes     yes       yes     yes       no
//     looks_like_sum_at    yes     yes     no        no      yes       no
//     sum_size             yes     yes     no        yes     no        yes
//     currency_sum_size    yes     no      no        no      no        no

import ./per_units { is_per_something }
import ./phrases { Phrase, is_time_at }
import ./rates { written_rate }
import ./vocabulary { long_periods, usual_spelling }
import ./weights { is_tonnes_at }

const non_digits = ascii_set_where(byte => byte is not '0'..='9')
const digits_and_commas = ascii_set("0123456789,")

// Whether a currency is at this position, or any figure but a time's. This is for asking whether
// the word before has an amount of its own, since a heading takes even one that it then refuses.
pub fn may_be_sum_at(phrases: [Phrase], at: Int) -> Bool {
  phrases.get(at)?.role is some(:currency(_) | :figure) and not is_time_at(phrases, at)
}

// The same, without quantities and percentages. This is for lending a rate's heading to another
// clause, where those are likelier to be a cargo rate or a commission.
pub fn looks_like_sum_at(phrases: [Phrase], at: Int) -> Bool {
  may_be_sum_at(phrases, at)
    and phrases.get(at + 1)?.role is not some(:other_unit)
    and not is_tonnes_at(phrases, at, false)
}

// Returns the size of the sum that these phrases start with, with a currency or without. This is
// for a caller that goes on to look at the words after it.
pub fn sum_size(phrases: [Phrase]) -> Int? {
  rate = try written_rate(phrases)
  is_sum = if not rate.currencies.is_empty() {
    true
  } else if rate.period == :other {
    is_per_something(phrases)
  } else if rate.is_doubtful {
    // A small figure is more likely to count what follows it, as in "2 SB".
    is_large = rate.is_thousands or rate.figure.split_in(non_digits).any(run => run.size >= 3)
    is_large and not is_tonnes_at(phrases, 0, false)
  } else {
    true
  }

  if is_sum { rate.size } else { none }
}

// The same, for a sum with a currency and no period in front. This is for setting aside the PWWD of
// a sum that wasn't read, since that of a bare figure is likelier to be the laytime's.
pub fn currency_sum_size(phrases: [Phrase]) -> Int? {
  if phrases[0].role is not :currency(_) | :figure { return none }
  rate = try written_rate(phrases)

  // "PAYABLE IN USD" may be above a loading rate.
  if rate.currencies.is_empty() or phrases[1].line != phrases[0].line { none } else { rate.size }
}

// Whether the word before this figure makes it a sum. The tests above go by what follows a figure,
// which can't tell the 500 of "USD 500 2/3 DAYS" from the 2 of "2 1/2 DAYS".
pub fn is_introduced_as_sum(phrases: [Phrase], at: Int) -> Bool {
  match phrases.get(at - 1)?.role {
    some(:currency(_)) => true
    some(:slash | :demurrage | :despatch) => phrases[at].spelling.skip(0, digits_and_commas) > 3
    else => false
  }
}

pub fn is_percentage(phrases: [Phrase]) -> Bool {
  phrases.get(1) is some(unit) and usual_spelling(unit.spelling) == "%"
}

// Whether an amount in a later line or sentence can't be this heading's. A figure with no unit may
// be any heading's, and a sum per week is still a rate.
pub fn measures_something_else(heading: Phrase, amount: [Phrase]) -> Bool {
  if is_time_at(amount, 0) { return not heading.heads_time() }
  if heading.heads_time() { return amount.size > 1 }
  unit = amount[amount.size - 1]
  unit.role is :other_unit and not long_periods.has(unit.spelling)
}

// The like for an amount that may be straight beside the heading. There it's better refused than
// lost, so only a unit straight after its figure rules it out: "8,000 MT" and "USD 21 PMT" are no
// rates, but "USD 21 PER MT" is one. Any such unit does, even that of "USD 900 WEEKLY".
pub fn has_foreign_unit(heading: Phrase, amount: [Phrase]) -> Bool {
  [.., figure, unit] = amount else return false
  figure.role is :figure
    and (unit.role is :other_unit or (unit.role is :time(_) and not heading.heads_time()))
}
