// Reads a decimal number as recaps write it, such as "12,500.50".

part proofs/figures

import ./arithmetic { Count, Factor, Fault, Figure, billion, scale }

const digits = ascii_set("0123456789")
const max_places = 9

// Whether `count` is exactly `factor` times the written number, which is all of its digits with the
// point moved left by as many places as follow it.
pub spec fn is_worth(written: [u8], factor: Int, count: Int) -> Bool {
  count * Int(10).power(places_in(written)) == value_of_digits(digits_in(written), 10) * factor
}

// The same product, rounded down.
pub spec fn whole_worth(written: [u8], factor: Int) -> Int {
  value_of_digits(digits_in(written), 10) * factor / Int(10).power(places_in(written))
}

pub spec fn digits_in(written: [u8]) -> [u8] { written.filter(byte => '0' <= byte <= '9') }

pub spec fn places_in(written: [u8]) -> Int { (written.cut('.').1 else []).size }

// Whether this is digits with at most one point, and any commas or apostrophes mark thousands.
pub spec fn is_figure(written: [u8]) -> Bool {
  (whole, fraction) = written.cut('.')
  groups = whole.replace("’", ",").replace("'", ",").parts(',')
  digits_in(written).size > 0
    and has_only_digits(groups.join(""))
    and has_only_digits(fraction else [])
    and are_thousands(groups)
}

pub spec fn is_short_figure(written: [u8]) -> Bool {
  is_figure(written) and digits_in(written).size <= 18 and places_in(written) <= 9
}

spec fn has_only_digits(text: [u8]) -> Bool {
  every byte in text { '0' <= byte <= '9' }
}

spec fn are_thousands(groups: [[u8]]) -> Bool {
  groups.size <= 1
    or (1 <= groups[0].size <= 3
      and groups[0][0] != '0'
      and every at in 1..groups.size { groups[at].size == 3 })
}

pub fn parse_figure(written: Str) -> Figure fails Fault {
  claim if succeeds {
    is_worth(written, billion, result.whole * billion + result.billionths)
  }

  claim (fails :unreadable) == not is_figure(written)
  claim if is_short_figure(written) { succeeds }

  (grouped, after_point) = written.cut('.')
  whole = ungrouped(grouped) else fail :unreadable
  fraction = after_point else ""
  if not is_digits(whole) or not is_digits(fraction) { fail :unreadable }
  prove digits_in(written) == whole + fraction by {
    digits_around_point(written)
    digits_are_kept(whole)
  }

  if whole.is_empty() and fraction.is_empty() { fail :unreadable }

  places = fraction.trim_end_chars("0")
  if places.size > max_places { fail :not_whole }
  proof fraction_in_billionths(fraction, places)
  proof value_of_joined(whole, fraction)
  proof value_is_below_power(whole)
  Figure {
    whole: count_of(whole) else fail :too_large,
    billionths: count_of(places.pad_end(max_places, '0')) else panic("nine digits fit an Int"),
  }
}

// Counts a written number in a smaller unit, as "1.5" hours is counted in minutes.
pub fn parse_scaled(written: Str, factor: Factor) -> Count fails Fault {
  claim if succeeds { is_figure(written) and is_worth(written, factor, result) }
  claim if succeeds { result == whole_worth(written, factor) }
  claim every count: Count {
    if is_short_figure(written) and is_worth(written, factor, count) {
      succeeds and result == count
    }
  }

  figure = parse_figure(written)
  proof scaling_keeps_worth(written, figure.whole * billion + figure.billionths, factor)
  scale(figure, factor)
}

// "12.500" is twelve and a half in London, and twelve and a half thousand in Hamburg.
pub fn may_be_thousands(written: Str) -> Bool {
  (whole, fraction) = written.cut('.')
  1 <= whole.size <= 3 and fraction is some(places) and places.size == 3
}

// Drops the separators between thousands. Any other comma may be a decimal one, as in "12,5" and
// "0,500", where dropping it would make the number many times too large.
fn ungrouped(written: Str) -> Text? {
  spec parts = written.bytes.replace("’", ",").replace("'", ",").parts(',')

  claim (result is not none) == are_thousands(parts)
  claim if result is some(joined) {
    joined == parts.join("") and digits_in(joined) == digits_in(written)
  } by {
    replacing_keeps_digits(written, "’", ",")
    replacing_keeps_digits(written.bytes.replace("’", ","), "'", ",")
    ungrouping_keeps_digits(written.bytes.replace("’", ",").replace("'", ","))
  }

  plain = written.replace("’", ",").replace("'", ",")
  groups = plain.split(',').list()
  if groups.size > 1 {
    if not 1 <= groups[0].size <= 3 or groups[0].starts_with("0") { return none }
    if groups[1..].any(group => group.size != 3) { return none }
  }

  groups.join("")
}

fn is_digits(text: Str) -> Bool {
  claim result == has_only_digits(text)

  text.skip(0, digits) == text.size
}

fn count_of(text: Str) -> Count? {
  claim if has_only_digits(text) {
    if result is some(count) {
      count == value_of_digits(text, 10)
    } else {
      value_of_digits(text, 10) > Int.max_value()
    }
  }

  if text.is_empty() { 0 } else { Count.of(try text.to_int()) }
}
