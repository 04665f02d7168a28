// Reads a decimal number as recaps write it, such as "12,500.50".

import ./arithmetic { Count, Fault, Figure }

const digits = ascii_set("0123456789")
const max_places = 9

pub fn parse_figure(written: Str) -> Figure fails Fault {
  (grouped, after_point) = written.cut('.')
  whole = ungrouped(grouped) else fail :unreadable
  fraction = after_point else ""
  if not is_digits(whole) or not is_digits(fraction) { fail :unreadable }
  if whole.is_empty() and fraction.is_empty() { fail :unreadable }

  places = fraction.trim_end_chars("0")
  if places.size > max_places { fail :not_whole }
  Figure {
    whole: count_of(whole) else fail :too_large,
    billionths: count_of(places.pad_end(max_places, '0')) else panic("nine digits fit an Int"),
  }
}

// "12.500" is twelve and a half in London, and twelve and a half thousand in Hamburg.
pub fn may_be_thousands(written: Str) -> Bool {
  (whole, fraction) = written.cut('.')
  1 <= whole.size <= 3 and fraction is some(places) and places.size == 3
}

// Drops the separators between thousands. Any other comma may be a decimal one, as in "12,5" and
// "0,500", where dropping it would make the number many times too large.
fn ungrouped(written: Str) -> Text? {
  plain = written.replace("’", ",").replace("'", ",")
  groups = plain.split(',').list()
  if groups.size > 1 {
    if not 1 <= groups[0].size <= 3 or groups[0].starts_with("0") { return none }
    if groups[1..].any(group => group.size != 3) { return none }
  }

  groups.join("")
}

fn is_digits(text: Str) -> Bool { text.skip(0, digits) == text.size }

fn count_of(text: Str) -> Count? {
  if text.is_empty() { 0 } else { Count.of(try text.to_int()) }
}
