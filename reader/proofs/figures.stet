// Lemmas about digits, for the proof that a figure is read exactly.

part of figures

proof fn digits_are_kept(text: [u8]) {
  claim if has_only_digits(text) { digits_in(text) == text }
}

proof fn digits_around_point(written: [u8]) {
  spec cut = written.cut('.')
  claim digits_in(written) == digits_in(cut.0) + digits_in(cut.1 else [])
}

proof fn replacing_keeps_digits(text: [u8], part: [u8], other: [u8]) {
  require part.size > 0, digits_in(part).size == 0, digits_in(other).size == 0
  decreases text.size
  claim digits_in(text.replace(part, other)) == digits_in(text)

  if text.find_bytes(part) is some(at) {
    rest = text[at + part.size..]
    replacing_keeps_digits(rest, part, other)
  }
}

proof fn separators_add_no_digits(groups: [[u8]]) {
  decreases groups.size
  claim digits_in(groups.join("")) == digits_in(groups.join(","))

  if groups.size > 1 {
    before = groups[..groups.size - 1]
    separators_add_no_digits(before)
  }
}

proof fn ungrouping_keeps_digits(text: [u8]) {
  claim digits_in(text.parts(',').join("")) == digits_in(text)

  separators_add_no_digits(text.parts(','))
}

proof fn value_of_joined(left: [u8], right: [u8]) {
  decreases right.size
  claim value_of_digits(left + right, 10)
    == value_of_digits(left, 10) * Int(10).power(right.size) + value_of_digits(right, 10)

  if right.size > 0 { value_of_joined(left, right[..right.size - 1]) }
}

proof fn value_is_below_power(text: [u8]) {
  claim if has_only_digits(text) { value_of_digits(text, 10) < Int(10).power(text.size) }
  claim if has_only_digits(text) and text.size <= 18 {
    value_of_digits(text, 10) <= Int.max_value()
  }
}

proof fn zeros_multiply(text: [u8], zeros: [u8]) {
  require every byte in zeros { byte == '0' }
  claim value_of_digits(text + zeros, 10) == value_of_digits(text, 10) * Int(10).power(zeros.size)
}

proof fn digits_are_chars(text: [u8]) {
  claim if has_only_digits(text) { text.char_count() == text.size }
}

// Dropping a fraction's last zeros, and then padding it to nine places, counts it in billionths.
proof fn fraction_in_billionths(fraction: [u8], places: [u8]) {
  require has_only_digits(fraction), places.size <= 9, places.size <= fraction.size
  require places == fraction[..places.size]
  require every at in places.size..fraction.size { fraction[at] == '0' }

  spec padded = places.pad_end(9, '0')

  claim has_only_digits(padded) and padded.size == 9
  claim value_of_digits(padded, 10) * Int(10).power(fraction.size)
    == value_of_digits(fraction, 10) * billion

  digits_are_chars(places)
  zeros_multiply(places, repeated_byte('0', 9 - places.size))
  zeros_multiply(places, fraction[places.size..])
  power_of_sum(10, places.size, fraction.size - places.size)
  power_of_sum(10, places.size, 9 - places.size)
}

proof fn scaling_keeps_worth(written: [u8], billionths: Int, factor: Int) {
  require is_worth(written, billion, billionths)
  claim every count: Int {
    is_worth(written, factor, count) == (count * billion == billionths * factor)
  }
}
