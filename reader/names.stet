// Finds the words that name an end, such as "LOAD PORT", or both, such as "LOAD/DISCH".

import ./phrases { Name, Phrase }
import ./terms { End }
import ./vocabulary { discharging_names, loading_names }

// Makes each name one phrase. It's a linking word to the rest of the reader, so it's never listed.
pub fn join_names(phrases: [Phrase]) -> List<Phrase> {
  var joined = List<Phrase>(), at = 0, false_breaks = 0
  while at < phrases.size {
    decreases phrases.size - at

    var phrase = phrases[at]
    phrase.clause -= false_breaks
    if name_at(phrases[at..]) is some((name, size)) {
      last = phrases[at + size - 1]

      // The slash of "LOAD / DISCH" is only part of the name.
      false_breaks += last.clause - phrases[at].clause
      phrase = Phrase { ..phrase, role: :filler, name, end: last.end }
      at += size - 1
    }

    joined.push(phrase)
    at += 1
  }

  joined
}

// Returns the name that these phrases start with, and how many of them it takes.
fn name_at(phrases: [Phrase]) -> (Name, Int)? {
  if phrases[0].spelling == "L/D" { return (:both(:loading), size_with_port(phrases)) }

  end = try end_named(phrases[0])
  size = size_with_port(phrases)
  if phrases[size..] is [link, other, ..]
      and link.spelling is "/" | "AND" | "&"
      and end_named(other) == end.other()
      and not (link.starts_clause or other.starts_clause) {
    return (:both(end), size + 1 + size_with_port(phrases[size + 1..]))
  }

  (:one(end), size)
}

fn end_named(phrase: Phrase) -> End? {
  if loading_names.has(phrase.spelling) { return :loading }
  if discharging_names.has(phrase.spelling) { :discharging } else { none }
}

fn size_with_port(phrases: [Phrase]) -> Int {
  has_port = phrases.get(1) is some(next) and next.spelling == "PORT" and not next.starts_clause
  if has_port { 2 } else { 1 }
}
