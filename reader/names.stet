// Finds the words that name an end, such as "LOAD PORT", or both, such as "LOAD/DISCH".

import ./fractions { mixed_size }
import ./marks { Name }
import ./numbering { Numbering }
import ./pairs { pair_at }
import ./phrases { Phrase, are_in_order }
import ./terms { End }
import ./vocabulary { discharging_names, loading_names }

// Makes each name one phrase. It's a linking word to the rest of the reader, so it's never listed.
// Each pair of figures after a name for both ends becomes one phrase too, but a time such as
// "2 1/2 DAYS" there is only listed.
pub fn join_names(phrases: [Phrase]) -> List<Phrase> {
  claim if are_in_order(phrases) { are_in_order(result) }

  var joined = List<Phrase>(), at = 0, numbering = Numbering()
  var last_name: Name? = none, is_after_name = false
  while at < phrases.size {
    decreases phrases.size - at
    invariant if are_in_order(phrases) {
      are_in_order(joined)
        and (at >= phrases.size or every done in joined { done.start <= phrases[at].start })
    }

    var phrase = phrases[at], size = 1
    phrase.clause = numbering.renumber(phrase.clause)
    previous: read Phrase? = joined.last()
    if previous?.clause != phrase.clause { last_name = none }

    if name_at(phrases[at..]) is some((name, name_size)) {
      phrase.role = :filler
      phrase.marks.name = name
      size = name_size
      last_name = name
    } else if last_name is some(:both(_)) and mixed_size(phrases, at) is not none {
      phrase = Phrase { ..phrase, role: :unknown(:mixed_number), flags: [] }
    } else if last_name is some(:both(first_end))
        and previous?.role is not some(:currency(_) | :demurrage | :despatch)
        and pair_at(phrases[at..], first_end, is_after_name) is some((pair, pair_size)) {
      phrase.spelling = pair.spelling()
      phrase.marks.pair = Box.of(pair)
      size = pair_size
    }

    last = phrases[at + size - 1]
    if size > 1 { numbering.join(phrases[at], last) }
    is_after_name = phrase.marks.name is not none or (is_after_name and phrase.role is :filler)
    joined.push(Phrase { ..phrase, finish: last.finish })
    at += size
  }

  joined
}

// Returns the name that these phrases start with, and how many of them it takes.
fn name_at(phrases: [Phrase]) -> (Name, Int)? {
  if phrases[0].spelling == "L/D" { return (:both(:loading), size_with_port(phrases)) }

  end = try end_named(phrases[0])
  size = size_with_port(phrases)
  if phrases[size..] is [link, other, ..]
      and link.spelling is "/" | "AND" | "&"
      and end_named(other) == end.other()
      and not (link.starts_clause or other.starts_clause) {
    return (:both(end), size + 1 + size_with_port(phrases[size + 1..]))
  }

  (:one(end), size)
}

fn end_named(phrase: Phrase) -> End? {
  if loading_names.has(phrase.spelling) { return :loading }
  if discharging_names.has(phrase.spelling) { :discharging } else { none }
}

fn size_with_port(phrases: [Phrase]) -> Int {
  has_port = phrases.get(1) is some(next) and next.spelling == "PORT" and not next.starts_clause
  if has_port { 2 } else { 1 }
}
