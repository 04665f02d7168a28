// Finds the cargo, as in "QTY 50,000 MT".

import ./clauses { Clause, reach_of }
import ./phrases { Phrase }
import ./rates { is_percentage }
import ./vocabulary { cargo_words, tolerance_words }
import ./weights { Weight, after_tonnes, is_broken, weight_at }
import ./arithmetic { Count, Fault }

pub type Kilograms = exactly(Count) | faulty(Fault, Text)

// What some tonnes state, and the positions of the phrases that say it.
pub data Tonnage { start: Int, end: Int, kilograms: Kilograms }

// Gives the words of each tonnage a role of their own, so that no other amount can take them.
// Returns each by where it starts in the recap.
pub fn take_tonnages(edit phrases: List<Phrase>, clauses: [Clause]) -> Map<Int, Tonnage> {
  var tonnages = Map<Int, Tonnage>()
  for index, clause in clauses {
    reach = reach_of(phrases, clauses, index)
    for at in clause.start..clause.end {
      tonnage = cargo_at(phrases[..reach], at) else continue
      for taken in tonnage.start..tonnage.end { phrases[taken].role = :tonnage }
      tonnages[phrases[tonnage.start].start] = tonnage
    }
  }

  tonnages
}

fn cargo_at(phrases: [Phrase], at: Int) -> Tonnage? {
  (weight, unit_at) = try weight_at(phrases, at)
  end = try after_tonnes(phrases, unit_at)
  kilograms = kilograms_in(weight, is_broken(phrases, at))
  if cargo_word_before(phrases, at) is some(start) { return Tonnage { start, end, kilograms } }
  if is_tolerance_at(phrases, end) { Tonnage { start: at, end, kilograms } } else { none }
}

fn kilograms_in(weight: Weight, is_broken_figure: Bool) -> Kilograms {
  if is_broken_figure { return :faulty(:unreadable, weight.words()) }
  :exactly(weight.kilograms(1) catch fault { return :faulty(fault, weight.words()) })
}

// Returns where "CARGO" or "CARGO QUANTITY" starts, if it's straight before this position.
fn cargo_word_before(phrases: [Phrase], at: Int) -> Int? {
  word_at = try word_before(phrases, at)
  if not cargo_words.has(phrases[word_at].spelling) { return none }
  is_second = phrases.get(word_at - 1) is some(first)
    and first.role is :unknown
    and cargo_words.has(first.spelling)
    and not phrases[word_at].starts_clause
  if is_second { word_at - 1 } else { word_at }
}

// Returns the position of the last phrase before this one that's no linking word, unless a barrier
// comes between them.
fn word_before(phrases: [Phrase], at: Int) -> Int? {
  found = try phrases[..at].find_last_where(
    phrase => phrase.role is not :filler or phrase.name is not none
  )
  if phrases[found + 1..at + 1].any(phrase => phrase.is_barrier) { none } else { found }
}

// Whether "10 PCT MOLOO" starts at this position.
fn is_tolerance_at(phrases: [Phrase], at: Int) -> Bool {
  phrases[at..] is [figure, _, word, ..]
    and figure.role is :figure
    and is_percentage(phrases[at..])
    and tolerance_words.has(word.spelling)
}
