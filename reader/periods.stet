// Finds a kind of day that's the period of a rate, as in "DEM USD 500 PDPR PWWD".

import ./day_lengths { period_length_size }
import ./phrases { Phrase }

// Whether this is the heading of demurrage or despatch, or gives despatch by itself, as "FD" does.
// A sum that has the other end's heading counts too.
pub fn names_rate(phrase: Phrase) -> Bool {
  phrase.role is :demurrage | :despatch | :denied(:half_despatch | :free_despatch)
    or phrase.is_about(:despatch)
    or phrase.marks.heading is some(:demurrage | :despatch)
}

// The first `size` phrases are a rate or its heading. If its period names a kind of day, returns
// where each phrase starts that could be taken for laytime's: the kinds of day, and the figure in
// "PER 24 RUNNING HOURS" or "OF 24 WORKING HOURS".
pub fn period_words(phrases: [Phrase], size: Int) -> List<Int> {
  var finish = size
  while continuation_size(phrases, finish) is some(more) {
    decreases phrases.size - finish

    finish += more
  }

  kinds = phrases[..finish].filter(phrase => phrase.is_about(:kind_of_day))
  if kinds.is_empty() { return [] }
  (kinds + phrases[size..finish].filter(phrase => phrase.role is :figure)).map(
    phrase => phrase.start
  )
}

// Returns how many phrases from this position on go on with the rate before them, if any do.
fn continuation_size(phrases: [Phrase], at: Int) -> Int? {
  previous = phrases[at - 1]
  next = try phrases.get(at)

  // "8,000 MT PWWD" is a loading rate, even under the heading "LAYTIME AND DEMURRAGE".
  if previous.role is :other_unit and phrases.get(at - 2)?.role is some(:figure) { return none }

  // None of these can start a clause, so they may be on a later line.
  if previous.role is :per and next.role is :time(_) { return 1 }
  if previous.role is :figure | :thousand | :currency(_) and next.is_pwwd() { return 1 }
  if period_length_size(phrases, at) is some(size) { return size }

  is_in_clause = next.clause == previous.clause or not (next.starts_clause or next.is_separator())
  is_about_rate = next.role is :filler | :slash | :per | :per_day | :per_hour
    or next.is_pwwd()
    or next.flags.any(flag => flag.term is :pro_rata | :despatch_basis | :both_ends)
  if is_in_clause and is_about_rate { 1 } else { none }
}
