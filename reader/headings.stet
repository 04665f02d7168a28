// The headings that amounts go to, by themselves or in a pair such as "DEM/DESP".

import ./measures { is_percentage }
import ./phrases { Phrase, skip_fillers }
import ./terms { Term }
import ./vocabulary { full_headings }
import ./weights { is_tonnes_at }

pub data HeadingPair {
  first: Term,
  second: Term,
  // How many phrases it takes.
  size: Int,
  // Whether demurrage comes first, and despatch is straight after it on its line.
  is_usual: Bool,
}

// How firmly two headings in a row belong together. They may only happen to meet, as they do in
// "COMM ON DESP / DEM USD 500 / USD 250 DESP".
pub type Tie =
  // As in "DEM/DESP".
  | usual
  // As in "DEM./DESP.", whose first dot ends an end's clause, but hardly a sentence.
  | dotted
  // As in "DESP/DEM" and "DEM. DESP".
  | loose
  // As in "ALWAYS ON DEMURRAGE. DESPATCH".
  | broken

// These phrases start with the pair. Its dots count only if its first heading `may_end_sentence`.
pub fn HeadingPair.tie(self, phrases: [Phrase], may_end_sentence: Bool) -> Tie {
  has_dot = may_end_sentence and phrases[1..@size].any(phrase => phrase.follows_full_stop)
  if has_dot and not is_abbreviated(phrases[0]) { return :broken }
  if not @is_usual or (has_dot and @size == 2) { return :loose }
  if has_dot { :dotted } else { :usual }
}

pub fn heading_of(phrase: Phrase) -> Term? {
  match phrase.role {
    :laytime | :heading_name => :laytime
    :demurrage => :demurrage
    :despatch => :despatch
    else => none
  }
}

// Returns the headings of demurrage and despatch that these phrases start with, in either order.
pub fn heading_pair(phrases: [Phrase]) -> HeadingPair? {
  first = try phrases.first()
  if not first.is_rate_heading() { return none }

  link = skip_fillers(phrases, 1)
  has_slash = phrases.get(link)?.role is some(:slash)
  at = if has_slash { link + 1 } else { link }
  second = try phrases.get(at)
  if not second.is_rate_heading() or second.role == first.role { return none }

  is_usual = first.role is :demurrage and second.line == first.line and (link == 1 or not has_slash)
  is_linked = has_slash or phrases[..at].any(phrase => phrase.spelling is "AND" | "&")
  if not is_usual and not is_linked { return none }
  HeadingPair {
    first: try heading_of(first),
    second: try heading_of(second),
    size: at + 1,
    is_usual,
  }
}

// Whether this is a rate's heading in a short spelling, so that a dot after it may end no sentence.
pub fn is_abbreviated(heading: Phrase) -> Bool {
  heading.is_rate_heading() and not full_headings.has(heading.spelling)
}

// Whether these phrases start with a percentage that's a commission, given the headings after it,
// as in "1.25% ON DEMURRAGE".
pub fn is_commission(phrases: [Phrase], headings: [Phrase]) -> Bool {
  is_percentage(phrases) and (headings[0].role is :demurrage or heading_pair(headings) is not none)
}

// Whether this DISP is the ship's displacement, since the amount beside it is in tonnes.
pub fn is_displacement(heading: Phrase, amount: [Phrase]) -> Bool {
  heading.spelling == "DISP" and is_tonnes_at(amount, 0, may_lack_unit: false)
}
