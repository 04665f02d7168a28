// Groups a recap's tokens into the longest phrases that the vocabulary has.

import ./denials { role_in_negation }
import ./fractions { set_fractions_aside }
import ./numbering { Numbering }
import ./phrases { Phrase, are_in_order, have_no_end }
import ./tokens { Token, tokenize }
import ./vocabulary { Meaning, full_headings, joinable, meanings, sentence_endings, usual_spelling }

pub fn phrases_of(recap: Str) -> List<Phrase> {
  claim are_in_order(result)
  claim have_no_end(result)

  tokens = tokenize(recap)
  var phrases = List<Phrase>(), at = 0, numbering = Numbering()
  while at < tokens.size {
    decreases tokens.size - at
    invariant if at < tokens.size {
      every phrase in phrases { phrase.start <= tokens[at].start }
    }

    first = tokens[at]
    clause = numbering.renumber(first.breaks)
    (meaning, size) = if role_in_negation(tokens, at) is some(role) {
      (Meaning { role }, 1)
    } else if is_turn_time(tokens, at) {
      (Meaning { role: :unknown(:word) }, 1)
    } else if is_closing_heading(tokens[at..], phrases, clause) {
      longest_phrase(tokens[at..at + 1])
    } else {
      longest_phrase(tokens[at..])
    }

    if is_defence_cover(tokens[at..]) {
      phrases.push(phrase_from(first, Meaning { role: :defence_cover }, first.end, clause))
      at += 1  // The link is passed over, even if it's a plus.
    } else if is_short_per(tokens[at..]) {
      phrases.push(phrase_from(first, Meaning { role: :per }, first.end, clause))
      at += 1  // The slash is passed over.
    } else if meaning.role is :unknown(_) and split_joined(first, clause) is some(pieces) {
      phrases.append(pieces)
    } else {
      last = tokens[at + size - 1]
      phrase = Phrase {
        ..phrase_from(first, meaning, last.end, clause),
        inner_breaks: last.breaks - first.breaks,
        brackets: last.brackets,
      }

      if phrase.is_about(:day_counting) { numbering.join(phrase, phrase) }
      phrases.push(phrase)
    }

    at += size
  }

  set_fractions_aside(edit phrases)
  phrases
}

fn phrase_from(first: Token, meaning: Meaning, end: Int, clause: Int) -> Phrase {
  Phrase {
    role: meaning.role,
    flags: meaning.flags,
    spelling: first.spelling,
    start: first.start,
    end,
    line: first.line,
    starts_line: first.starts_line,
    starts_clause: first.starts_clause,
    follows_full_stop: first.follows_full_stop,
    follows_colon: first.follows_colon,
    is_under_colon: first.is_under_colon,
    clause,
    brackets: first.brackets,
  }
}

// Returns the meaning of the phrase that these tokens start with, and how many of them it takes.
// A phrase stays on one line and in one sentence, or "GEARED: NO" before "DESPATCH USD 500" would
// be free despatch.
pub fn longest_phrase(tokens: [Token]) -> (Meaning, Int) {
  claim 1 <= result.1 <= tokens.size

  if tokens[0].kind is :clause_number { return (Meaning { role: :clause_number }, 1) }

  var longest =
    (Meaning { role: if tokens[0].kind is :figure { :figure } else { :unknown(:word) } }, 1)
  var words = ""
  for at, token in tokens {
    if token.line != tokens[0].line { break }
    if at > 0 and token.follows_full_stop and sentence_endings.has(tokens[at - 1].spelling) {
      break
    }

    word = usual_spelling(token.spelling)
    longer = if at == 0 { copy word } else { "{words} {word}" }
    if meanings.get(longer) is some(meaning) {
      if meaning.role is not :unknown(_) { longest = (meaning, at + 1) }
      words = longer
    } else if at == 0 or is_filler(words) or not is_filler(word) {
      break
    }
  }

  longest
}

fn is_filler(words: Str) -> Bool {
  meanings.get(words) is some(meaning) and meaning.role is :filler
}

// Whether the token at this position is the TIME of "TURN TIME", which starts no "TIME ALLOWED".
fn is_turn_time(tokens: [Token], at: Int) -> Bool {
  tokens[at].spelling == "TIME"
    and not tokens[at].starts_clause
    and tokens.get(at - 1)?.spelling == "TURN"
}

// Whether these tokens start with a heading that ends a sentence about something else, or about its
// own amount. The one in "ALWAYS ON DEMURRAGE. HALF DESPATCH USD 250" starts no DHD. `before` are
// the phrases so far.
fn is_closing_heading(tokens: [Token], before: [Phrase], clause: Int) -> Bool {
  [heading, next, ..] = tokens else return false

  // A row of dots leads to a value, as in "DESPATCH....FREE".
  is_row = next.kind is not :symbol and next.breaks > heading.breaks + 1
  if not next.follows_full_stop or is_row or not full_headings.has(heading.spelling) {
    return false
  }

  word = before.last_where(
    phrase => phrase.clause != clause or phrase.role is :unknown(_) | :currency(_) | :other_unit
  )
  word?.clause == clause
}

// Whether these tokens start with "FD&D" written in three, as in "FD & D".
fn is_defence_cover(tokens: [Token]) -> Bool {
  [first, link, last, ..] = tokens else return false

  // The next cover in a list may be joined to the D, as in "FD & D/P&I". But "D/A" is no cover.
  first.spelling == "FD"
    and link.spelling is "&" | "+" | "AND"
    and (last.spelling == "D" or (last.spelling.starts_with("D/") and last.spelling.has('&')))
    and last.line == first.line
}

// Whether these tokens start with "P/" and a unit, as in "P/HR".
fn is_short_per(tokens: [Token]) -> Bool {
  [first, slash, _, ..] = tokens else return false
  first.spelling == "P"
    and slash.spelling == "/"
    and slash.line == first.line
    and longest_phrase(tokens[2..]).0.role is :time(_) | :other_unit
}

// Splits a word such as "DHDWTSBE" into its abbreviations, if it has nothing else in it.
fn split_joined(word: Token, clause: Int) -> List<Phrase>? {
  claim if result is some(split) {
    are_in_order(split) and every piece in split { word.start <= piece.start <= word.end }
  }

  claim if result is some(split) { have_no_end(split) }

  // Pieces are placed by counting letters, which would go wrong in a word with dots.
  if word.spelling.size != word.end - word.start { return none }

  var pieces = List<Phrase>(), at = 0
  while at < word.spelling.size {
    decreases word.spelling.size - at

    rest = word.spelling[at..]
    is_last_be = at > 0 and rest == "BE"
    piece = if is_last_be {
      rest
    } else {
      try joinable.first_where(known => rest.starts_with(known))
    }

    meaning = try meanings.get(if is_last_be { "BENDS" } else { piece })
    first = Token {
      ..word,
      spelling: piece,
      start: word.start + at,
      starts_line: word.starts_line and at == 0,
      starts_clause: word.starts_clause and at == 0,
      follows_full_stop: word.follows_full_stop and at == 0,
      follows_colon: word.follows_colon and at == 0,
      is_under_colon: word.is_under_colon and at == 0,
    }

    pieces.push(phrase_from(first, meaning, first.start + piece.size, clause))
    at += piece.size
  }

  pieces
}
