// Groups a recap's tokens into the longest phrases that the vocabulary has.

import ./day_lengths { DayLength, Sieve, fractions_make_no_length, has_no_length }
import ./denials { role_in_negation }
import ./fractions { set_fractions_aside }
import ./numbering { Numbering }
import ./phrases { Phrase, are_in_order, are_up_to, have_no_end }
import ./tokens { Token, tokenize }
import ./vocabulary { Meaning, full_headings, joinable, meanings, sentence_endings, usual_spelling }

// Returns a recap's phrases as they'd be if no day's length had been written, and the lengths.
pub fn phrases_and_lengths(recap: Str) -> (List<Phrase>, List<DayLength>) {
  claim are_in_order(result.0)
  claim has_no_length(result.0)
  claim have_no_end(result.0)

  var tokens = tokenize(recap), at = 0, sieve = Sieve(recap), numbering = Numbering()

  // The last clause to have a word that a heading may be about.
  var subject_clause: Int? = none
  while at < tokens.size {
    decreases tokens.size - at
    invariant sieve.is_valid() and have_no_end(sieve.phrases) and are_in_order(sieve.phrases)
    invariant every later, token in tokens {
      every before in 0..later { tokens[before].finish <= token.start }
    }

    invariant if at < tokens.size { are_up_to(sieve.phrases, tokens[at].start) }

    // This comes first, since a figure without its sign may start a phrase, as in "1/2 DESP".
    if sieve.follows_dot() { tokens[at].drop_sign() }

    clause = numbering.renumber(tokens[at].breaks)
    (phrase, size) = phrase_at(tokens, at, clause, has_subject: subject_clause == clause)
    if phrase.role is :unknown(_) and split_joined(tokens[at], clause) is some(pieces) {
      spec split = pieces
      for index, piece in take pieces {
        invariant are_up_to(
          sieve.phrases,
          if index < split.size { split[index].start } else { tokens[at].finish },
        )

        sieve.add(piece)
      }
    } else {
      if phrase.role is :unknown(_) | :currency(_) | :other_unit { subject_clause = clause }
      if phrase.is_about(:day_counting) { numbering.join(phrase, phrase) }
      sieve.add(phrase)
    }

    at += size
  }

  var (phrases, lengths) = sieve.into_lists()
  spec sifted = phrases
  set_fractions_aside(edit phrases)
  proof fractions_make_no_length(sifted, phrases)
  (phrases, lengths)
}

pub fn phrases_of(recap: Str) -> List<Phrase> { phrases_and_lengths(recap).0 }

// Returns the phrase that starts at this position, and how many tokens it takes.
fn phrase_at(tokens: [Token], at: Int, clause: Int, has_subject: Bool) -> (Phrase, Int) {
  claim 1 <= result.1 <= tokens.size - at
  claim result.0.start == tokens[at].start and result.0.has_no_end()
  claim any last in at..tokens.size { result.0.finish == tokens[last].finish }

  first = tokens[at]

  // The link of "FD & D" is passed over, even if it's a plus, and so is the slash of "P/HR".
  if is_defence_cover(tokens[at..]) {
    return (phrase_from(first, Meaning { role: :defence_cover }, first.finish, clause), 2)
  }

  if is_short_per(tokens[at..]) {
    return (phrase_from(first, Meaning { role: :per }, first.finish, clause), 2)
  }

  (meaning, size) = if role_in_negation(tokens, at) is some(role) {
    (Meaning { role }, 1)
  } else if is_turn_time(tokens, at) {
    (Meaning { role: :unknown(:word) }, 1)
  } else if has_subject and is_closing_heading(tokens[at..]) {
    longest_phrase(tokens[at..at + 1])
  } else {
    longest_phrase(tokens[at..])
  }

  last = tokens[at + size - 1]
  var phrase = phrase_from(first, meaning, last.finish, clause)
  phrase.inner_breaks = last.breaks - first.breaks
  phrase.brackets = last.brackets
  (phrase, size)
}

fn phrase_from(first: Token, meaning: Meaning, finish: Int, clause: Int) -> Phrase {
  Phrase {
    role: meaning.role,
    flags: meaning.flags,
    spelling: first.spelling,
    start: first.start,
    finish,
    line: first.line,
    starts_line: first.starts_line,
    starts_clause: first.starts_clause,
    follows_full_stop: first.follows_full_stop,
    follows_colon: first.follows_colon,
    is_under_colon: first.is_under_colon,
    clause,
    brackets: first.brackets,
  }
}

// Returns the meaning of the phrase that these tokens start with, and how many of them it takes.
// A phrase stays on one line and in one sentence, or "GEARED: NO" before "DESPATCH USD 500" would
// be free despatch.
pub fn longest_phrase(tokens: [Token]) -> (Meaning, Int) {
  claim 1 <= result.1 <= tokens.size

  if tokens[0].kind is :clause_number { return (Meaning { role: :clause_number }, 1) }

  var longest =
    (Meaning { role: if tokens[0].kind is :figure { :figure } else { :unknown(:word) } }, 1)
  var words = usual_spelling(tokens[0].spelling)
  first = meanings.get(words) else return longest
  if first.role is not :unknown(_) { longest = (first, 1) }

  for at in 1..tokens.size {
    token = tokens[at]
    if token.line != tokens[0].line { break }
    if token.follows_full_stop and sentence_endings.has(tokens[at - 1].spelling) { break }

    word = usual_spelling(token.spelling)
    longer = "{words} {word}"
    if meanings.get(longer) is some(meaning) {
      if meaning.role is not :unknown(_) { longest = (meaning, at + 1) }
      words = longer
    } else if is_filler(words) or not is_filler(word) {
      break
    }
  }

  longest
}

fn is_filler(words: Str) -> Bool {
  meanings.get(words) is some(meaning) and meaning.role is :filler
}

// Whether the token at this position is the TIME of "TURN TIME", which starts no "TIME ALLOWED".
fn is_turn_time(tokens: [Token], at: Int) -> Bool {
  tokens[at].spelling == "TIME"
    and not tokens[at].starts_clause
    and tokens.get(at - 1)?.spelling == "TURN"
}

// Whether these tokens start with a heading that ends its sentence. If that's about something else,
// or about its own amount, the heading starts no longer phrase. So there's no DHD in "ALWAYS ON
// DEMURRAGE. HALF DESPATCH USD 250".
fn is_closing_heading(tokens: [Token]) -> Bool {
  [heading, next, ..] = tokens else return false

  // A row of dots leads to a value, as in "DESPATCH....FREE".
  is_row = next.kind is not :symbol and next.breaks > heading.breaks + 1
  next.follows_full_stop and not is_row and full_headings.has(heading.spelling)
}

// Whether these tokens start with "FD&D" written in three, as in "FD & D".
fn is_defence_cover(tokens: [Token]) -> Bool {
  [first, link, last, ..] = tokens else return false

  // The next cover in a list may be joined to the D, as in "FD & D/P&I". But "D/A" is no cover.
  first.spelling == "FD"
    and link.spelling is "&" | "+" | "AND"
    and (last.spelling == "D" or (last.spelling.starts_with("D/") and last.spelling.has('&')))
    and last.line == first.line
}

// Whether these tokens start with "P/" and a unit, as in "P/HR".
fn is_short_per(tokens: [Token]) -> Bool {
  [first, slash, _, ..] = tokens else return false
  first.spelling == "P"
    and slash.spelling == "/"
    and slash.line == first.line
    and longest_phrase(tokens[2..]).0.role is :time(_) | :other_unit
}

// Splits a word such as "DHDWTSBE" into its abbreviations, if it has nothing else in it.
fn split_joined(word: Token, clause: Int) -> List<Phrase>? {
  claim if result is some(split) {
    are_in_order(split) and every piece in split { word.start <= piece.start <= word.finish }
  }

  claim if result is some(split) { have_no_end(split) }

  // Pieces are placed by counting letters, which would go wrong in a word with dots.
  if word.spelling.size != word.finish - word.start { return none }

  var pieces = List<Phrase>(), at = 0
  while at < word.spelling.size {
    decreases word.spelling.size - at

    rest = word.spelling[at..]
    is_last_be = at > 0 and rest == "BE"
    piece = if is_last_be {
      rest
    } else {
      try joinable.first_where(known => rest.starts_with(known))
    }

    meaning = try meanings.get(if is_last_be { "BENDS" } else { piece })
    first = Token {
      ..word,
      spelling: piece,
      start: word.start + at,
      starts_line: word.starts_line and at == 0,
      starts_clause: word.starts_clause and at == 0,
      follows_full_stop: word.follows_full_stop and at == 0,
      follows_colon: word.follows_colon and at == 0,
      is_under_colon: word.is_under_colon and at == 0,
    }

    pieces.push(phrase_from(first, meaning, first.start + piece.size, clause))
    at += piece.size
  }

  pieces
}
