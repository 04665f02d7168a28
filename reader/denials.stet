// Decides what each NO, NON and NOT means. It's either an answer to the words before it, as in
// "SHINC: NO" and "SHINC NOT ALLOWED", or a negation of the words after it, as in "NOT SHINC". The
// few that make a term, such as "NO DESPATCH", are phrases in the vocabulary.
//
// The reader asks four things of this module, in this order:
// 1. `role_in_negation`, as words are grouped, so that a NOT that ends a sentence joins no phrase.
// 2. `apply_answers`, before terms are read, so that an answered term is never read.
// 3. `size_with_negated`, as terms are read, so that a negated term is listed with its NOT.
// 4. `denials_in`, afterwards, for the flags that are kept from their defaults.

import ./grouping { longest_phrase }
import ./headings { is_abbreviated }
import ./listing { Span }
import ./phrases { Phrase, are_in_order, have_no_end }
import ./scanner { Findings }
import ./terms { Denial, Subject }
import ./tokens { Token }
import ./vocabulary { Role }

// Returns the role of the token at this position, if it's a NOT or a BE that the words around it
// keep from its usual meaning.
pub fn role_in_negation(tokens: [Token], at: Int) -> Role? {
  if is_closing_or_not(tokens, at) { return :unknown(:word) }
  if is_negated_be(tokens, at) { return :filler }
  if is_closing_not_allowed(tokens[at..]) { :negation(:closed) } else { none }
}

// Whether the token at this position is the NOT of an "OR NOT" that ends its line or sentence. It
// negates nothing, and starts no "NOT REVERSIBLE".
fn is_closing_or_not(tokens: [Token], at: Int) -> Bool {
  tokens[at].spelling == "NOT"
    and not tokens[at].follows_full_stop
    and tokens.get(at - 1)?.spelling == "OR"
    and tokens.get(at + 1) is some(next)
    and next.starts_clause
}

// Whether the token at this position is the BE of "NOT BE", which is a linking word as TO BE is.
fn is_negated_be(tokens: [Token], at: Int) -> Bool {
  tokens[at].spelling == "BE"
    and not tokens[at].follows_full_stop
    and tokens.get(at - 1)?.spelling == "NOT"
    and not is_closing_or_not(tokens, at - 1)
}

// Whether these tokens start with a NOT ALLOWED that has only linking words between it and a line
// break, a full stop or a dash. It starts no "NOT REVERSIBLE".
fn is_closing_not_allowed(tokens: [Token]) -> Bool {
  if tokens[0].spelling != "NOT" { return false }

  var at = 1, has_allowed = false
  while at < tokens.size {
    decreases tokens.size - at

    if has_allowed and (tokens[at].starts_clause or tokens[at].follows_dash) { return true }
    (meaning, size) = longest_phrase(tokens[at..])
    if meaning.role is not :filler | :clause_number and not is_negated_be(tokens, at) {
      return false
    }

    if tokens[at].spelling == "ALLOWED" { has_allowed = true }
    at += size
  }

  false
}

// Gives each answered term the meaning that it has after NOT, and makes an answered despatch
// heading NO DESPATCH. Returns the position in the recap just after each other word that's
// answered, since it may be one of the caller's own.
pub fn apply_answers(edit phrases: List<Phrase>) -> Set<Int> {
  claim if are_in_order(old phrases) { are_in_order(phrases) }
  claim if have_no_end(old phrases) { have_no_end(phrases) }
  claim are_same_or_denied(old phrases, phrases)
  claim have_lost_flags(old phrases, phrases, phrases.size)

  var answered = Set<Int>()
  for at in 1..phrases.size {
    invariant are_same_or_denied(old phrases, phrases) and have_lost_flags(old phrases, phrases, at)
    invariant if are_in_order(old phrases) { are_in_order(phrases) }
    invariant if have_no_end(old phrases) { have_no_end(phrases) }
    invariant every later in at..phrases.size { phrases[later] == (old phrases)[later] }

    finish = answer_finish(phrases, at) else continue
    last = answered_at(phrases[..at]) else continue
    is_despatch = phrases[last].role is :despatch and phrases[last].flags.is_empty()
    if phrases[at].spelling == "NONE" and not is_despatch { continue }
    if phrases[last].flags.is_empty() and not is_despatch {
      answered.add(phrases[last].finish)
      continue
    }

    // The answer is quoted with its term, and is left only to end the clause.
    phrases[last].finish = finish
    phrases[at] = Phrase { ..phrases[at], role: :stop, flags: [] }
    if is_despatch {
      phrases[last] = Phrase { ..phrases[last], role: :flags_only, flags: [:free_despatch] }
      continue
    }

    deny(edit phrases[last])

    // Abbreviations that are run together, as in "SHEXUU", are answered together.
    for piece in reverse 0..last {
      invariant are_same_or_denied(old phrases, phrases)
        and have_lost_flags(old phrases, phrases, at + 1)
      invariant if are_in_order(old phrases) { are_in_order(phrases) }
      invariant if have_no_end(old phrases) { have_no_end(phrases) }

      if phrases[piece].finish != phrases[piece + 1].start or phrases[piece].flags.is_empty() {
        break
      }

      deny(edit phrases[piece])
    }
  }

  answered
}

// Whether each phrase means what it did, or nothing, or is REVERSIBLE turned round, or is a
// despatch heading that now gives free despatch.
pub spec fn are_same_or_denied(before: [Phrase], after: [Phrase]) -> Bool {
  before.size == after.size and every at, was in before {
    now = after[at]
    is_turned = was.flags == [:reversible] and now.flags == [:non_reversible]
    is_freed = was.role is :despatch
      and was.flags.is_empty()
      and now.role is :flags_only
      and now.flags == [:free_despatch]
    now.spelling == was.spelling
      and ((now.role == was.role and (now.flags == was.flags or is_turned))
        or is_freed
        or (now.role is :denied(_) | :stop and now.flags.is_empty()))
  }
}

// Whether each answer that starts among the first `size` phrases has taken all the flags from a
// term straight before it.
spec fn have_lost_flags(before: [Phrase], after: [Phrase], size: Int) -> Bool {
  every at in 1..min(size, min(before.size, after.size)) {
    if (is_colons_no(before, at) or is_not_allowed(before, at))
        and before[at - 1].role is not :filler {
      every flag in before[at - 1].flags { not after[at - 1].flags.has(flag) }
    }
  }
}

spec fn is_colons_no(phrases: [Phrase], at: Int) -> Bool {
  phrases.get(at) is some(word)
    and word.role is :negation(_)
    and word.spelling == "NO"
    and word.follows_colon
    and ends_clause(phrases, at)
}

spec fn is_not_allowed(phrases: [Phrase], at: Int) -> Bool {
  phrases.get(at) is some(word)
    and word.role is :negation(_)
    and word.spelling == "NOT"
    and not word.starts_line
    and phrases.get(at + 1) is some(next)
    and next.spelling == "ALLOWED"
    and not next.starts_clause
    and ends_clause(phrases, at + 1)
}

spec fn ends_clause(phrases: [Phrase], at: Int) -> Bool {
  next = phrases.get(at + 1) else return true
  next.starts_clause or next.role is :stop | :slash
}

// If an answer starts at this position and ends its clause, returns where it ends in the recap.
// It's a colon's NO or NONE, or a NOT ALLOWED on the line of the words before it.
fn answer_finish(phrases: [Phrase], at: Int) -> Int? {
  word = phrases[at]
  last = if word.role is :negation(_) and word.spelling == "NOT" {
    allowed = try phrases.get(at + 1)
    if word.starts_line or allowed.spelling != "ALLOWED" or allowed.starts_clause { return none }
    at + 1
  } else {
    is_no = (word.role is :negation(_) and word.spelling == "NO") or word.spelling == "NONE"
    if not is_no or not word.follows_colon { return none }
    at
  }

  goes_on =
    phrases.get(last + 1) is some(next) and not next.starts_clause and not next.is_separator()
  if goes_on { none } else { phrases[last].finish }
}

// Returns the position of the words that an answer after these phrases is for. Linking words are
// passed over as far as the start of the sentence, which the dot of "DESP. RATE: NO" isn't.
fn answered_at(phrases: [Phrase]) -> Int? {
  at = try phrases.find_last_where(phrase => phrase.role is not :filler or phrase.starts_clause)
  follows_heading = phrases[at].role is :filler
    and phrases.get(at - 1) is some(heading)
    and is_abbreviated(heading)
    and heading.line == phrases[at].line
  if follows_heading { at - 1 } else { at }
}

fn deny(edit phrase: Phrase) {
  if phrase.flags == [:reversible] {
    phrase.flags = [:non_reversible]
  } else {
    phrase = Phrase { ..phrase, role: :denied(phrase.flags[0]), flags: [] }
  }
}

// Returns how many of these phrases go with the first, which is just itself unless it's a negation.
// That takes what follows with it, so that "NOT SHINC" is listed and never read as SHINC. But "NO"
// at the end of a line or a sentence is an answer, as in "GEARED: NO". "NO. 5" is a number. A name
// is never listed, so a negation stops at one.
pub fn size_with_negated(phrases: [Phrase]) -> Int {
  first = phrases[0]
  if not first.negates_next() { return 1 }

  at = 1
    + (phrases[1..].find_where(next => {
      next.role is not :filler | :clause_number or next.marks.name is not none
    }) else return 1)

  next = phrases[at]
  ends_sentence = phrases[1].follows_full_stop and next.role is not :figure
  is_answer = first.spelling == "NO" and (next.line != first.line or ends_sentence)
  if is_answer or next.is_separator() or next.marks.name is not none { 1 } else { at + 1 }
}

// Returns all that a recap says no to. `answered` is from `apply_answers`. A no to another matter's
// term, as in "NOR NOT SHEX", says nothing of laytime, and is left out.
pub fn denials_in(
  recap: Str,
  phrases: [Phrase],
  answered: Set<Int>,
  findings: Findings,
) -> List<Denial> {
  var denials = List<Denial>()
  for phrase in phrases {
    if phrase.role is :denied(flag) and not findings.set_aside.has(phrase.start) {
      denials.push(Denial { subject: :flag(flag), owner: phrase.flags_owner() })
    }
  }

  for at, phrase in findings.negated {
    if not findings.set_aside.has(phrase.start)
        and subject_of(recap, findings.negated[at..], findings.unrecognised) is some(subject) {
      denials.push(Denial { subject, owner: phrase.flags_owner() })
    }
  }

  for span in findings.unrecognised {
    if not answered.has(span.finish) { continue }
    denials.push(Denial { subject: :words(recap[span.start..span.finish]), owner: span.owner })
  }

  denials
}

// Returns what's denied by negating the first of these phrases. Words go on as far as they're
// listed, as in "NOT GENCON94". Those that run into another negation are no abbreviation, and
// copying them for each would take quadratic memory.
fn subject_of(recap: Str, negated: [Phrase], listed: [Span]) -> Subject? {
  phrase = negated[0]
  if phrase.flags.first() is some(flag) { return :flag(flag) }

  span = listed[listed.partition_point(words => words.finish < phrase.finish)]
  if negated.get(1) is some(next) and next.start < span.finish { return none }
  :words(recap[phrase.start..span.finish])
}
