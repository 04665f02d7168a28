// Finds what a recap states, and what in it isn't recognised.

import ./phrases { Phrase, phrases_of, skip_fillers }
import ./terms { Quote, Statement }

// Both lists are in the recap's order.
pub data Scan { statements: List<Statement>, unrecognised: List<Quote> }

type Scanner {
  recap: Str,
  statements: List<Statement> = [],
  unrecognised: List<Span> = [],
  // An unrecognised word may be the subject of what follows it in its clause, as in "1SB BENDS".
  follows_unknown: Bool = false,
}

type Span { start: Int, end: Int, line: Int }

pub fn scan(recap: Str) -> Scan {
  phrases = phrases_of(recap)
  var scanner = Scanner { recap }, at = 0
  while at < phrases.size { at += scanner.read_next(phrases[at..]) }

  Scan {
    statements: scanner.statements,
    unrecognised: scanner.unrecognised.map(span => scanner.quote(span)),
  }
}

// Reads whatever these phrases start with, and returns how many of them that took.
fn Scanner.read_next(edit self, phrases: [Phrase]) -> Int {
  first = phrases[0]
  if first.starts_clause or first.is_separator() { @follows_unknown = false }
  if first.is_separator() or first.role is :filler { return 1 }

  if @read_flags(phrases) is some(size) {
    @follows_unknown = false
    return size
  }

  size = unrecognised_size(phrases)
  @report(span_of(phrases[..size]))
  @follows_unknown = true
  size
}

fn Scanner.read_flags(edit self, phrases: [Phrase]) -> Int? {
  first = phrases[0]
  stands_alone = match first.flags.first() {
    // These say nothing of laytime in "PAYABLE IN 3 WORKING DAYS".
    none | some(:running_days) | some(:working_days) => false
    // Freight and hire are pro rata too, and berths are at both ends.
    some(:pro_rata) | some(:both_ends) => not @follows_unknown
    some(_) => true
  }

  if not stands_alone { return none }
  @state_flags(phrases[..1])
  1
}

fn Scanner.state_flags(edit self, phrases: [Phrase]) {
  for at, phrase in phrases {
    for flag in phrase.flags {
      quote = @quote(span_of(phrases[at..at + 1]))
      @statements.push(Statement { term: flag.term, value: :flag(flag), quote })
    }
  }
}

// A negation takes what follows with it, so that "NOT SHINC" is reported and never read as SHINC.
// But "NO" at the end of a line is an answer, as in "GEARED: NO".
fn unrecognised_size(phrases: [Phrase]) -> Int {
  first = phrases[0]
  if first.role is not :negation { return 1 }

  at = skip_fillers(phrases, 1)
  next = phrases.get(at) else return 1
  is_answer = first.spelling == "NO" and next.line != first.line
  if is_answer or next.is_separator() { 1 } else { at + 1 }
}

// Pieces that touch are reported as one, as in "GENCON94".
fn Scanner.report(edit self, span: Span) {
  if edit @unrecognised.last() is some(last) and last.end == span.start {
    last.end = span.end
  } else {
    @unrecognised.push(span)
  }
}

fn Scanner.quote(self, span: Span) -> Quote {
  Quote { text: @recap[span.start..span.end], line: span.line }
}

fn span_of(phrases: [Phrase]) -> Span {
  Span { start: phrases[0].start, end: phrases[phrases.size - 1].end, line: phrases[0].line }
}
