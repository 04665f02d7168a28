// Finds what a recap states, and what in it isn't recognised.

import ./amounts { Amount, is_unknown_at, time_amount }
import ./phrases { Phrase, phrases_of, skip_fillers }
import ./terms { Quote, Statement, Term }

// Both lists are in the recap's order.
pub data Scan { statements: List<Statement>, unrecognised: List<Quote> }

type Scanner {
  recap: Str,
  statements: List<Statement> = [],
  unrecognised: List<Span> = [],
  // An unrecognised word may be the subject of what follows it in its clause, as in "TT 12 HRS".
  follows_unknown: Bool = false,
}

type Span { start: Int, end: Int, line: Int }

pub fn scan(recap: Str) -> Scan {
  phrases = phrases_of(recap)
  var scanner = Scanner { recap }, at = 0
  while at < phrases.size { at += scanner.read_next(phrases[at..]) }

  Scan {
    statements: scanner.statements,
    unrecognised: scanner.unrecognised.map(span => scanner.quote(span)),
  }
}

// Reads whatever these phrases start with, and returns how many of them that took.
fn Scanner.read_next(edit self, phrases: [Phrase]) -> Int {
  first = phrases[0]
  if first.starts_clause or first.is_separator() { @follows_unknown = false }
  if first.is_separator() or first.role is :filler { return 1 }

  if (@read_headed(phrases) else @read_unheaded(phrases) else @read_flags(phrases)) is some(size) {
    @follows_unknown = false
    return size
  }

  size = unrecognised_size(phrases)
  @report(span_of(phrases[..size]))
  @follows_unknown = true
  size
}

// Reads a heading and its amount, as in "LAYTIME 72 HRS".
fn Scanner.read_headed(edit self, phrases: [Phrase]) -> Int? {
  heading = phrases[0]
  if heading.role is not :laytime { return none }

  at = skip_fillers(phrases, 1)
  amount = time_amount(phrases[at..]) else {
    // A heading may just introduce flags, as in "LAYTIME REVERSIBLE".
    return if phrases.get(at)?.role is some(:flags_only) { 1 } else { none }
  }

  // A number alone on a later line is more likely to be a clause's.
  if amount.is_bare and phrases[at].line != heading.line { return none }
  @state(:laytime, amount, phrases[..at + amount.size])
}

// Reads a length of time that only what comes after it shows to be laytime, as in "72 HRS SHINC".
fn Scanner.read_unheaded(edit self, phrases: [Phrase]) -> Int? {
  if @follows_unknown or phrases.get(1)?.role is not some(:time(_)) { return none }

  amount = try time_amount(phrases)
  at = skip_fillers(phrases, amount.size)
  if phrases.get(at) is some(next) and not next.starts_clause {
    if next.role is :laytime {
      // With an amount on each side of the heading, both are stated, and so are a conflict.
      is_shared =
        time_amount(phrases[skip_fillers(phrases, at + 1)..]) is some(other) and not other.is_bare
      return @state(:laytime, amount, phrases[..if is_shared { amount.size } else { at + 1 }])
    }

    if next.flags.any(flag => flag.term is :day_counting | :kind_of_day | :reversibility) {
      return @state(:laytime, amount, phrases[..amount.size])
    }
  }

  // Only laytime is counted in these, unless the clause says otherwise, as in "24 RH NOTICE".
  has_laytime_unit = phrases[1].flags.any(flag => flag is :running_days | :weather_working_days)
  if not has_laytime_unit or is_unknown_at(phrases, at) { return none }
  @state(:laytime, amount, phrases[..amount.size])
}

// States an amount, and any flags in the phrases that gave it. Returns how many those are.
fn Scanner.state(edit self, term: Term, amount: Amount, phrases: [Phrase]) -> Int {
  @statements.push(Statement { term, value: amount.value, quote: @quote(span_of(phrases)) })

  // Only the first unit counts, since "WWD OF 24 RUNNING HOURS" are still weather working days.
  end = phrases.find_where(phrase => phrase.role is :time(_)) else phrases.size - 1
  @state_flags(phrases[..end + 1])
  phrases.size
}

fn Scanner.read_flags(edit self, phrases: [Phrase]) -> Int? {
  first = phrases[0]
  stands_alone = match first.flags.first() {
    // These say nothing of laytime in "PAYABLE IN 3 WORKING DAYS".
    none | some(:running_days) | some(:working_days) => false
    // Freight and hire are pro rata too, and berths are at both ends.
    some(:pro_rata) | some(:both_ends) => not @follows_unknown
    some(_) => true
  }

  if not stands_alone { return none }
  @state_flags(phrases[..1])
  1
}

fn Scanner.state_flags(edit self, phrases: [Phrase]) {
  for at, phrase in phrases {
    for flag in phrase.flags {
      quote = @quote(span_of(phrases[at..at + 1]))
      @statements.push(Statement { term: flag.term, value: :flag(flag), quote })
    }
  }
}

// A negation takes what follows with it, so that "NOT SHINC" is reported and never read as SHINC.
// But "NO" at the end of a line is an answer, as in "GEARED: NO".
fn unrecognised_size(phrases: [Phrase]) -> Int {
  first = phrases[0]
  if first.role is not :negation { return 1 }

  at = skip_fillers(phrases, 1)
  next = phrases.get(at) else return 1
  is_answer = first.spelling == "NO" and next.line != first.line
  if is_answer or next.is_separator() { 1 } else { at + 1 }
}

// Pieces that touch are reported as one, as in "GENCON94".
fn Scanner.report(edit self, span: Span) {
  if edit @unrecognised.last() is some(last) and last.end == span.start {
    last.end = span.end
  } else {
    @unrecognised.push(span)
  }
}

fn Scanner.quote(self, span: Span) -> Quote {
  Quote { text: @recap[span.start..span.end], line: span.line }
}

fn span_of(phrases: [Phrase]) -> Span {
  Span { start: phrases[0].start, end: phrases[phrases.size - 1].end, line: phrases[0].line }
}
