// Keeps the list of the words that aren't recognised, as places in the recap.

import ./day_lengths { DayLength }
import ./phrases { Phrase }
import ./terms { End, Quote }

// A piece of the recap, and the end whose clause it starts in, unless that's both.
pub data Span { start: Int, finish: Int, line: Int, owner: End? } where start <= finish

pub fn span_of(first: Phrase, last: Phrase) -> Span {
  Span { start: first.start, finish: last.finish, line: first.line, owner: first.flags_owner() }
}

pub fn quote_of(recap: Str, span: Span) -> Quote {
  claim is_quote_of(result, span, recap)

  Quote { text: recap[span.start..span.finish], line: span.line }
}

// Pieces that touch are listed as one, as in "GENCON94".
pub fn add_to_list(edit listed: List<Span>, span: Span) {
  claim is_listed(listed, span.start, span.finish) and lists_all_of(listed, old listed)

  if edit listed.last() is some(last) and last.finish == span.start {
    last.finish = span.finish
  } else {
    listed.push(span)
  }
}

// Lists the lengths of all days but the laytime's, each in its place among the other words.
// `laytime_lengths` has where the laytime's start.
pub fn list_day_lengths(edit listed: List<Span>, lengths: [DayLength], laytime_lengths: Set<Int>) {
  claim every span in old listed { is_listed(listed, span.start, span.finish) }

  if laytime_lengths.size == lengths.size { return }

  var spans = replace(edit listed, [])
  for length in lengths {
    if laytime_lengths.has(length.start()) { continue }
    for phrase in length.phrases {
      if phrase.role is not :filler { spans.push(span_of(phrase, phrase)) }
    }
  }

  spans.sort_by_int(span => span.start)
  for at, span in spans {
    invariant every done in spans[..at] { is_listed(listed, done.start, done.finish) }

    add_to_list(edit listed, span)
  }
}

pub spec fn is_listed(spans: [Span], start: Int, finish: Int) -> Bool {
  any span in spans { span.start <= start and finish <= span.finish }
}

pub spec fn lists_all_of(spans: [Span], earlier: [Span]) -> Bool {
  earlier.size <= spans.size and every at, span in earlier {
    spans[at].start == span.start and span.finish <= spans[at].finish
  }
}

// Whether a quote is a piece of the recap that has all of this phrase in it.
pub spec fn is_quoted(phrase: Phrase, quote: Quote, recap: [u8]) -> Bool {
  any from in 0..=phrase.start {
    phrase.finish <= from + quote.text.size and appears_at(recap, quote.text, from)
  }
}

pub spec fn is_quote_of(quote: Quote, span: Span, recap: [u8]) -> Bool {
  quote.text.size == span.finish - span.start and appears_at(recap, quote.text, span.start)
}

pub proof fn listed_phrases_are_quoted(
  phrases: [Phrase],
  spans: [Span],
  quotes: [Quote],
  recap: [u8],
) {
  require quotes.size == spans.size,
    every at, span in spans { is_quote_of(quotes[at], span, recap) }

  claim every phrase in phrases {
    if is_listed(spans, phrase.start, phrase.finish) {
      any quote in quotes { is_quoted(phrase, quote, recap) }
    }
  }
}
