// What each step of a scan keeps true.

part of scan

spec fn is_listed(spans: [Span], start: Int, end: Int) -> Bool {
  any span in spans { span.start <= start and end <= span.end }
}

spec fn lists_all_of(spans: [Span], earlier: [Span]) -> Bool {
  earlier.size <= spans.size
    and every at, span in earlier { spans[at].start == span.start and span.end <= spans[at].end }
}

// Whether the scanner only has more than it had before, and each new statement is from these
// phrases.
spec fn Scanner.has_added_to(self, before: Scanner, phrases: [Phrase]) -> Bool {
  lists_all_of(@unrecognised, before.unrecognised)
    and (every start in before.set_aside { @set_aside.has(start) })
    and every stated in @statements {
      before.statements.has(stated) or is_sound(stated, phrases, before.set_aside)
    }
}

// Whether it has also listed each of the first `size` phrases that's no term of this recap.
spec fn Scanner.has_read(self, before: Scanner, phrases: [Phrase], size: Int) -> Bool {
  @has_added_to(before, phrases) and every at, phrase in phrases {
    if at < size and is_left_out(phrase, before.set_aside) {
      is_listed(@unrecognised, phrase.start, phrase.end)
    }
  }
}

// A reader either takes some phrases, or changes nothing.
spec fn Scanner.has_tried(self, before: Scanner, phrases: [Phrase], taken: Int?) -> Bool {
  size = taken else return identical(self, before)
  1 <= size <= phrases.size and @has_read(before, phrases, size)
}

// Whether the scanner still has nothing for an end, if it had nothing for one to work from.
spec fn Scanner.adds_no_end(self, before: Scanner, phrases: [Phrase]) -> Bool {
  if have_no_end(phrases) and before.tonnages.is_empty() and are_for_no_end(before.statements) {
    are_for_no_end(@statements)
  } else {
    true
  }
}

spec fn is_quote_of(quote: Quote, span: Span, recap: [u8]) -> Bool {
  quote.text.size == span.end - span.start and appears_at(recap, quote.text, span.start)
}

proof fn listed_phrases_are_quoted(phrases: [Phrase], spans: [Span], quotes: [Quote], recap: [u8]) {
  require quotes.size == spans.size,
    every at, span in spans { is_quote_of(quotes[at], span, recap) }

  claim every phrase in phrases {
    if is_listed(spans, phrase.start, phrase.end) {
      any quote in quotes { is_quoted(phrase, quote, recap) }
    }
  }
}
