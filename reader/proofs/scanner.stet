// What each step of a scan keeps true.

part of scanner

// Whether the scanner only has more than it had before, and each new statement is from these
// phrases.
spec fn Scanner.has_added_to(self, before: Scanner, phrases: [Phrase]) -> Bool {
  lists_all_of(@unrecognised, before.unrecognised)
    and (every start in before.set_aside { @set_aside.has(start) })
    and every stated in @statements {
      before.statements.has(stated) or is_sound(stated, phrases, before.set_aside)
    }
}

// Whether it has also listed each of the first `size` phrases that's no term of this recap.
spec fn Scanner.has_read(self, before: Scanner, phrases: [Phrase], size: Int) -> Bool {
  @has_added_to(before, phrases) and every at, phrase in phrases {
    if at < size and is_left_out(phrase, before.set_aside) {
      is_listed(@unrecognised, phrase.start, phrase.finish)
    }
  }
}

// A reader either takes some phrases, or changes nothing.
spec fn Scanner.has_tried(self, before: Scanner, phrases: [Phrase], taken: Int?) -> Bool {
  size = taken else return identical(self, before)
  1 <= size <= phrases.size and @has_read(before, phrases, size)
}

// Whether the scanner still has nothing for an end, if it had nothing for one to work from.
spec fn Scanner.adds_no_end(self, before: Scanner, phrases: [Phrase]) -> Bool {
  if have_no_end(phrases) and before.tonnages.is_empty() and are_for_no_end(before.statements) {
    are_for_no_end(@statements)
  } else {
    true
  }
}
