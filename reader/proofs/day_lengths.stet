// What it means, and the steps of the proof, that no day's length is left among a recap's phrases.

part of day_lengths

// Whether no word for a day is followed by OF and a number of plain or running hours, even with
// day-counting terms, UU or EIU before the OF.
pub spec fn has_no_length(phrases: [Phrase]) -> Bool {
  every at in 2..phrases.size {
    not (awaits_unit(phrases[..at]) and is_plain_hours(phrases[at]))
  }
}

spec fn ends_with_day(phrases: [Phrase]) -> Bool {
  last = phrases.last() else return false
  last.role is :time(:days) | :per_day
    or (last.role is :flags_only and last.flags.has(:weather_working_days))
    or (last.flags.any(flag => flag.term is :day_counting | :excepted_time)
      and ends_with_day(phrases[..phrases.size - 1]))
}

spec fn awaits_figure(phrases: [Phrase]) -> Bool {
  last = phrases.last() else return false
  last.spelling == "OF"
    and last.role is :filler
    and last.flags.is_empty()
    and ends_with_day(phrases[..phrases.size - 1])
}

spec fn awaits_unit(phrases: [Phrase]) -> Bool {
  last = phrases.last() else return false
  last.role is :figure and last.flags.is_empty() and awaits_figure(phrases[..phrases.size - 1])
}

spec fn is_plain_hours(unit: Phrase) -> Bool {
  unit.role is :time(:hours) and unit.flags.all(flag => flag is :running_days)
}

// Whether no length is left, and `after_day` is where one would have to start.
pub spec fn Sieve.is_valid(self) -> Bool {
  size = @phrases.size
  has_no_length(@phrases)
    and @after_day <= size
    and (@after_day == 0 or may_precede_length(@phrases[@after_day - 1]))
    and (not ends_with_day(@phrases) or @after_day == size)
    and (not awaits_figure(@phrases) or @after_day == size - 1)
    and (not awaits_unit(@phrases) or @after_day == size - 2)
}

spec fn may_precede_length(phrase: Phrase) -> Bool {
  is_word_for_day(phrase) or phrase.says_which_days_count() or phrase.role is :clause_number
}

spec fn Sieve.phrase_count(self) -> Int {
  @phrases.size + @lengths.sum(length => length.phrases.size)
}

proof fn keeping_one_more(phrases: [Phrase], next: Phrase) {
  spec longer = phrases + [next]

  claim if has_no_length(phrases) and not (awaits_unit(phrases) and is_plain_hours(next)) {
    has_no_length(longer)
  }

  claim if awaits_unit(longer) { awaits_figure(phrases) and next.role is :figure }
  claim if awaits_figure(longer) { ends_with_day(phrases) and next.spelling == "OF" }
  claim if ends_with_day(longer) {
    is_word_for_day(next) or (ends_with_day(phrases) and next.says_which_days_count())
  }

  claim if is_word_for_day(next) or next.says_which_days_count() {
    not awaits_figure(longer) and not awaits_unit(longer)
  }
}

pub proof fn denials_make_no_length(before: [Phrase], after: [Phrase]) {
  require are_same_or_denied(before, after), has_no_length(before)
  claim has_no_length(after)

  prove every at in 2..after.size {
    if ends_with_day(after[..at - 2]) { ends_with_day(before[..at - 2]) }
  }
}

pub proof fn fractions_make_no_length(before: [Phrase], after: [Phrase]) {
  require are_same_or_set_aside(before, after), has_no_length(before)
  claim has_no_length(after)

  prove every at in 2..after.size {
    if ends_with_day(after[..at - 2]) { ends_with_day(before[..at - 2]) }
  }
}
