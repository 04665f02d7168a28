// The steps of the proof that no day's length is left among a recap's phrases.

part of day_lengths

proof fn keeping_one_more(phrases: [Phrase], next: Phrase) {
  spec longer = phrases + [next]

  claim if has_no_length(phrases) and not (awaits_unit(phrases) and is_plain_hours(next)) {
    has_no_length(longer)
  }

  claim if awaits_unit(longer) { awaits_figure(phrases) and next.role is :figure }
  claim if awaits_figure(longer) { ends_with_day(phrases) and next.spelling == "OF" }
  claim if ends_with_day(longer) {
    is_day(next) or (ends_with_day(phrases) and next.says_which_days_count())
  }

  claim if is_day(next) or next.says_which_days_count() {
    not awaits_figure(longer) and not awaits_unit(longer)
  }
}

pub proof fn denials_make_no_length(before: [Phrase], after: [Phrase]) {
  require are_same_or_denied(before, after), has_no_length(before)
  claim has_no_length(after)

  prove every at in 2..after.size {
    if ends_with_day(after[..at - 2]) { ends_with_day(before[..at - 2]) }
  }
}
