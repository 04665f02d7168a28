// The types that a field can have, and the ranges that they declare.

import type_parts { Optional, Rule, Unmet }

import ./answers { Answer }
import ./arithmetic { Count }
import ./errors { Problem }

pub trait Field reads, builds {
  const is_flag: Bool

  // `unit` is only for the words of an error.
  from_answer(answer: Answer, unit: Str) -> Self fails Problem

  // The answer that would give this value. It's unstated for one that no recap can give.
  as_answer(self) -> Answer uses nothing

  else "A field can be an Int, a u8 to u64, an i32, a Bool, a refined one of those, or an optional."
}

Bool is Field {
  is_flag = true
  fn from_answer(answer: Answer, _unit: Str) -> Bool { answer == :flag(true) }
  fn as_answer(self) -> Answer { :flag(self) }
}

Int is Field {
  is_flag = false
  fn from_answer(answer: Answer, _unit: Str) -> Int { number_in(answer) }
  fn as_answer(self) -> Answer { answer_of(Count.of(self)) }
}

u8 is Field {
  is_flag = false

  fn from_answer(answer: Answer, unit: Str) -> u8 {
    u8.of(number_in(answer)) else fail above(u8.max_value(), unit)
  }

  fn as_answer(self) -> Answer { :number(self) }
}

u16 is Field {
  is_flag = false

  fn from_answer(answer: Answer, unit: Str) -> u16 {
    u16.of(number_in(answer)) else fail above(u16.max_value(), unit)
  }

  fn as_answer(self) -> Answer { :number(self) }
}

u32 is Field {
  is_flag = false

  fn from_answer(answer: Answer, unit: Str) -> u32 {
    u32.of(number_in(answer)) else fail above(u32.max_value(), unit)
  }

  fn as_answer(self) -> Answer { :number(self) }
}

i32 is Field {
  is_flag = false

  fn from_answer(answer: Answer, unit: Str) -> i32 {
    i32.of(number_in(answer)) else fail above(i32.max_value(), unit)
  }

  fn as_answer(self) -> Answer { answer_of(Count.of(self)) }
}

u64 is Field {
  is_flag = false
  fn from_answer(answer: Answer, _unit: Str) -> u64 { u64(number_in(answer)) }
  fn as_answer(self) -> Answer { answer_of(Count.of(self)) }
}

Optional<T: Field> is Field {
  is_flag = T.is_flag

  fn from_answer(answer: Answer, unit: Str) -> Self {
    if answer is :unstated { none } else { some(T.from_answer(answer, unit)) }
  }

  fn as_answer(self) -> Answer { self?.as_answer() else :unstated }
}

// A refined or distinct type is built from the type beneath it, which tests its `where`.
every wrapper of Field is Field {
  is_flag = wraps_flag()

  fn wraps_flag() -> Bool {
    var is_flag_beneath = false
    for _<F> in Self { is_flag_beneath = F.is_flag }
    is_flag_beneath
  }

  fn from_answer(answer: Answer, unit: Str) -> Self {
    Self { for _<F> => F.from_answer(answer, unit) } catch Unmet(unmet) {
      fail Problem.out_of_range(rule_in_words(Self.facts.rules[unmet.rule], unit))
    }
  }

  fn as_answer(self) -> Answer {
    var beneath = Answer.unstated
    for part in Self { beneath = self[part].as_answer() }
    beneath
  }
}

fn answer_of(count: Count?) -> Answer { :number(count else return :unstated) }

fn number_in(answer: Answer) -> Count fails Problem {
  match answer {
    :number(count) => count
    :unstated => fail :missing
    :flag(_) => panic("a number that asks for a flag is refused when the program is built")
  }
}

fn above(most: Int, unit: Str) -> Problem { :out_of_range("at most {most} {unit}") }

// The caller's own message if it gave one, or else the range, or else the condition's source.
pub fn rule_in_words(rule: Rule, unit: Str) -> Text {
  if rule.message is some(message) { return message }
  range = rule.range else return rule.source

  var bounds = List<Text>()
  if range.low is some(low) {
    bounds.push("{if low.is_open { "above" } else { "at least" }} {low.words}")
  }

  if range.high is some(high) {
    bounds.push("{if high.is_open { "below" } else { "at most" }} {high.words}")
  }

  "{bounds.join(" and ")} {unit}"
}
