// Why a record couldn't be filled.

import ./arithmetic { Fault }
import ./terms { Quote }

pub type Problem =
  // The recap doesn't state the term, and the field is neither optional nor has a default.
  | missing
  // The recap gives half despatch, and no demurrage rate that can be read.
  | no_demurrage
  // Laytime is to be worked out from a cargo rate, and there's no cargo that can be read.
  | no_cargo
  | zero_rate
  | unreadable
  | wrong_unit
  | not_whole
  | too_large
  // Holds the range in words, such as "at least 12 and at most 240 hours".
  | out_of_range(Text)

// `stated` is the part of the recap that the field would have been filled from.
pub data FieldError { field: Text, problem: Problem, stated: Quote? }

FieldError is Shown {
  fn text(self) -> Text {
    subject = match @stated {
      some(quote) => "\"{quote.text}\" on line {quote.line}"
      none => "its value"
    }

    reason = match @problem {
      :missing => "the recap doesn't state it"
      :no_demurrage => "{subject} has no demurrage rate to halve"
      :no_cargo => "{subject} has no cargo to work laytime out from"
      :zero_rate => "{subject} is a rate of zero, which gives no laytime"
      :unreadable => "{subject} can't be read as one exact amount"
      :wrong_unit => "{subject} isn't in a unit or currency that the field can take"
      :not_whole => "{subject} isn't a whole number in the field's unit"
      :too_large => "{subject} is too large to count"
      :out_of_range(range) => "{subject} is outside its range ({range})"
    }

    "{@field}: {reason}"
  }
}

// The record breaks a rule of its own that isn't about just one field, as `despatch <= demurrage`
// isn't. `fields` are those that the rule names.
pub data RuleError { fields: List<Text>, rule: Text }

RuleError is Shown {
  fn text(self) -> Text {
    subject = if @fields.is_empty() { "the record" } else { @fields.join(", ") }
    "{subject}: the recap breaks a rule ({@rule})"
  }
}

pub fn problem_of(fault: Fault) -> Problem {
  match fault {
    :unreadable => :unreadable
    :wrong_unit => :wrong_unit
    :not_whole => :not_whole
    :too_large => :too_large
    :no_cargo => :no_cargo
    :zero_rate => :zero_rate
  }
}
