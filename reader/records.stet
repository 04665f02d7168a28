// Fills a caller's record by going through its fields.

import type_parts { Refused, Rule, Unmet }

import ./answers { Answer, Ask, answer, source_of }
import ./ends { is_beyond }
import ./errors { FieldError, Problem, RuleError }
import ./fields { Field, rule_in_words }
import ./house_despatch { HouseDespatch, house_despatch_of }
import ./grouping { phrases_of }
import ./scan { Scan, scan }
import ./terms { Currency, End, Flag, Quote }

const punctuation = ascii_set_where(byte => byte is not 'a'..='z' | 'A'..='Z' | '0'..='9' | '_')

// A record that can be filled from a recap. Its line gives each field a note that says what the
// field asks for, as in `laytime as :laytime(:hours)`.
pub trait Terms: Owned builds {
  note Ask

  // The currency of its rates.
  const currency: Currency = :usd
  internal const asks: List<Ask>
  internal const house_despatch: HouseDespatch?
  internal fill(found: Scan) -> Self fails FieldError | RuleError
}

every record of Field is Terms {
  asks = checked_asks()
  house_despatch = house_despatch_of(defaults())

  // This runs when the caller's program is built, so a mistake in a record never waits for a recap.
  fn checked_asks() -> List<Ask> fails Refused {
    var checked = List<Ask>(), set_by_default = List<Flag>()
    for part<F> in Self {
      ask = part.note else fail Refused {
        message: "{part.name} needs a note, as in `{part.name} as :laytime(:hours)`, or `skip`.",
        at: part.place,
      }

      if mistake_in(ask, F.is_flag) is some(mistake) {
        fail Refused { message: "{part.name} {mistake}.", at: part.place }
      }

      if ask is :flag(flag) and part.default()?.as_answer() == :flag(true) {
        if rival_of(flag, set_by_default) is some(rival) {
          fail Refused {
            message: "{part.name} can't be true by default, since :{rival.name} is, and rules it out.",
            at: part.place,
          }
        }

        set_by_default.push(flag)
      }

      checked.push(ask)
    }

    checked
  }

  fn defaults() -> List<(Ask, Answer)> {
    var fields = List<(Ask, Answer)>()
    for part in Self {
      if part.default() is some(value) { fields.push((Self.asks[part.index], value.as_answer())) }
    }

    fields
  }

  fn fill(found: Scan) -> Self {
    Self {
      for part<F> =>
        fill_field<F>(found, part.name, Self.asks[part.index], part.default(), Self.house_despatch)
    } catch Unmet(unmet) {
      var names = List<Text>()
      for part in Self { names.push(part.name) }
      rule = Self.facts.rules[unmet.rule]
      named = fields_named_in(rule, names)
      [at] = named else fail RuleError {
        fields: named.map(at => names[at]),
        rule: rule.message else rule.source,
      }

      ask = Self.asks[at]
      problem = Problem.out_of_range(rule_in_words(rule, ask.unit_in_words()))
      fail FieldError { field: names[at], problem, stated: source_of(found, ask) }
    }
  }
}

pub fn filled<R: Terms>(found: Scan) -> R { R.fill(found) }

// Leaves out the abbreviations that are R's own.
pub fn unrecognised_by<R: Terms>(found: Scan) -> List<Quote> {
  var others = List<Quote>()
  for at, words in found.unrecognised {
    if not R.asks.any(ask => ask.is_for_words(found, at)) { others.push(words) }
  }

  others
}

pub fn unasked_by<R: Terms>(found: Scan, end: End? = none) -> List<Quote> {
  var unasked = List<(Int, Quote)>()
  for stated in found.statements {
    if (end is some(own) and is_beyond(stated, own)) or not R.asks.any(ask => ask.is_for(stated)) {
      unasked.push((stated.start, stated.quote))
    }
  }

  // R's own abbreviations are terms too, so the other end's are listed among the rest.
  others = found.owned.filter(words => {
    words.owner != end and R.asks.any(ask => ask.is_for_words(found, words.at))
  })

  for words in others { unasked.push((words.start, found.unrecognised[words.at])) }
  if not others.is_empty() { unasked.sort_by_int(entry => entry.0) }
  unasked.map(entry => entry.1)
}

fn mistake_in(ask: Ask, is_flag: Bool) -> Str? {
  // Such a field wouldn't always be set, since only unrecognised words are offered to it.
  if ask is :abbreviation(word) {
    found = scan(word)
    if is_known(word) or found.unrecognised.size != 1 or not ask.is_for_words(found, 0) {
      return "has to ask for one word with no dots, which the reader doesn't already know"
    }
  }

  if ask is not :flag(_) | :abbreviation(_) {
    return if is_flag { "asks for a number, so it can't be a Bool" } else { none }
  }

  if is_flag { none } else { "asks for a flag, so it has to be a Bool" }
}

// Returns another flag of the same term. Two such defaults could put SHINC and SHEX in one record.
fn rival_of(flag: Flag, others: [Flag]) -> Flag? {
  others.first_where(other => other.term == flag.term and other != flag)
}

// A heading or a unit is listed when it stands alone, but not when it's used.
fn is_known(word: Str) -> Bool {
  phrases_of(word) is [phrase] and phrase.role is not :unknown(_) | :defence_cover
}

fn fill_field<F: Field + Owned>(
  found: Scan,
  name: Str,
  ask: Ask,
  take default: F?,
  house_despatch: HouseDespatch?,
) -> F {
  {
    var given = answer(found, ask)
    if given is :unstated and ask is :despatch(unit) and house_despatch is some(house) {
      given = house.rate(found, unit)
    }

    if given is :unstated and take default is some(value) and not ask.is_denied(found) {
      return value
    }

    F.from_answer(given, ask.unit_in_words())
  } catch problem {
    fail FieldError { field: name, problem, stated: source_of(found, ask) }
  }
}

// Returns the positions of the fields that a rule of the record is about.
fn fields_named_in(rule: Rule, names: [Text]) -> List<Int> {
  words = rule.source.split_in(punctuation)
  var named = List<Int>()
  for at, name in names {
    if words.has(name) { named.push(at) }
  }

  named
}
