// Writes recaps from generated clauses for each end, and compares each reading with a model that
// sees only the clauses, and none of the text.

import recap { End, FieldError, Flag, Term }

import ./desk { Settled, outcome, pick, settled }
import ./voyage { listed }

type Kind = time | rate | demurrage | day_counting
type Whose = one(End) | both | each_in_turn(End)

// The numbers choose among a few values, so that clauses often agree.
type Clause =
  | stated(Kind, Whose, u8, u8)
  | cargo(u8)
  | half_despatch
  | turn_time
  | two_sums
  | beside_cqd(End, u8)
  | fraction

type Clauses = List<(Clause, u8, u8)> where it.size <= 8

const hours: List<Int> = [48, 150, 36]
const rates: List<Int> = [8000, 7000, 2880, 0]
const dollars: List<Int> = [500, 12_001]
const cargoes: List<Int> = [50_000, 1001]

// Stands for the dollars of a rate that's refused.
const unreadable = -1

const countings: List<Flag> = [:shinc, :shex]

fn value_of(kind: Kind, choice: u8) -> Int {
  match kind {
    :time => pick(hours, choice)
    :rate => pick(rates, choice)
    :demurrage => pick(dollars, choice)
    :day_counting => Int(choice) % 2
  }
}

fn name_of(end: End, style: u8) -> Str {
  if end is :loading {
    pick(["LOAD", "loading", "LOAD PORT"], style)
  } else {
    pick(["DISCH", "DISPORT", "discharge port"], style)
  }
}

// In these, N and M are the names, and A and B are the values.
fn shapes_of(kind: Kind, whose: Whose) -> List<Str> {
  match (kind, whose) {
    (:time, :one(_)) => ["<N> <A> HRS", "LAYTIME <A> HRS AT <N>"]
    (:time, :both) => ["LAYTIME <A> HRS TTL", "L/D <A> HRS"]
    (:time, _) => [
      "<N>/<M> <A>/<B> HRS",
      "<N> & <M> <A> HRS / <B> HRS",
      "LAYTIME <A> HRS <N>/<B> HRS <M>",
    ]
    (:rate, :one(_)) => ["<N> <A> MT PD", "<A> MT/24 HRS FOR <N>"]
    (:rate, :both) => ["LAYTIME <A> MT/DAY", "L/D <A> MT DAILY"]
    (:rate, _) => [
      "<N> AND <M> <A>/<B> MT PD",
      "<N>/<M> <A> MT PD/<B> MT PD",
      "<N> <A> MT/DAY <M> <B> MT/DAY",
    ]
    (:demurrage, :one(_)) => ["DEM <N> USD <A>", "<N>: USD <A> DEM", "DEM USD <A> AT <N>"]
    (:demurrage, :both) => ["DEM USD <A>", "L/D DEM USD <A>/DAY"]
    (:demurrage, _) => ["DEM <N> USD <A> / <M> USD <B>", "DEM USD <A> <N>/USD <B> <M>"]
    (:day_counting, :one(_)) => ["<N> <A>", "<A> AT <N>"]
    (:day_counting, :both) => ["<A> L/D"]
    (:day_counting, _) => ["<N> <A> <M> <B>", "<A> <N>/<B> <M>"]
  }
}

fn written(clause: Clause, style: u8) -> Text {
  match clause {
    :stated(kind, whose, first, second) => {
      end: End = if whose is :one(named) | :each_in_turn(named) { named } else { :loading }
      pick(shapes_of(kind, whose), style)
        .replace("<N>", name_of(end, style / 4))
        .replace("<M>", name_of(end.other(), style / 16))
        .replace("<A>", spelled(kind, first))
        .replace("<B>", spelled(kind, second))
    }
    :cargo(choice) => "QTY {pick(cargoes, choice).with_commas()} MT"
    :half_despatch => "HALF DESPATCH"
    :turn_time => "TT LOAD 6 HRS SHINC / DISCH 24 HRS SHEX"
    // It starts a line, or its slash would be the next for an earlier rate too.
    :two_sums => "\nDEM L/D USD 500{pick(["/", " / "], style)}USD 400"
    :beside_cqd(end, choice) => pick(["<N>/<M> <A> MT PD / CQD", "<M> & <N> CQD/<A> MT PD"], style)
      .replace("<N>", end.name)
      .replace("<M>", end.other().name)
      .replace("<A>", spelled(:rate, choice))
    :fraction => "L/D 2-1/2 DAYS"
  }
}

fn spelled(kind: Kind, choice: u8) -> Text {
  value = value_of(kind, choice)
  if kind is :day_counting { countings[value].name } else { value.with_commas() }
}

// Returns the values of one kind that are an end's own, and those that are for both.
fn values_for(clauses: [Clause], wanted: Kind, end: End) -> (List<Int>, List<Int>) {
  var own = List<Int>(), shared = List<Int>()
  for clause in clauses {
    if clause is :two_sums and wanted is :demurrage { shared.push(unreadable) }
    if clause is :beside_cqd(named, choice) and named == end and wanted is :rate {
      own.push(value_of(:rate, choice))
    }

    :stated(kind, whose, first, second) = clause else continue
    if kind != wanted { continue }
    match whose {
      :one(named) => if named == end { own.push(value_of(kind, first)) }
      :both => shared.push(value_of(kind, first))
      :each_in_turn(named) => own.push(value_of(kind, if named == end { first } else { second }))
    }
  }

  (own, shared)
}

fn in_precedence(clauses: [Clause], kind: Kind, end: End) -> List<Int> {
  (own, shared) = values_for(clauses, kind, end)
  own + shared
}

// Only the field of its error matters.
fn model(clauses: [Clause], end: End, weight: Int?) -> Settled fails FieldError {
  (times, totals) = values_for(clauses, :time, end)
  daily = in_precedence(clauses, :rate, end)
  cents = in_precedence(clauses, :demurrage, end).map(amount => amount * 100)
  counting = in_precedence(clauses, :day_counting, end)
  kilograms = if weight is some(given) {
    List.filled(1, given)
  } else {
    clauses.filter_map(clause => if clause is :cargo(choice) {
      pick(cargoes, choice) * 1000
    } else {
      none
    })
  }

  var minutes = times.map(time => time * 60)
  if daily.first() is some(rate) {
    if rate > 0 and kilograms.first() is some(cargo) {
      minutes.push((2 * cargo * 1440 + rate * 1000) / (2 * rate * 1000))
    } else if minutes.is_empty() {
      fail FieldError { field: "laytime", problem: :missing, stated: none }
    }
  }

  if cents.first() == unreadable * 100 {
    fail FieldError { field: "demurrage", problem: :unreadable, stated: none }
  }

  has_half = clauses.has(:half_despatch)
  if has_half and cents.is_empty() {
    fail FieldError { field: "despatch", problem: :missing, stated: none }
  }

  var flags = counting.first_items(1).map(index => countings[index])
  if has_half { flags.push(:half_despatch) }

  stated: List<(Term, List<Int>)> = [
    (:laytime, minutes),
    (:demurrage, cents),
    (:day_counting, counting),
    (:total_laytime, totals),
    (:cargo, kilograms),
    (:cargo_rate, daily),
  ]

  Settled {
    laytime: minutes.first(),
    cargo: kilograms.first(),
    rate: daily.first(),
    demurrage: cents.first(),
    despatch: if has_half { cents[0] / 2 } else { none },
    flags,
    conflicts: stated.filter_map(((term, values)) => if Set.of(values).size > 1 {
      term
    } else {
      none
    }),
  }
}

const separators: List<Str> = ["\n", "; ", ", ", ". ", "\r\n- "]

test "each end's reading agrees with the model" (steps: Clauses, given: u32?) {
  text =
    steps.map(((clause, style, gap)) => written(clause, style) + pick(separators, gap)).join("")
  clauses = steps.map(step => step.0)
  weight = given.map(kilograms => Int(kilograms))
  for end in End.all {
    expected = "{model(clauses, end, weight)}" catch error { error.field }
    found = "{settled(text, end, weight)}" catch FieldError(error) { error.field }
    expect (text, end, found) == (text, end, expected)
  }

  strangers = clauses.filter_map(clause => match clause {
    :turn_time => some("TT|6|HRS|SHINC|24|HRS|SHEX")
    :two_sums => some("USD|400")
    :beside_cqd(_, _) => some("CQD")
    :fraction => some("2-1/2|DAYS")
    else => none
  })

  expect (text, listed(text)) == (text, strangers.join("|"))
}

const pieces: List<Str> = [
  "LOAD", "DISCH", "L/D", "PORT", "AND", "CARGO", "LAYTIME", "DEM", "DESP", "DHD", "TT", "NOT",
  ": NO", "BENDS", "SHINC", "SHEX", "UU", "8,000 MT", "36 HRS", "2 DAYS", "USD 500", "24", "8/6",
  "K", "MT", "HRS", "PWWD", "WWD", "PD", "PER", "HOURLY", "HATCH", "OF", "10% MOLOO", "(", "/", "/",
  ",", ".", "\n", "\n2. ", "ZQZ", "CQD", "DEM/DESP", "NOT ALLOWED", "2 1/2",
]

fn jumbled(steps: [(u8, Bool)]) -> Text {
  steps
    .map(((piece, is_tight)) => {
      word = pick(pieces, piece)
      if word == "/" and is_tight { "/" } else { " {word} " }
    })
    .join("")
    .replace(" /", "/")
    .replace("  ", " ")
}

test "an unknown word is never lost, and a name is never listed" (steps: List<(u8, Bool)>) {
  text = jumbled(steps)
  words = listed(text)
  expect (text, words.count("ZQZ")) == (text, text.count("ZQZ"))

  // A term and its answer are one entry, with any name between them.
  for entry in words.split('|') {
    has_name = ["LOAD", "DISCH", "L/D"].any(name => entry.contains(name))
    is_answered = entry.ends_with(": NO") or entry.ends_with("NOT ALLOWED")
    expect (text, has_name and not is_answered) == (text, false)
  }
}

// With this bill of lading, no cargo rate is an error for want of a cargo.
const weighed = 50_000_000

test "a day of 24 hours changes neither end's terms" (
  before: List<(u8, Bool)>,
  after: List<(u8, Bool)>,
) {
  for day in ["LOAD 8,000 MT PWWD", "L/D 2 WWD", "PD"] {
    plain = "{jumbled(before)} {day}{jumbled(after)}"
    text = "{jumbled(before)} {day} OF 24 HOURS{jumbled(after)}"
    for end in End.all {
      expect (text, outcome(text, end, weighed)) == (text, outcome(plain, end, weighed))
    }
  }
}

// These name no end, end no clause, and share no flag or cargo.
const own_words: List<Str> = [
  "LAYTIME", "DEM", "DESP", "DHD", "FD", "TT", "NOT", "SHINC", "SHEX", "UU", "REVERSIBLE",
  "8,000 MT", "36 HRS", "2 DAYS", "USD 500", "EUR", "24", "MT", "HRS", "PWWD", "WWD", "PDPR", "PER",
  "HOURLY", "HATCH", "OF", "AND", "ZQZ",
]

test "nothing in one end's clause changes the other end's reading" (
  own: List<u8>,
  other: List<u8>,
  end: End,
) {
  mine = "{name_of(end, 0)} {own.map(word => pick(own_words, word)).join(" ")}"
  theirs = "{name_of(end.other(), 0)} {other.map(word => pick(own_words, word)).join(" ")}"
  for gap in ["\n", ", ", ". "] {
    first = "{mine}{gap}{theirs}"
    expect (first, outcome(first, end, weighed)) == (first, outcome(mine, end, weighed))

    // By rule 7, the PWWD of a sum that comes next after any rate's clause is that sum's period.
    names_rate = ["DEM", "DESP", "DHD", "FD"].any(word => theirs.contains(word))
    plain = if names_rate { "{name_of(end.other(), 0)} DEM{gap}{mine}" } else { mine }
    second = "{theirs}{gap}{mine}"
    expect (second, outcome(second, end, weighed)) == (second, outcome(plain, end, weighed))
  }
}
