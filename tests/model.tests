// Writes recaps from generated clauses, and compares each reading with a model that sees only the
// clauses, and none of the text.

import recap { FieldError, Terms, read }

type Laytime = Int where 12 <= it <= 96
type DailyRate = Int where 0 <= it <= 2_000_000

data Fixture {
  laytime: Laytime?,
  demurrage: DailyRate?,
  despatch: DailyRate?,
  is_shinc: Bool,
  is_shex: Bool,
}

Fixture is Terms {
  may build
  laytime as :laytime(:hours)
  demurrage as :demurrage(:cents_per_day)
  despatch as :despatch(:cents_per_day)
  is_shinc as :flag(:shinc)
  is_shex as :flag(:shex)
}

// With few values, clauses often agree, and one rate is often half of another.
table Hours | count: Int {
  too_few   | 11
  fewest    | 12
  one_day   | 24
  most      | 96
  too_many  | 120
}

table Cents | count: Int {
  one       | 1
  half      | 625_012
  odd       | 1_250_025
  most      | 2_000_000
  too_many  | 2_000_001
}

type Stranger = wibon | fiost | moloo

type Clause =
  | laytime(Hours)
  | demurrage(Cents)
  | despatch(Cents)
  | half_despatch
  | free_despatch
  | defence_cover
  | shinc
  | shex
  | denied
  | turn_time
  | prose
  | unknown(Stranger)

fn written(clause: Clause, style: u8) -> Text {
  ways: List<Text> = match clause {
    :laytime(hours) => [
      "LAYTIME {hours.count} HRS",
      "{hours.count * 60} mins laytime",
      "Laytime: {hours.count / 24} days {hours.count % 24} hours",
    ]
    :demurrage(cents) => rate_clauses("DEM", cents.count)
    :despatch(cents) => rate_clauses("DESPATCH", cents.count)
    :half_despatch => ["DHD", "half-despatch", "DESP 50% OF DEM"]
    :free_despatch => [
      "FD", "f.d.", "FREE DESPATCH", "DESPATCH: NO", "desp: none", "DESP NOT ALLOWED",
    ]
    :defence_cover => covers.map(((cover, _)) => cover)
    :shinc => ["SHINC", "Sundays & holidays included"]
    :shex => ["shex", "SUNDAYS AND HOLIDAYS EXCEPTED"]
    :denied => [
      "SHINC: NO", "shex:no", "DHD: NO", "FREE DESPATCH: NO", "SHEX NOT ALLOWED", "NOT BE SHINC",
    ]
    :turn_time => ["TURN TIME ALLOWED 12 HRS"]
    :prose => sentences.map(((sentence, _)) => sentence)
    :unknown(word) => [word.name]
  }

  ways[Int(style) % ways.size]
}

fn rate_clauses(heading: Str, cents: Int) -> List<Text> {
  figure = "{(cents / 100).with_commas()}.{(cents % 100).zero_pad(2)}"
  [
    "{heading} USD {figure} PDPR",
    "{heading}:${figure}/day",
    "US$ {figure} {heading}",
    "{heading} {figure} P/DAY",
  ]
}

// Ways to write the ship's insurance, each with the words that it leaves unrecognised.
const covers: List<(Text, List<Text>)> = [
  ("FD&D", ["FD&D"]),
  ("(fd&d)", ["fd&d"]),
  ("F.D.&D.", ["F.D.&D"]),
  ("H&M/FD&D/P&I", ["H&M", "FD&D", "P&I"]),
  ("FD & D", ["FD", "D"]),
  ("FD& D", ["FD", "D"]),
  ("FD+D", ["FD", "D"]),
  ("F.D. and D.", ["F.D", "D"]),
  ("FD + D/P&I", ["FD", "D/P&I"]),
]

// Words about other matters, each with those that it leaves unrecognised.
const sentences: List<(Text, List<Text>)> = [
  ("ONCE ON DEMURRAGE ALWAYS ON DEMURRAGE.", ["ONCE", "DEMURRAGE", "ALWAYS", "DEMURRAGE"]),
  ("TRANSHIPMENT NOT ALLOWED.", ["TRANSHIPMENT", "NOT"]),
  ("UTMOST DESPATCH\nUSD 450,000 FREIGHT", ["UTMOST", "DESPATCH", "USD", "450,000", "FREIGHT"]),
  ("1.25% ON DEMURRAGE.", ["1.25%", "DEMURRAGE"]),
  ("DISP: 61,250 MT", ["DISP", "61,250", "MT"]),
]

const separators: List<Str> = ["\n", " / ", "; ", ", ", "\r\n- ", "\n12. ", "\n12) "]

fn differ(values: [Int?]) -> Bool { values.any(value => value != values[0]) }

test "a reading agrees with the model" (steps: List<(Clause, u8, u8)>) {
  var text = "", strangers = List<Text>(), has_half = false
  var laytimes = List<Int?>(), demurrages = List<Int?>(), despatches = List<Int?>()
  var countings = List<Clause>()
  for (clause, style, separator) in steps {
    gap = separators[Int(separator) % separators.size]

    // A heading isn't listed if one of its own terms comes straight after it.
    follows_heading = text.ends_with("DEMURRAGE.\n") or text.ends_with("DEMURRAGE.\r\n- ")
    if follows_heading and clause is :half_despatch | :free_despatch { _ = strangers.pop() }

    text.add(written(clause, style) + gap)
    match clause {
      :laytime(hours) => laytimes.push(hours.count)
      :demurrage(cents) => demurrages.push(cents.count)
      :despatch(cents) => despatches.push(cents.count)
      :half_despatch => has_half = true
      :free_despatch => despatches.push(0)
      :defence_cover => strangers.extend(covers[Int(style) % covers.size].1)
      :shinc | :shex => countings.push(clause)
      :denied => strangers.push(written(clause, style))
      :turn_time => strangers.extend(["TURN", "TIME", "12", "HRS"])
      :prose => strangers.extend(sentences[Int(style) % sentences.size].1)
      :unknown(word) => strangers.push(word.name)
    }

    if gap.contains("12") { strangers.push("12") }
  }

  laytime = laytimes.first() else none
  demurrage = demurrages.first() else none
  if has_half { despatches.insert(0, demurrage.map(cents => cents / 2)) }
  despatch = despatches.first() else none

  bad_field = if laytime is some(hours) and not 12 <= hours <= 96 {
    "laytime"
  } else if demurrage is some(cents) and cents > 2_000_000 {
    "demurrage"
  } else if (has_half and demurrage is none) or (despatch is some(cents) and cents > 2_000_000) {
    "despatch"
  } else {
    ""
  }

  reading = read<Fixture>(text) catch FieldError(error) {
    expect error.field == bad_field
    return
  }

  expect bad_field == ""
  terms = reading.terms
  expect terms.laytime == laytime and terms.demurrage == demurrage and terms.despatch == despatch
  expect terms.is_shinc == (countings.first() == :shinc)
  expect terms.is_shex == (countings.first() == :shex)
  expect reading.unrecognised.map(quote => quote.text) == strangers

  disputed = reading.conflicts.map(conflict => conflict.term)
  expect disputed.has(:laytime) == differ(laytimes)
  expect disputed.has(:demurrage) == differ(demurrages)
  expect disputed.has(:despatch) == differ(despatches)
  expect disputed.has(:day_counting) == (countings.has(:shinc) and countings.has(:shex))
  expect disputed.all(term => term is :laytime | :demurrage | :despatch | :day_counting)
}
