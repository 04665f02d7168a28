import ./terms { Flag, Subject, Term, Value }

fn flags_in(recap: Str) -> List<Flag> {
  scan(recap).statements.filter_map(stated => if stated.value is :flag(flag) { flag } else { none })
}

fn values_of(term: Term, recap: Str) -> List<Value> {
  scan(recap).statements.filter(stated => stated.term == term).map(stated => stated.value)
}

fn unrecognised_in(recap: Str) -> Text {
  scan(recap).unrecognised.map(quote => quote.text).join("|")
}

test "flags are stated in order, with the words that gave them" {
  expect scan("shex/uu\nHalf Desp").statements == [
    Statement {
      term: :day_counting,
      value: :flag(:shex),
      quote: Quote { text: "shex", line: 1 },
      start: 0,
    },
    Statement {
      term: :excepted_time,
      value: :flag(:unless_used),
      quote: Quote { text: "uu", line: 1 },
      start: 5,
    },
    Statement {
      term: :despatch,
      value: :flag(:half_despatch),
      quote: Quote { text: "Half Desp", line: 2 },
      start: 8,
    },
  ]
}

test "everything that isn't recognised is reported as it was written, each time" {
  expect unrecognised_in("wibon/SHINC; C/P Gencon94 and 2.5% WIBON")
    == "wibon|C/P|Gencon94|2.5%|WIBON"
  expect scan("SHINC\n\nFIOST").unrecognised == [Quote { text: "FIOST", line: 3 }]
  expect scan(" ,/\n") == Scan { statements: [], unrecognised: [] }
}

test "a negated term is reported, and not read" {
  recap = each("NOT SHINC", "NO DHD", "non-shex", "NOT\nSHINC", "NOT TO BE REVERSIBLE")
  expect flags_in(recap).is_empty()
  expect unrecognised_in(recap) == recap
}

fn denied_in(recap: Str) -> List<Subject> { scan(recap).denials.map(denial => denial.subject) }

test "a term that's negated or answered NO is denied" {
  expect denied_in(each("NOT SHEX", "non-shex", "NOT TO BE\n2. SHEX", "72 HRS SHEX: NO"))
    == [:flag(:shex)]
  expect denied_in("NO%NO%NO WIBON") == [:words("WIBON")]
  expect denied_in("SHEXUU: NO") == [:flag(:shex), :flag(:unless_used)]
  expect denied_in(each("NO GENCON94", "GENCON94: NO, WIBON")) == [:words("GENCON94")]
}

test "nothing is denied by a NO that states a term, negates nothing or is another matter's" {
  recap = each("REVERSIBLE: NO", "NO DESPATCH", "NO\nSHEX", "NOR NOT SHEX", "NOR SHEXUU: NO")
  expect denied_in(recap).is_empty()
}

test "a denial is for its clause's end" {
  found = scan("LOAD NOT SHEX / DISCH WIBON: NO\nUU: NO", is_by_end: true)
  expect found.denials == [
    Denial { subject: :flag(:unless_used), owner: none },
    Denial { subject: :flag(:shex), owner: :loading },
    Denial { subject: :words("WIBON"), owner: :discharging },
  ]
}

test "a NO that ends its clause negates nothing" {
  expect flags_in(each("GEARED: NO\nSHINC", "GEARED: NO, SHINC")) == [:shinc]
}

test "a word that could be about something else is read only where it can't be" {
  expect flags_in("WTS BENDS") == [:working_time_saved, :both_ends]
  expect flags_in("1SB BENDS, HIRE PDPR, PAYABLE IN 3 WORKING DAYS").is_empty()
  expect flags_in("LOAD 8,000 MT PER WWD SHEX") == [:weather_working_days, :shex]
}

test "laytime is read in hours or days, before or after its heading" {
  recap = each(
    "LAYTIME 84 HRS",
    "Laytime allowed: 3.5 days",
    "L/T:\n84hrs",
    "TTL LAYTIME 3 DAYS AND 12 HOURS",
    "LAYTIME 3 DAYS 720 MINS",
    "84 HRS TOTAL LAYTIME",
    "84 HRS SHINC",
    "84 RUNNING HOURS",
    "3.5 WWD OF 24 CONSECUTIVE HOURS",
  )

  expect values_of(:laytime, recap) == [:minutes(84 * 60)]
  expect unrecognised_in(recap) == ""
}

test "the unit of laytime gives its kind of day" {
  expect flags_in("LAYTIME 3 WORKING DAYS") == [:working_days]
  expect flags_in("3 WWD OF 24 RUNNING HOURS SHEX") == [:weather_working_days, :shex]
}

test "a time that may be about something else isn't laytime" {
  recap = each(
    "TT 12 HRS SHINC",
    "12 HRS TT",
    "24 RUNNING HOURS NOTICE",
    "3 WORKING DAYS",
    "LAYTIME TO COUNT 6 HRS AFTER NOR",
    "LAYTIME\n12. COMMISSION",
  )

  expect values_of(:laytime, recap).is_empty()
  expect unrecognised_in(recap) != ""
}

test "a time after laytime is left out of it, unless it's a smaller part" {
  expect values_of(:laytime, "LAYTIME 72 HRS 6 HRS NOR") == [:minutes(72 * 60)]
  expect values_of(:laytime, "LAYTIME 3 DAYS\n6 HRS NOR") == [:minutes(72 * 60)]
  expect values_of(:laytime, "72 HRS LAYTIME 6 HRS") == [:minutes(72 * 60), :minutes(6 * 60)]
}

test "laytime that isn't one exact length of time is faulty" {
  (written, expected) = each(
    ("72", "wrong_unit"),
    ("8,000 MT PWWD", "wrong_unit"),
    ("USD 500", "wrong_unit"),
    ("3 1/2 DAYS", "wrong_unit"),
    ("48/72 HRS", "unreadable"),
    ("-5 HRS", "unreadable"),
    ("3 DAYS 6 HRS NOR", "unreadable"),
    ("3 DAYS 24 HRS", "unreadable"),
    ("3 DAYS OF 8 HOURS", "unreadable"),
    ("3.33 DAYS", "not_whole"),
    ("3.33 DAYS OF 8 HOURS", "not_whole"),
    ("3 HRS OF 50 MINS", "unreadable"),
    ("9000000000000000000 DAYS", "too_large"),
    ("153722867280912930 HRS 8 MINS", "too_large"),
  )

  expect values_of(:laytime, "LAYTIME {written}") is [:faulty(fault, _)] and fault.name == expected
}

test "a heading with no amount is reported, unless it introduces a flag" {
  expect unrecognised_in("LAYTIME NON-REVERSIBLE") == ""
  expect unrecognised_in("LAYTIME TBA") == "LAYTIME|TBA"
}

test "demurrage is read in cents per day, before or after its heading" {
  recap = each(
    "DEM USD 12,000 PDPR",
    "Demurrage rate: US$12,000.00 per day or pro rata",
    "DEM. $12k/day",
    "dem 12000",
    "DEMURRAGE:\n12'000 USD\nP.D.P.R.",
    "DEM USD 500 PER HOUR",
    "USD 12,000 PDPR DEM",
    "DHD USD 12,000",
    "USD 12,000 DHDWTS",
    "DEM/DESP USD 12,000 PDPR/HD",
  )

  expect values_of(:demurrage, recap) == [:cents_per_day(1_200_000)]
  expect unrecognised_in(recap) == ""
}

test "each rate goes to its own heading" {
  recap = each(
    "DEM USD 12,000 DESP USD 4,800",
    "USD 12,000 DEM USD 4,800 DESP",
    "USD 12,000 DEM / DESP USD 4,800",
    "DESP USD 4,800 DEM USD 12,000",
    "DEM/DESP USD 12,000/4,800 PDPR",
    "DEM & DES: 12K / 4.8K",
    "DEM/DESP USD 500 / USD 200 PER HOUR",
  )

  expect values_of(:demurrage, recap) == [:cents_per_day(1_200_000)]
  expect values_of(:despatch, recap) == [:cents_per_day(480_000)]
  expect unrecognised_in(recap) == ""
}

test "a K after a pair is for its first figure too, unless that's a thousand or more" {
  recap = "DEM/DESP USD {each("12/4.8K", "12.000/4.8K", "12,000/4.8K", "12000/4.8K")}"
  expect values_of(:demurrage, recap) == [:cents_per_day(1_200_000)]
  expect values_of(:despatch, recap) == [:cents_per_day(480_000)]
}

test "a row of dots before a figure is no decimal point" {
  dots = each("..", "......", " ...")
  expect values_of(:demurrage, "DEMURRAGE{dots}15000") == [:cents_per_day(1_500_000)]
  expect values_of(:laytime, "LAYTIME{dots}5 DAYS") == [:minutes(5 * 1440)]
  expect values_of(:laytime, "LAYTIME{dots} .5 DAYS") == [:minutes(720)]
}

test "freight and commission aren't taken for demurrage" {
  recap = each(
    "FRT USD 25 DEM USD 12,000",
    "DEM USD 12,000 DHD USD 25 PMT",
    "ADDCOM ON FRT/DEM 3.75%, DEM USD 12,000",
    "ADDCOM ON FRT/DEM/DESP 3.75%, DEM USD 12,000",
    "DEM USD 12,000\nMT PACIFIC",
  )

  expect values_of(:demurrage, recap) == [:cents_per_day(1_200_000)]
}

test "a rate must be in the currency that was asked for" {
  expect scan("DEM €100", :eur).statements[0].value == :cents_per_day(10_000)
  expect scan("DEM 100", :eur).statements[0].value == :cents_per_day(10_000)
  expect scan("DEM $100", :eur).statements[0].value is :faulty(:wrong_unit, _)
  expect values_of(:despatch, "DEM/DESP EUR 200 / 100") is [:faulty(:wrong_unit, _)]
}

test "a rate that isn't exact cents per day is faulty" {
  (written, expected) = each(
    ("EUR 12,000", "wrong_unit"),
    ("$12,000 SGD PDPR", "wrong_unit"),
    ("USD 5/MT", "wrong_unit"),
    ("USD 70,000 PER WEEK", "wrong_unit"),
    ("USD 70,000\nPER VOYAGE", "wrong_unit"),
    ("USD 1.2 MIO", "wrong_unit"),
    ("72 HRS", "wrong_unit"),
    ("25% OF DEM", "wrong_unit"),
    ("USD 12.500", "unreadable"),
    ("USD 12 500", "unreadable"),
    ("USD 125OO", "unreadable"),
    ("12,000 XOF", "unreadable"),
    ("USD 10,000/12,000", "unreadable"),
    ("USD 1,000.005", "not_whole"),
    ("USD 99999999999999999999", "too_large"),
  )

  expect values_of(:despatch, "DESP {written}") is [:faulty(fault, _)] and fault.name == expected
}

const pieces: List<Str> = [
  "LAYTIME", "DEM", "DESP", "DHD", "HALF", "SHINC", "WWDSHEX", "BENDS", "NOT", "NO", "OF", "AND",
  "3", "24", "1/2", "12,500", "9/8", "-5", "K", "HRS", "DAYS", "USD", "€", "PER", "PDPR", "%", "/",
  ",", ".", "\n", "é", "ZQZ", "ZQZ",
]

test "an unknown word is never lost, however the words around it are jumbled" (
  steps: List<(u8, Bool)>,
) {
  var recap = ""
  for (piece, has_space) in steps {
    recap.add(pieces[Int(piece) % pieces.size])
    if has_space { recap.add(" ") }
  }

  found = scan(recap)
  expect found.unrecognised.sum(quote => quote.text.count("ZQZ")) == recap.count("ZQZ")
}

test "an unknown word that spoils a rate is reported too" {
  expect unrecognised_in("DEM12,500ZQZ, DESP USD 5 PER VOYAGE") == "ZQZ|VOYAGE"
}

test "DHD doesn't take a rate from the next line, or from another heading" {
  recap = each("DHD\nUS$ 200 DESPATCH", "DHD US$ 200 DESPATCH", "DHD\nUSD 200")
  expect values_of(:demurrage, recap).is_empty()
}

test "a rate before HD could be either rate, so it's listed" {
  expect values_of(:despatch, "USD 10,000 HD") == [:flag(:half_despatch)]
  expect values_of(:demurrage, "USD 10,000 HD").is_empty()
  expect unrecognised_in("USD 10,000 HD") == "USD|10,000"
}

test "a rate's period may come before its figure" {
  recap = each("demurrage per day pro rata USD 12,000", "DEM PDPR: 12,000", "DEM PHPR AT $500")
  expect values_of(:demurrage, recap) == [:cents_per_day(1_200_000)]
  expect flags_in(recap) == [:pro_rata]
  expect unrecognised_in(recap) == ""

  expect values_of(:demurrage, "DEM PDPR USD 500 PER HOUR") is [:faulty(:wrong_unit, _)]
  expect values_of(:demurrage, "DEM PDPR\n12. COMMISSION").is_empty()
}

test "a word that may start another clause, and changes nothing, is listed" {
  (after, listed) = each(
    ("\nDAILY", "DAILY"),
    ("\nDAILY HIRE USD 9,000", "DAILY|HIRE|USD|9,000"),
    (". A DAY LATER", "A DAY|LATER"),
    ("\nUSD ACCOUNT", "USD|ACCOUNT"),
    (" DAILY", ""),
    (" U.S.D. DAILY", ""),
    ("\nPER DAY", ""),
    ("\nPDPR", ""),
  )

  expect values_of(:demurrage, "DEM USD 15,000{after}") == [:cents_per_day(1_500_000)]
  expect unrecognised_in("DEM USD 15,000{after}") == listed
}

test "a heading is listed unless an amount or a term of its own is read for it" {
  (recap, listed) = each(
    ("DEM/DESP USD 12,000", "DESP"),
    ("DEM/DESP USD 12,000 PER WD", "DESP|WD"),
    ("DEM/DESP USD 12,000 PRO RATA, FD", ""),
    ("DEM\nSHINC", "DEM"),
    ("LAYTIME WORKING DAYS", "LAYTIME|WORKING DAYS"),
    ("NOR LAYTIME SHINC", "NOR|LAYTIME|SHINC"),
    ("LAYTIME:\nSHINC, DEM PDPR, DESP WTS", ""),
  )

  expect unrecognised_in(recap) == listed
}

// What a word is for. This is from README.md, and not from the vocabulary.
type Use =
  | heading(Term)
  | flag(Term)
  | figure
  // It says what's assumed of a rate anyway.
  | assumed
  // A part of an amount, which would be another amount with this word in its place.
  | unit(Str)
  | other

const uses: List<(Str, Use)> = [
  ("LAYTIME", :heading(:laytime)),
  ("DEM", :heading(:demurrage)),
  ("DESP", :heading(:despatch)),
  ("DHD", :flag(:despatch)),
  ("HD", :flag(:despatch)),
  ("FD", :flag(:despatch)),
  ("SHINC", :flag(:day_counting)),
  ("UU", :flag(:excepted_time)),
  ("PWWD", :flag(:kind_of_day)),
  ("WWD", :flag(:kind_of_day)),
  ("WD", :flag(:kind_of_day)),
  ("WTS", :flag(:despatch_basis)),
  ("REVERSIBLE", :flag(:reversibility)),
  ("PDPR", :flag(:pro_rata)),
  ("BENDS", :flag(:both_ends)),
  ("5", :figure),
  ("USD", :assumed),
  ("DAILY", :assumed),
  ("PER", :unit("PER WEEK")),
  ("DAYS", :unit("HRS")),
  ("RH", :unit("DAYS")),
  ("HRS", :unit("DAYS")),
  ("MINS", :unit("HRS")),
  ("HOURLY", :unit("DAILY")),
  ("K", :unit("MT")),
  ("EUR", :unit("USD")),
  ("MT", :unit("ZQZ")),
  ("NOT", :other),
  ("NOR", :other),
  ("FD&D", :other),
  ("ZQZ", :other),
]

// Words drawn one at a time would seldom make an amount.
const runs: List<Str> = [
  "DEM USD 5", "DEM 5", "DEM DESP USD 5", "DESP USD 5 PER", "USD 5", "LAYTIME 5 DAYS", "5 HRS", "5",
]

const gaps: List<Str> = [" ", " ", " ", " ", " ", " ", "\n", "\n", ". ", ", ", " / ", " AND "]

type Written { word: Str, use: Use, gap: Str }
type Draws = List<(u8, u8)> where it.size <= 8

fn written(words: Str, last_gap: Str) -> List<Written> {
  var all = words.words().map(word => {
    Written { word, use: uses.first_where(((known, _)) => known == word)?.1 else :other, gap: " " }
  })

  all[all.size - 1].gap = last_gap
  all
}

fn recap_with(words: [Written], at: Int, replacement: Str) -> Text {
  var recap = ""
  for index, each in words {
    recap.add("{if index == at { replacement } else { each.word }}{each.gap}")
  }

  recap
}

// Whether this word is listed, or else plays a part in a statement.
fn is_accounted_for(words: [Written], at: Int) -> Bool {
  // Only this word is in lower case, or has a 7, so it can be found in the quotes.
  mark = if words[at].use is :figure { "7" } else { words[at].word.lower_ascii() }
  found = scan(recap_with(words, at, mark))
  if found.unrecognised.any(quote => quote.text.contains(mark)) { return true }

  quoting = found.statements.filter(stated => stated.quote.text.contains(mark))
  is_quoted = not quoting.is_empty()
  match words[at].use {
    :heading(term) => quoting.any(stated => stated.term == term)
      or (is_quoted and is_changed_by(words, at, ""))
      or introduces_term(words, at, term)
    // A kind of day may just be a unit that spoils a rate, as in "DEM USD 5 WD".
    :flag(term) => quoting.any(stated => stated.term == term or stated.value is :faulty(_, _))
    :figure => is_quoted and is_changed_by(words, at, "6")
    :assumed => is_quoted and (shares_clause_with_figure(words, at) or is_changed_by(words, at, ""))
    :unit(rival) => is_quoted and is_changed_by(words, at, rival)
    :other => is_quoted and is_changed_by(words, at, "")
  }
}

fn is_changed_by(words: [Written], at: Int, replacement: Str) -> Bool {
  values_in(recap_with(words, at, replacement)) != values_in(recap_with(words, at, words[at].word))
}

fn values_in(recap: Str) -> List<(Term, Value)> {
  scan(recap).statements.map(stated => (stated.term, stated.value))
}

// Whether one of the heading's own terms comes next, and is read. In "DEM/DESP USD 5 PDPR / HD",
// the rate of demurrage comes between.
fn introduces_term(words: [Written], at: Int, heading: Term) -> Bool {
  is_paired = heading is :despatch and words.get(at - 1)?.word == "DEM"
  for next in at + 1..if is_paired { words.size } else { min(at + 2, words.size) } {
    mark = words[next].word.lower_ascii()
    statements = scan(recap_with(words, next, mark)).statements
    if statements.any(stated => stated.quote.text.contains(mark) and is_own(heading, stated)) {
      return true
    }
  }

  false
}

fn is_own(heading: Term, stated: Statement) -> Bool {
  if stated.value is not :flag(_) { return false }
  if heading is :laytime {
    stated.term is :day_counting | :kind_of_day | :excepted_time | :reversibility | :both_ends
  } else {
    stated.term is :despatch | :despatch_basis | :pro_rata | :both_ends
  }
}

fn shares_clause_with_figure(words: [Written], at: Int) -> Bool {
  figure = words[..at].find_last_where(each => each.use is :figure) else return true
  words[figure..at].all(each => each.gap is " " | " AND ")
    or words[at + 1..].first_items(3).any(each => each.use is :figure)
}

fn lost_words(words: [Written]) -> List<Text> {
  var lost = List<Text>()
  for at, each in words {
    if not is_accounted_for(words, at) { lost.push(recap_with(words, at, "<{each.word}>")) }
  }

  lost
}

test "a known word is either used or listed, however the words are jumbled" (draws: Draws) {
  choices = runs + uses.map(((word, _)) => word)
  words = draws.flat_map(((choice, gap)) => {
    written(choices[Int(choice) % choices.size], gaps[Int(gap) % gaps.size])
  })

  expect lost_words(words) == []
}

test "every word is used or listed, straight after each amount and each other word" {
  gap = each(" ", "\n", ". ")
  for before in runs + uses.map(((word, _)) => word) {
    for (word, _) in uses {
      expect lost_words(written(before, gap) + written(word, "")) == []
    }
  }
}
