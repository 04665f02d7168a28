import ./terms { Flag }

fn flags_in(recap: Str) -> List<Flag> {
  scan(recap).statements.filter_map(stated => if stated.value is :flag(flag) { flag } else { none })
}

fn unrecognised_in(recap: Str) -> Text {
  scan(recap).unrecognised.map(quote => quote.text).join("|")
}

test "flags are stated in order, with the words that gave them" {
  expect scan("shex/uu\nHalf Desp").statements == [
    Statement { term: :day_counting, value: :flag(:shex), quote: Quote { text: "shex", line: 1 } },
    Statement {
      term: :excepted_time,
      value: :flag(:unless_used),
      quote: Quote { text: "uu", line: 1 },
    },
    Statement {
      term: :despatch,
      value: :flag(:half_despatch),
      quote: Quote { text: "Half Desp", line: 2 },
    },
  ]
}

test "everything that isn't recognised is reported as it was written, each time" {
  expect unrecognised_in("wibon/SHINC; C/P Gencon94 and 2.5% WIBON")
    == "wibon|C/P|Gencon94|2.5%|WIBON"
  expect scan("SHINC\n\nFIOST").unrecognised == [Quote { text: "FIOST", line: 3 }]
  expect scan(" ,/\n") == Scan { statements: [], unrecognised: [] }
}

test "a negated term is reported, and not read" {
  recap = each("NOT SHINC", "NO DHD", "non-shex", "NOT\nSHINC", "NOT TO BE REVERSIBLE")
  expect flags_in(recap).is_empty()
  expect unrecognised_in(recap) == recap
}

test "a NO that ends its clause negates nothing" {
  expect flags_in(each("GEARED: NO\nSHINC", "GEARED: NO, SHINC")) == [:shinc]
}

test "a word that could be about something else is read only where it can't be" {
  expect flags_in("WTS BENDS") == [:working_time_saved, :both_ends]
  expect flags_in("1SB BENDS, HIRE PDPR, PAYABLE IN 3 WORKING DAYS").is_empty()
  expect flags_in("LOAD 8,000 MT PER WWD SHEX") == [:weather_working_days, :shex]
}
