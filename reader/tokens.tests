fn spellings(recap: Str) -> Text { tokenize(recap).map(token => token.spelling).join("|") }

test "words, figures and symbols are cut apart, with or without spaces" {
  expect spellings("dem:usd12,500.50/day") == "DEM|USD|12,500.50|/|DAY"
  expect spellings("72hrs (shinc), €9k") == "72|HRS|SHINC|,|€|9|K"
  expect spellings("half-despatch\u{a0}wts") == "HALF|DESPATCH|WTS"
}

test "initials stay together" {
  expect spellings("c/p P&I w.t.s. owner's São") == "C/P|P&I|WTS|OWNER'S|SãO"
  expect spellings("SHINC/SHEX A/SHEX") == "SHINC|/|SHEX|A|/|SHEX"
}

test "a figure is never cut into smaller ones" {
  figure = each("48/72", "72-96", "12.500,00", "12 500", "12'500", "3½", "-5", ".5", "6:30")
  expect spellings("X {figure} Y") == "X|{figure}|Y"
}

test "a dash or a dot that's only punctuation isn't part of a figure" {
  expect spellings("DEM-500 DEM.500 DEM - 500.-\n -72 HRS") == "DEM|500|DEM|500|DEM|500|72|HRS"
  expect spellings("12,500 120 HRS") == "12,500|120|HRS"
}

test "a token knows its line, and whether it starts a clause" {
  tokens = tokenize("AA BB\r\n\r\nCC. DD EE")
  expect tokens.map(token => token.line) == [1, 1, 3, 3, 3]
  expect tokens.map(token => token.starts_clause) == [true, false, true, true, false]
}

test "every letter and digit is in exactly one token" (recap: Text) {
  var covered = "", finish = 0
  for token in tokenize(recap) {
    expect finish <= token.start < token.finish
    covered.add(recap[token.start..token.finish])
    finish = token.finish
  }

  expect covered.bytes.filter(byte => byte.is_letter() or byte.is_digit())
    == recap.bytes.filter(byte => byte.is_letter() or byte.is_digit())
}
