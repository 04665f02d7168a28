import ./grouping { phrases_of }

test "an amount may have its own heading, and still not be read for it" {
  (words, has_heading, is_read) = each(
    ("USD 500 FOR DEM", true, true),
    ("72 HRS LAYTIME", true, true),
    ("USD 250 PRO RATA DESPATCH", true, false),
    ("PER DAY USD 500 DEM", true, false),
    ("500 DEM", true, false),
    ("USD 500\nFOR DEM", false, true),
    ("USD 500 HD", false, false),
    ("72 HRS DEM", false, false),
  )

  phrases = phrases_of(words)
  expect has_own_heading(phrases) == has_heading
  expect (amount_before_heading(phrases, :usd) is not none) == is_read
}

test "a heading is spare unless it has a sum within reach" {
  (words, expected) = each(
    ("DESP", (true, true)),
    ("DESP USD 250", (false, false)),
    ("DESP\nUSD 250", (false, true)),
    ("DESP\nUSD 450,000 FREIGHT", (true, true)),
    ("DESP 2.5% COMM", (false, true)),
    ("DHD", (false, false)),
  )

  phrases = phrases_of(words)
  expect expected
    == (is_spare_heading(phrases, :any_line), is_spare_heading(phrases, :its_sentence))
}
