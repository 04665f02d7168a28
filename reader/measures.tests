import ./grouping { phrases_of }

test "the four tests for money differ as the table says" {
  (words, expected) = each(
    ("USD 500", (true, true, true, true)),
    ("500", (true, true, true, false)),
    ("8,000 MT", (true, false, false, false)),
    ("21 PMT", (true, false, true, false)),
    ("2 SB", (true, true, false, false)),
    ("PD USD 500", (false, false, true, false)),
    ("72 HRS", (false, false, false, false)),
  )

  phrases = phrases_of(words)
  expect expected
    == (
      may_be_sum_at(phrases, 0),
      looks_like_sum_at(phrases, 0),
      sum_size(phrases) is not none,
      currency_sum_size(phrases) is not none,
    )
}

test "a later amount is ruled out by what it measures, and one beside a heading by its unit" {
  (words, expected) = each(
    ("DEM USD 500", (false, false)),
    ("DEM 72 HRS", (true, true)),
    ("DEM USD 21 PMT", (true, true)),
    ("DEM USD 21 PER MT", (true, false)),
    ("DEM USD 900 WEEKLY", (false, true)),
    ("LAYTIME 72 HRS", (false, false)),
    ("LAYTIME 8,000 MT", (true, true)),
    ("LAYTIME USD 21", (true, false)),
  )

  phrases = phrases_of(words)
  amount = phrases[1..]
  expect expected
    == (measures_something_else(phrases[0], amount), has_foreign_unit(phrases[0], amount))
}
