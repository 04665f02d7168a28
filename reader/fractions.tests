import ./grouping { phrases_of }

test "only the fraction of a mixed time is set aside" {
  expect phrases_of("2 1/2 DAYS").map(phrase => phrase.role)
    == [:figure, :unknown(:mixed_number), :time(:days)]
  expect phrases_of("USD 500 2/3 DAYS")[2].role is :figure
}
