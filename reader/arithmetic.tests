test "a fraction of a day is counted exactly, or refused" {
  expect scale(Figure { whole: 2, billionths: 500_000_000 }, TimeUnit.days.in_minutes) == 3600
  expect scale(
    Figure { whole: 3, billionths: 330_000_000 },
    TimeUnit.days.in_minutes,
  ) fails :not_whole
}

test "an amount that overflows is refused" {
  expect scale(Figure { whole: Int.max_value(), billionths: 0 }, 1) == Int.max_value()
  expect scale(Figure { whole: Int.max_value(), billionths: 0 }, 60) fails :too_large
  expect scale(
    Figure { whole: Int.max_value() / 100, billionths: 990_000_000 },
    100,
  ) fails :too_large
}

expect in_unit(4320, TimeUnit.hours.in_minutes) == 72
expect in_unit(90, TimeUnit.hours.in_minutes) is none
expect in_unit(1_250_000, RateUnit.dollars_per_day.in_cents) == 12_500

expect half_rate(1_250_000) == 625_000
expect half_rate(1_250_001) == 625_000
expect half_rate(1) == 0
