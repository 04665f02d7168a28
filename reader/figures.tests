test "a figure reads back as it was written" (whole: Count, hundredths: u8) {
  cents = Int(hundredths) % 100
  written = each("{whole}", whole.with_commas(), whole.with_commas().replace(",", "'"))
  expect parse_figure("{written}.{cents.zero_pad(2)}")
    == Figure { whole, billionths: cents * 10_000_000 }
}

expect parse_figure(".5") == Figure { whole: 0, billionths: 500_000_000 }
expect parse_figure("072.000000000000000000000000") == Figure { whole: 72, billionths: 0 }
expect parse_figure("1.0000000001") fails :not_whole
expect parse_figure("9223372036854775808") fails :too_large

test "a figure that could mean more than one number is refused" {
  written =
    each("12,5", "0,500", "1234,567", "12.500,00", "1.2.3", "12 500", "48/72", "72-96", "-5")
  expect parse_figure(written) fails :unreadable
}

expect parse_figure("") fails :unreadable
expect may_be_thousands("12.500")
expect not may_be_thousands(each("12.50", "12,500.000", "12500"))
