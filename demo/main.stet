// Reads a recap from standard input, and prints its terms and whatever needs a second look.

import io
import recap

type Laytime = Int where 12 <= it <= 240
type DailyRate = Int where 0 <= it <= 10_000_000

data Fixture {
  laytime: Laytime,
  demurrage: DailyRate,
  despatch: DailyRate?,
  is_shinc: Bool,
  is_shex: Bool,
  is_working_time_saved: Bool,
  is_wibon: Bool,
}

Fixture is recap.Terms {
  may build
  laytime as :laytime(:hours)
  demurrage as :demurrage(:cents_per_day)
  despatch as :despatch(:cents_per_day)
  is_shinc as :flag(:shinc)
  is_shex as :flag(:shex)
  is_working_time_saved as :flag(:working_time_saved)
  is_wibon as :abbreviation("WIBON")
}

// A conflict means that the record may hold the wrong one of two values, so it isn't a success.
fn main() -> u8 {
  reading = recap.read<Fixture>(io.read_stdin().utf8_lossy())
  Console.print("{reading.terms}")
  Console.print("Not recognised: {listed(reading.unrecognised)}")
  Console.print("No field for: {listed(reading.unasked)}")
  for conflict in reading.conflicts {
    Console.print("Conflict: kept {listed([conflict.kept])} over {listed(conflict.others)}")
  }

  if reading.conflicts.is_empty() { 0 } else { 1 }
}

fn listed(quotes: [recap.Quote]) -> Text {
  if quotes.is_empty() { return "nothing" }
  quotes.map(quote => "{quote.text} (line {quote.line})").join(", ")
}
