import ./terms { Flag }

fn grouped(recap: Str) -> Text {
  phrases_of(recap).map(phrase => recap[phrase.start..phrase.finish]).join("|")
}

fn flags_in(recap: Str) -> List<Flag> { phrases_of(recap).flat_map(phrase => phrase.flags) }

test "the longest phrase wins, and may have fillers inside it" {
  expect grouped("desp at half the dem rate") == "desp at half the dem|rate"
  expect grouped("laytime saved, laytime 3") == "laytime saved|,|laytime|3"
  expect grouped("Sundays and holidays vary") == "Sundays|and|holidays|vary"
}

test "a phrase doesn't run on to the next line" {
  expect flags_in("NO DESPATCH") == [:free_despatch]
  expect flags_in("GEARED: NO\nDESPATCH USD 500").is_empty()
}

test "half despatch on working time saved has many spellings" {
  written = each(
    "half-despatch-working-time-saved",
    "Half dispatch on working time saved",
    "1/2 DESP W.T.S.",
    "DESP 50 PCT OF DEM ON LAYTIME SAVED",
    "HDWTS",
    "dhdlts",
  )

  expect flags_in(written) == [:half_despatch, :working_time_saved]
}

test "a word is split only if it's all abbreviations" {
  expect grouped("DHDATSBE WWDSSHEXUU") == "DHD|ATS|BE|WWD|SSHEX|UU"
  expect flags_in("DHDATSBE") == [:half_despatch, :all_time_saved, :both_ends]
  expect grouped("SHEXY HDPE BE") == "SHEXY|HDPE|BE"
  expect flags_in("SHEXY HDPE BE").is_empty()
}
