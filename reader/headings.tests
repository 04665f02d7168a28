import ./grouping { phrases_of }

test "a dot loosens two headings only if the first may end a sentence" {
  (words, expected) = each(
    ("DEM/DESP", (Tie.usual, Tie.usual)),
    ("DEM./DESP.", (Tie.usual, Tie.dotted)),
    ("DEM. DESP", (Tie.usual, Tie.loose)),
    ("DESP/DEM", (Tie.loose, Tie.loose)),
    ("DEMURRAGE. DESPATCH", (Tie.usual, Tie.broken)),
  )

  phrases = phrases_of(words)
  pair = heading_pair(phrases) else panic("each is a pair")
  expect (pair.tie(phrases, false), pair.tie(phrases, true)) == expected
}
