// Rule 13: a flag takes its default only where the recap leaves the matter open.

import recap { End, Quote, RuleError, Terms, read, read_end }

data House {
  laytime: Int? = none,
  demurrage: Int? = none,
  despatch: Int? = none,
  is_shex: Bool = true,
  is_unless_used: Bool = true,
  is_wibon: Bool = true,
  is_pro_rata: Bool = false,
  is_reversible: Bool? = false,
}

House is Terms {
  may build
  laytime as :laytime(:minutes)
  demurrage as :demurrage(:cents_per_day)
  despatch as :despatch(:cents_per_day)
  is_shex as :flag(:shex)
  is_unless_used as :flag(:unless_used)
  is_wibon as :abbreviation("WIBON")
  is_pro_rata as :flag(:pro_rata)
  is_reversible as :flag(:reversible)
}

fn words(quotes: [Quote]) -> Text { quotes.map(quote => quote.text).join("|") }

// Loading comes first.
fn ends(text: Str) -> (House, House) {
  (read_end<House>(text, :loading).terms, read_end<House>(text, :discharging).terms)
}

test "a flag that the recap leaves open takes its default, which isn't listed" {
  reading = read<House>("LAYTIME 72 HRS\nDEM USD 12,000")
  expect reading.terms == House { laytime: 4320, demurrage: 1_200_000 }
  expect reading.terms.is_reversible == some(false)
  expect reading.unrecognised.is_empty() and reading.unasked.is_empty()
  expect reading.conflicts.is_empty()
  expect read<House>("").terms == House {}
}

test "a flag that the recap states is set, whatever its default" {
  reading = read<House>("LAYTIME 72 HRS SHEX REVERSIBLE\nWIBON\nDEM USD 12,000 PDPR")
  expect reading.terms
    == House { laytime: 4320, demurrage: 1_200_000, is_pro_rata: true, is_reversible: true }
  expect reading.unrecognised.is_empty() and reading.unasked.is_empty()
  expect reading.conflicts.is_empty()
}

test "another flag on its row rules a default out, with no conflict" {
  counting = each("SHINC", "SSHEX", "FHINC")
  reading = read<House>("{counting} EIU")
  expect reading.terms == House { is_shex: false, is_unless_used: false }
  expect words(reading.unasked) == "{counting}|EIU"
  expect reading.conflicts.is_empty()
}

data Sparing { laytime: Int?, is_shex: Bool = false }

Sparing is Terms {
  may build
  laytime as :laytime(:minutes)
  is_shex as :flag(:shex)
}

test "another matter's term leaves the flag open" {
  text = "LAYTIME 72 HRS\nNOR ATDN SHEX"
  house = read<House>(text)
  sparing = read<Sparing>(text)
  expect house.terms == House { laytime: 4320 }
  expect sparing.terms == Sparing { laytime: 4320, is_shex: false }
  expect words(house.unrecognised) == "NOR|ATDN|SHEX" and sparing.unrecognised == house.unrecognised
  expect house.conflicts.is_empty() and sparing.conflicts.is_empty()

  expect read<House>(each("NOR SHINC EIU", "NOR NOT SHEX", "SUBS SHEXUU: NO")).terms == House {}
}

test "a flag that the recap says no to doesn't take its default" {
  no = each("#: NO", "NOT #", "NO #", "NON-#", "NOT TO BE\n#", "#: no, NOR SHINC")
  expect read<House>(no.replace("#", "SHEX")).terms == House { is_shex: false }
  expect read<House>(no.replace("#", "UNLESS USED")).terms == House { is_unless_used: false }
  expect read<House>(no.replace("#", "W.i.b.o.n")).terms == House { is_wibon: false }
}

test "a no to anything else leaves the flag open" {
  text = each("SHINC: NO", "NOT EIU", "WIPON: NO", "NO WIBONS", "NO WIBON2", "GEARED: NO\nNOT")
  expect read<House>(text).terms == House {}
}

test "a no goes by the words alone" {
  expect not read<House>("IN BERTH OR NOT (WIBON)").terms.is_wibon
  expect read<Keen>("FREIGHT NOT PRO RATA") fails recap.FieldError { field: "is_pro_rata", .. }
  expect read<House>(each("SUNDAYS TO COUNT", "BERTH CHARTER")).terms == House {}
}

type Agreed = Bool where it

data Keen { is_reversible: Bool? = true, is_gencon: Bool? = true, is_pro_rata: Agreed = true }

Keen is Terms {
  may build
  is_reversible as :flag(:reversible)
  is_gencon as :abbreviation("GENCON94")
  is_pro_rata as :flag(:pro_rata)
}

test "after a no, an optional or refined flag is read as it is with no default" {
  expect read<Keen>("").terms == Keen {}
  expect read<Keen>("REVERSIBLE: NO").terms == Keen { is_reversible: false }
  expect read<Keen>("NOT TO BE REVERSIBLE").terms == Keen { is_reversible: none }
  expect read<Keen>(each("GENCON94: NO", "NOT GENCON94")).terms == Keen { is_gencon: none }
  expect read<Keen>("DEM USD 5 PDPR: NO") fails recap.FieldError { field: "is_pro_rata", .. }
}

data Berth {
  laytime: Int?,
  is_shex: Bool = true,
  is_unless_used: Bool = true,
  is_wibon: Bool? = false,
}

Berth is Terms {
  may build
  laytime as :laytime(:minutes)
  is_shex as :flag(:shex)
  is_unless_used as :flag(:unless_used)
  is_wibon as :abbreviation("WIBON")
}

test "what's said only of the other end leaves the matter open" {
  text = "LOAD 2 DAYS WIBON\nDISCH 3 DAYS"
  loading = read_end<Berth>(text, :loading)
  discharging = read_end<Berth>(text, :discharging)
  expect loading.terms == Berth { laytime: 2880, is_wibon: true }
  expect discharging.terms == Berth { laytime: 4320, is_wibon: some(false) }
  expect words(discharging.unasked) == "LOAD 2 DAYS|WIBON"
  expect loading.conflicts.is_empty() and discharging.conflicts.is_empty()

  expect ends(each("DISCH SHINC", "DISCH NOT SHEX", "SHEX AT DISPORT: NO"))
    == (House {}, House { is_shex: false })
  expect ends(each("LOAD WIBON: NO", "NO WIBON AT LOADPORT"))
    == (House { is_wibon: false }, House {})
}

test "a no for both ends keeps each from its default" {
  refused = House { is_shex: false, is_wibon: false }
  expect ends(each("SHEX: NO\nWIBON: NO", "LOAD NOT SHEX NO WIBON BENDS")) == (refused, refused)
  expect ends("WIBON: NO\nLOAD WIBON") == (House {}, House { is_wibon: false })
}

data Strict { demurrage: Int?, is_wibon: Bool = true, is_pro_rata: Bool = false }
  where not (is_wibon and is_pro_rata)

Strict is Terms {
  may build
  demurrage as :demurrage(:cents_per_day)
  is_wibon as :abbreviation("WIBON")
  is_pro_rata as :flag(:pro_rata)
}

test "the record's rules are tested with the defaults in it" {
  expect read<Strict>("DEM USD 12,000").terms == Strict { demurrage: 1_200_000 }
  expect read<Strict>("DEM USD 12,000 PDPR") fails RuleError {
    fields: ["is_wibon", "is_pro_rata"],
    ..,
  }

  expect read_end<Strict>("DEM USD 12,000 PDPR", each(End.all)) fails RuleError { .. }
}
