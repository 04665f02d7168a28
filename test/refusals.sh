#!/bin/sh
# A mistake in a record has to stop its program's build, and say what's wrong.
set -eu

mkdir -p tmp
folder=$(mktemp -d tmp/refusals_XXXXXX)
trap 'rm -rf "$folder"' EXIT

# Builds a program whose record has laytime and more fields, given those fields and their notes.
build() {
  rm -f "$folder/program"
  cat > "$folder/program.stet" <<PROGRAM
import recap

data Fixture { laytime: Int, $1 }

Fixture is recap.Terms {
  may build
  laytime as :laytime(:hours)
  $2
}

fn main() { Console.print("{recap.read<Fixture>("72 HRS SHINC").terms}") }
PROGRAM
  stet build "$folder/program.stet" --dev -o "$folder/program" > "$folder/log" 2>&1
}

fail() {
  echo "$1" >&2
  cat "$folder/log" >&2
  exit 1
}

refused() {
  if build "$1" "$2" || [ -e "$folder/program" ]; then fail "'$1' with '$2' was built"; fi
  grep -qF "$3" "$folder/log" || fail "'$1' with '$2' wasn't refused with: $3"
}

# With no mistake, the same program builds and runs.
build 'extra: Bool' 'extra as :flag(:shinc)' || fail "a good record wasn't built"
[ "$("$folder/program")" = 'Fixture { laytime: 72, extra: true }' ] || fail "it wasn't filled"

refused 'extra: Bool' '' 'extra needs a note'
refused 'extra: Int = 0' '' 'extra needs a note'
refused 'extra: Bool' 'extra as :laytime(:hours)' "extra asks for a number, so it can't be a Bool"
refused 'extra: Bool?' 'extra as :despatch(:cents_per_day)' 'extra asks for a number'
refused 'extra: Int' 'extra as :flag(:shinc)' 'extra asks for a flag, so it has to be a Bool'
refused 'extra: u8?' 'extra as :abbreviation("WIBON")' 'extra asks for a flag'
refused 'extra: Text' 'extra as :laytime(:hours)' 'A field can be an Int'
refused 'extra: F64' 'extra as :demurrage(:cents_per_day)' 'A field can be an Int'
refused 'one: Bool = true, extra: Bool? = true' 'one as :flag(:shinc)
  extra as :flag(:shex)' "extra can't be true by default, since :shinc is"
refused 'one: Bool = true, extra: Bool = true' 'one as :flag(:unless_used)
  extra as :flag(:even_if_used)' "extra can't be true by default, since :unless_used is"
refused 'extra: Bool' 'extra as :abbreviation("SHINC")' 'extra has to ask for one word'
refused 'extra: Bool' 'extra as :abbreviation("WD")' 'extra has to ask for one word'
