#!/bin/sh
# Each whole program in README.md has to print the indented lines that follow it.
set -eu

mkdir -p tmp
folder=$(mktemp -d tmp/readme_XXXXXX)
trap 'rm -rf "$folder"' EXIT

# Inside this project, the package is imported with no scope.
awk -v folder="$folder" '
  $0 == "import desk/recap" { name = folder "/example" ++count; part = "code"; $0 = "import recap" }
  part == "code" && $0 == "```" { part = "output"; next }
  part == "code" { print > (name ".stet") }
  part == "output" && sub(/^    /, "") { print > (name ".txt"); next }
  part == "output" && $0 != "" { part = "" }
' README.md

for program in "$folder"/example*.stet; do
  stet build "$program" --dev -o "$folder/program"
  "$folder/program" | diff "${program%.stet}.txt" -
done
