import system { FakeStdin, FakeStdout }

const sample: Str = embed "recap.txt"

fn run(input: Str) -> (u8, Text) {
  var stdout = FakeStdout.new()
  code = with Console = edit stdout, Stdin = FakeStdin.new(input) { main() }
  (code, stdout.out.utf8_lossy())
}

test "the sample recap is read" {
  (code, printed) = run(sample)
  expect code == 0
  expect printed.lines() == [
    "Fixture \{ laytime: 84, demurrage: 1250025, despatch: some(625012), is_shinc: false, "
      + "is_shex: true, is_working_time_saved: true, is_wibon: true }",
    "Not recognised: NOR (line 1), WIPON (line 1)",
    "No field for: WWD (line 1), UU (line 1), PDPR (line 2), BENDS (line 2)",
  ]
}

test "a conflict is printed, and isn't a success" {
  (code, printed) = run("72 HRS SHINC DEM 9,000\nSHEX")
  expect code == 1
  expect printed.ends_with("Conflict: kept SHINC (line 1) over SHEX (line 2)\n")
}
