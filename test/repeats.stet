// What the scripts that read large recaps share. This has no main, so it's no script itself.

import recap { End, Terms, read, read_end }

// Some words to repeat, and how many unrecognised entries and conflicting statements each leaves.
pub type Piece = (Str, Int, Int)

// Reads `terms` and then each piece, many times over, for an end if it's given one. Returns whether
// the record is always the expected one, and the lists are as long as the piece says.
pub fn reads_each<R: Terms + Equal>(
  terms: Str,
  pieces: [Piece],
  repeats: Size,
  end: End?,
  expected: R,
) -> Bool {
  for (piece, unrecognised, disputes) in pieces {
    text = "{terms}\n{piece.repeat(repeats)}"
    reading = if end is some(own) { read_end<R>(text, own) } else { read<R>(text) }
    is_right = reading.terms == expected
      and reading.unrecognised.size == unrecognised * repeats
      and reading.conflicts.sum(conflict => conflict.others.size) == disputes * repeats
    if not is_right {
      Log.line("wrong reading for {piece}")
      return false
    }
  }

  true
}
