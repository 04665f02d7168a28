// What a reading for an end notes on each phrase. In any other reading, nothing is noted.

import ./pairs { FigurePair }
import ./terms { End, Term }

// A name for both ends holds the one that it names first.
pub type Name = one(End) | both(End)

pub fn Name.owner(self) -> End? {
  if self is :one(end) { end } else { none }
}

pub type Heading = Term where it is :laytime | :demurrage | :despatch

// The fields are in the order that they're set. passes.stet says why the passes run in that order.
pub data EndMarks {
  // From `join_names`.
  name: Name? = none,
  // Its figures, if it's a pair such as "36/48". Few phrases are, so this takes little room.
  pair: Box<FigurePair>? = none,

  // From `mark_rate_pairs`. Whether it's a slash inside a pair of rates, or between their headings.
  is_in_pair: Bool = false,

  // From `mark_owners`. The end that its clause is for, unless that's both. A later pass only moves
  // words that run over two clauses: "DEM / HD" to the second, and a tonnage to its figure's.
  owner: End? = none,
  // Whether nothing that's read from earlier phrases may go on to this one.
  is_barrier: Bool = false,

  // From `share_flags`, and from `mark_headings` for a DHD that covers the other end. Whether its
  // flags are for both ends, whatever its owner is.
  shares_flags: Bool = false,

  // From `mark_headings`. The headings that the amount which starts here has from the other end's
  // clause. A tonnage then loses its heading.
  heading: Heading? = none,
  second_heading: Heading? = none,
  // Whether the other end's word for another matter covers the clause from here on.
  is_other_matters: Bool = false,

  // From `mark_second_sums`. Whether the last name in its clause, up to here, is for both ends.
  follows_both: Bool = false,
  // Whether the next slash on its line is straight before a sum that has no heading.
  precedes_second_sum: Bool = false,
}
