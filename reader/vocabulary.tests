import ./grouping { phrases_of }

test "every phrase in the vocabulary is read as one phrase, with the meaning of its row" {
  for (role, flags, listed) in rows {
    for written in listed.split('|') {
      found = phrases_of(written.lower_ascii()).map(phrase => (phrase.role, phrase.flags))
      expect (written, found) == (written, [(role, flags)])
    }
  }
}

test "every flag can be written" {
  flag = each(Flag.all)
  expect rows.any(((_, flags, _)) => flags.has(flag))
}

test "joined abbreviations split in only one way" {
  for piece in joinable {
    expect meanings.has(piece)
    expect joinable.count(other => other.starts_with(piece)) == 1
  }
}

// The proofs about terms that are set aside speak of these roles.
test "a day-counting term, UU or EIU plays no part in an amount" {
  for (role, flags, _) in rows {
    if flags.any(flag => flag.term is :day_counting | :excepted_time) { expect role is :flags_only }
  }
}
