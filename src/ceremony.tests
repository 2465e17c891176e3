const awards = Ceremony.awards

expect beat_length * beats_per_second == 1s
expect clock(awards.total_beats()) == "2:36"  // There are 39 lines of four seconds each.
expect clock(659) == "1:05"

test "each part begins when the last line of the one before it ends" {
  expect awards.part_at(0).title == "The Procession"
    and awards.part_at(119).title == "The Procession"
  expect awards.part_at(120).title == "The President's Welcome"
  expect awards.part_at(awards.total_beats() - 1).title == "The Finale"
}

test "a gaffe is funny from when it has all been said until the next line" {
  expect awards.words_at(89) == "One pair of w" and not awards.is_funny(99)
  expect awards.words_at(100) == "One pair of waders squeaks." and awards.is_funny(100)
  expect awards.is_funny(119) and not awards.is_funny(120) and not awards.is_funny(79)
}

test "the more daring a part is, the less it covers" {
  program = programs[Int(each(Ceremony.all))]
  for a in program {
    for b in program {
      if a.kind.daring > b.kind.daring { expect a.cover < b.cover }
    }
  }
}

test "every line fits on the screen" {
  expect scripts[Int(each(Ceremony.all))].all(((_, spoken)) => spoken.text.size <= 76)
}
