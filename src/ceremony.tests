const awards = Ceremony.awards

expect beat_length * beats_per_second == 1s
expect clock(awards.total_beats()) == "2:36"  // There are 39 lines of four seconds each.
expect clock(659) == "1:05"

test "each part begins when the last line of the one before it ends" {
  expect awards.part_at(0).title == "The Procession"
    and awards.part_at(119).title == "The Procession"
  expect awards.part_at(120).title == "The President's Welcome"
  expect awards.part_at(awards.total_beats() - 1).title == "The Finale"
}

test "a gaffe is funny from when it has all been said until the next line" {
  expect awards.words_at(89) == "One pair of w" and not awards.is_funny(99)
  expect awards.words_at(100) == "One pair of waders squeaks." and awards.is_funny(100)
  expect awards.is_funny(119) and not awards.is_funny(120) and not awards.is_funny(79)
}

test "the more daring a part is, the less it covers" {
  parts = each(Ceremony.all).program.parts
  for a in parts {
    for b in parts {
      if a.kind.daring > b.kind.daring { expect a.cover < b.cover }
    }
  }
}

test "every line fits on the screen" {
  expect each(Ceremony.all).program.cues.all(cue => cue.line.text.size <= 76)
}

fn outline(ceremony: Ceremony) -> Text {
  ceremony.program.parts.map(part => "{part.kind.name} {part.cover}×{part.lines.size}").join(", ")
}

test "the wedding and the funeral have these parts, covers and numbers of lines" {
  expect outline(:wedding)
    == "music 20×3, speech 12×4, silence 6×2, music 18×3, speech 10×4, silence 5×3, "
      + "applause 30×2, speech 9×4, silence 4×3, applause 36×2"
  expect outline(:funeral)
    == "music 16×3, speech 10×4, silence 5×3, music 18×3, speech 8×5, silence 4×3, "
      + "music 16×3, speech 7×4, silence 3×4, music 24×2"
  expect clock(Ceremony.wedding.total_beats()) == "2:00"
  expect clock(Ceremony.funeral.total_beats()) == "2:16"
}

test "their gaffes are the second line of each speech and silence" {
  for part in each(Ceremony.wedding, Ceremony.funeral).program.parts {
    for index, spoken in part.lines {
      expect spoken.is_gaffe == (index == 1 and part.kind is :speech | :silence)
    }
  }
}

test "a gaffe leaves room on its line for the call to nudge" {
  for cue in each(Ceremony.all).program.cues {
    if cue.line.is_gaffe { expect "  {cue.line.text}  ** Nudge now! **".size <= 80 }
  }
}

test "no two parts share a title, which is how the strip tells them apart" {
  titles = Ceremony.all.flat_map(ceremony => ceremony.program.parts.map(part => part.title))
  expect Set.of(titles).size == titles.size
}
