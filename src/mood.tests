fn after(beats: Int) -> Mood {
  var mood = Mood.giggling(Giggle.new(0))
  for _ in 0..beats { mood = mood.a_beat_later() }
  mood
}

test "a giggle that's left alone runs its course in seven seconds" {
  expect after(each(0, 7)).giggle()?.stage == :quiver
  expect after(each(8, 37)).giggle()?.stage == :titter
  expect after(each(38, 49)).giggle()?.stage == :burst
  expect after(each(50, 69)).giggle()?.stage == :wheeze
}

test "the guest is then stony for twenty seconds" {
  expect after(70) == :stony(200) and after(269) == :stony(1)
  expect after(270) == :calm and after(271) == :calm
}
