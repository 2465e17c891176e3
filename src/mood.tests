fn after(beats: Int) -> Mood {
  var mood = Mood.giggling(Giggle.new(0))
  for _ in 0..beats { mood = mood.a_beat_later() }
  mood
}

test "a giggle that's left alone runs its course in seven seconds" {
  expect after(each(0, 7)).giggle()?.stage == :quiver
  expect after(each(8, 37)).giggle()?.stage == :titter
  expect after(each(38, 49)).giggle()?.stage == :burst
  expect after(each(50, 69)).giggle()?.stage == :wheeze
}

test "the guest is then stony for twenty seconds" {
  expect after(70) == :stony(200) and after(269) == :stony(1)
  expect after(270) == :calm and after(271) == :calm
}

fn at_stage(stage: Stage) -> Giggle { Giggle.new(0).entering(stage) }

test "a nudge brings on the burst, once" {
  nudged = at_stage(each(:quiver, :titter, :wheeze, :held)).after(:nudge) else panic("it's refused")
  expect nudged.stage == :burst and nudged.left == 12
  expect nudged.entering(:wheeze).after(:nudge) is none
  expect at_stage(each(:burst, :snort)).after(:nudge) is none
}

test "a stifle is silent if it's in time, and a snort if it's late" {
  expect at_stage(each(:quiver, :titter)).after(:stifle)?.stage == :held
  expect at_stage(:burst).after(:stifle)?.stage == :snort
  expect at_stage(each(:wheeze, :held, :snort)).after(:stifle) is none
}

test "no tricks keep one guest going for more than 12.5 seconds" (tricks: List<(u8, Trick)>) {
  var mood = after(0)
  for beat in 0..125 {
    for (when, trick) in tricks {
      if when % 125 == beat and mood.giggle()?.after(trick) is some(next) { mood = :giggling(next) }
    }

    mood = mood.a_beat_later()
  }

  expect mood is :stony(_)
}
