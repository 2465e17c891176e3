fn after(beats: Int) -> Mood {
  var mood = Mood.giggling(Giggle.new(0))
  for _ in 0..beats { mood = mood.a_beat_later() }
  mood
}

test "a giggle that's left alone runs its course in seven seconds" {
  expect after(each(0, 7)).giggle()?.stage == :quiver
  expect after(each(8, 37)).giggle()?.stage == :titter
  expect after(each(38, 49)).giggle()?.stage == :burst
  expect after(each(50, 69)).giggle()?.stage == :wheeze
}

test "the guest is then stony for twenty seconds" {
  expect after(70) == :stony(200) and after(269) == :stony(1)
  expect after(270) == :calm and after(271) == :calm
}

fn at_stage(stage: Stage) -> Giggle { Giggle.new(0).entering(stage) }

test "a nudge brings on the burst, once" {
  nudged = at_stage(each(:quiver, :titter, :wheeze, :held)).after(:nudge) else panic("it's refused")
  expect nudged.stage == :burst and nudged.left == 12
  expect nudged.entering(:wheeze).after(:nudge) is none
  expect at_stage(each(:burst, :snort)).after(:nudge) is none
}

test "a stifle is silent if it's in time, and a snort if it's late" {
  expect at_stage(each(:quiver, :titter)).after(:stifle)?.stage == :held
  expect at_stage(:burst).after(:stifle)?.stage == :snort
  expect at_stage(each(:wheeze, :held, :snort)).after(:stifle) is none
}

// Plays each trick at its beat, and returns the mood after `beats` of them.
fn after_tricks(beats: Int, tricks: [(u8, Trick)]) -> Mood {
  var mood = after(0)
  for beat in 0..beats {
    for (when, trick) in tricks {
      if when % beats == beat and mood.giggle()?.after(trick) is some(next) {
        mood = :giggling(next)
      }
    }

    mood = mood.a_beat_later()
  }

  mood
}

test "no tricks keep one guest going for more than 13.4 seconds" (tricks: List<(u8, Trick)>) {
  expect after_tricks(134, tricks) is :stony(_)
}

test "a stifle, a nudge and a stifle, each at the last moment, last for all of that" {
  tricks: List<(u8, Trick)> = [(37, :stifle), (91, :nudge), (102, :stifle)]
  expect after_tricks(133, tricks) is :giggling(_) and after_tricks(134, tricks) == :stony(200)
}

test "holding it in lasts 35 beats and a snort 12, and both end in a wheeze" {
  (stage, beats) = each((Stage.held, 35), (Stage.snort, 12))
  var mood = Mood.giggling(at_stage(stage))
  for _ in 0..beats { mood = mood.a_beat_later() }
  expect mood == :giggling(at_stage(:wheeze))
}
