// The course of a giggle in one guest, from the first quiver to a stony recovery.

// Lengths of time are in beats.
pub const recovery_time = 200

pub table Stage | length: Size | noise: Size | is_catching: Bool {
  quiver        | 8            | 1           | false
  titter        | 30           | 2           | true
  burst         | 12           | 4           | true
  wheeze        | 20           | 1           | false
}

// `laugh` is the giggle's position in the hall's record, and `left` is what remains of this stage.
pub data Giggle { laugh: Size, stage: Stage, left: Size }

pub type Mood = calm | giggling(Giggle) | stony(left: Size)

pub fn Giggle.new(laugh: Size) -> Giggle {
  Giggle { laugh, stage: :quiver, left: Stage.quiver.length }
}

table stage_after(stage: Stage) -> Stage? {
  :quiver => :titter
  :titter => :burst
  :burst  => :wheeze
  :wheeze => none
}

fn Giggle.entering(self, stage: Stage) -> Giggle { Giggle { ..self, stage, left: stage.length } }

pub fn Mood.giggle(self) -> Giggle? {
  if self is :giggling(giggle) { giggle } else { none }
}

pub fn Mood.a_beat_later(self) -> Mood {
  match self {
    :calm => :calm
    :stony(left) => if left > 1 { :stony(left - 1) } else { :calm }
    :giggling(giggle) if giggle.left > 1 => :giggling(Giggle { ..giggle, left: giggle.left - 1 })
    :giggling(giggle) => {
      next = stage_after(giggle.stage) else return :stony(recovery_time)
      :giggling(giggle.entering(next))
    }
  }
}
