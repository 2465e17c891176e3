// The course of a giggle in one guest, from the first quiver to a stony recovery.

// Lengths of time are in beats.
pub const recovery_time = 200

pub table Stage | length: Size | noise: Size | is_catching: Bool {
  quiver        | 8            | 1           | false
  titter        | 30           | 2           | true
  burst         | 12           | 4           | true
  wheeze        | 20           | 1           | false
  held          | 35           | 0           | false
  snort         | 12           | 6           | true
}

// `laugh` is the giggle's position in the hall's record, and `left` is what remains of this stage.
pub data Giggle { laugh: Size, stage: Stage, left: Size, was_nudged: Bool = false }

pub type Mood = calm | giggling(Giggle) | stony(left: Size)

// What the player can do to the guest that they're in.
pub type Trick = nudge | stifle

pub fn Giggle.new(laugh: Size) -> Giggle {
  Giggle { laugh, stage: :quiver, left: Stage.quiver.length }
}

table stage_after(stage: Stage) -> Stage? {
  :quiver                   => :titter
  :titter                   => :burst
  :burst or :held or :snort => :wheeze
  :wheeze                   => none
}

fn Giggle.entering(self, stage: Stage) -> Giggle { Giggle { ..self, stage, left: stage.length } }

pub fn Giggle.is_starting_to_burst(self) -> Bool { @stage is :burst and @left == @stage.length }

// A nudge makes the guest laugh out loud at once, even if they were nearly done. It works only
// once, so that one guest can't be kept going forever. Returns none if it would do nothing.
fn Giggle.nudged(self) -> Giggle? {
  if @was_nudged or @stage is :burst | :snort { return none }
  Giggle { ..@entering(:burst), was_nudged: true }
}

// A stifle that's in time skips the burst, and one that's late makes it worse. Returns none if it
// would do nothing.
fn Giggle.stifled(self) -> Giggle? {
  match @stage {
    :quiver | :titter => @entering(:held)
    :burst => @entering(:snort)
    :wheeze | :held | :snort => none
  }
}

pub fn Giggle.after(self, trick: Trick) -> Giggle? {
  match trick {
    :nudge => @nudged()
    :stifle => @stifled()
  }
}

// The beats that remain of a giggle if each trick is left until the last beat on which it works.
pub spec fn longest_remaining(giggle: Giggle) -> Int {
  after_titter = Stage.held.length - 1 + Stage.wheeze.length
  after_burst = Stage.snort.length - 1 + Stage.wheeze.length
  after_stage = match giggle.stage {
    :quiver => Stage.titter.length + after_titter
    :titter => after_titter
    :burst => after_burst
    :held | :snort => Stage.wheeze.length
    :wheeze => 0
  }

  after_nudge = if giggle.was_nudged { 0 } else { Stage.burst.length - 1 + after_burst }
  max(giggle.left, 1) + after_stage + after_nudge
}

pub fn Mood.giggle(self) -> Giggle? {
  if self is :giggling(giggle) { giggle } else { none }
}

pub fn Mood.a_beat_later(self) -> Mood {
  match self {
    :calm => :calm
    :stony(left) => if left > 1 { :stony(left - 1) } else { :calm }
    :giggling(giggle) if giggle.left > 1 => :giggling(Giggle { ..giggle, left: giggle.left - 1 })
    :giggling(giggle) => {
      next = stage_after(giggle.stage) else return :stony(recovery_time)
      :giggling(giggle.entering(next))
    }
  }
}
