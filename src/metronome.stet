// Turns the time for which play runs into beats, and keeps its place in a beat across pauses.
import ./ceremony { beat_length }

// The next beat comes after `wait` more of play, which is counted from `since` on the program's
// clock. `since` is none while play is stopped.
pub type Metronome {
  pub readonly wait: Duration = beat_length,
  pub readonly since: Duration? = none,
}

pub fn Metronome.new() -> Metronome { Metronome {} }

// Does nothing if it's running already.
pub fn Metronome.start(edit self, now: Duration) {
  if @since is none { @since = now }
}

// Does nothing if it's stopped already.
pub fn Metronome.stop(edit self, now: Duration) {
  since = @since else return
  @wait -= now - since
  @since = none
}

// Begins the next beat, which is shorter by however late this one came. If a whole beat was missed,
// the program itself was held up, as by SIGSTOP, and that time wasn't play.
pub fn Metronome.beat(edit self, now: Duration) {
  @stop(now)
  lateness = -@wait
  @wait = if lateness < beat_length { beat_length - lateness } else { beat_length }
  @start(now)
}
