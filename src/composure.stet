// What keeps a dignitary from giggling, until their neighbors' bursts have worn it away.

const full_composure = 3
const time_to_recompose = 100  // beats

// All of it is back after `returns_in` beats, unless more is lost first.
pub data Composure { left: Size = full_composure, returns_in: Size = 0 }

// Each of the bursts takes one. Returns none if that's the last, and the dignitary cracks.
pub fn Composure.a_beat_later(self, bursts: Size) -> Composure? {
  if bursts >= @left { return none }
  if bursts > 0 {
    return Composure { left: @left - bursts, returns_in: time_to_recompose }
  }

  if @returns_in > 1 { Composure { ..self, returns_in: @returns_in - 1 } } else { Composure {} }
}
