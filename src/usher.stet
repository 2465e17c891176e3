// The usher, who comes down the aisle for as long as he can hear giggling.

pub const aisle_length = 100
const glare_time = 20  // beats

pub type Usher =
  | listening(steps: Size)  // He's this far from the door.
  | glaring(row: Int, left: Size)

pub fn Usher.steps(self) -> Size {
  match self {
    :listening(steps) => steps
    :glaring(_, _) => aisle_length
  }
}

// Moves him for one beat, and returns true if that brings him to the front, where he glares at
// `noisiest_row`. The further the noise is over the cover, the faster he walks.
pub fn Usher.listen(edit self, noise: Int, cover: Int, noisiest_row: Int) -> Bool {
  claim if noise <= cover { not result and @steps() <= (old self).steps() }
  claim if noise > cover and old self is :listening(before) { result or @steps() > before }
  claim result == (old self is :listening(_) and self is :glaring(_, _))
  claim if result { self == :glaring(noisiest_row, glare_time) }

  match self {
    :glaring(row, left) => self = if left > 1 { :glaring(row, left - 1) } else { :listening(0) }
    :listening(steps) if noise <= cover => self = :listening(max(steps - 1, 0))
    :listening(steps) => {
      further = steps + 2 + (noise - cover)
      has_arrived = further >= aisle_length
      self = if has_arrived { :glaring(noisiest_row, glare_time) } else { :listening(further) }
      return has_arrived
    }
  }

  false
}
