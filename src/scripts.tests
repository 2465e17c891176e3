// Keys to press during a game, and the games in hall 5 that several tests share.

// Each entry's keys are pressed just after its beat. The entries are in order.
pub type Script = List<(Int, Text)>

// One key for every `pace` beats. `_` is Space, and `.` is no key.
pub fn paced(keys: Str, pace: Int) -> Script {
  var script: Script = []
  for index, key in keys.char_list() {
    if key != '.' { script.push(((index + 1) * pace, "{key}".replace("_", " "))) }
  }

  script
}

// Single games, whose family trees are too tall and too long for the smallest window.
pub const tall_game = paced("jhjjkhkkhh", 15)
pub const long_game = paced("lllllkkhhhhh", 15)

// At the tour's awards, this reaches Gus, who sits on the Mayor's left.
pub const approach: Script = [(10, "k"), (20, "k"), (30, "l")]

// The Mayor cracks on beat 126.
pub const crack: Script = approach + [(85, " "), (90, "j"), (100, "l"), (125, " ")]

// The usher glares along the Mayor's row on beat 123.
pub const glare = paced("l.lk.lklljjj", 10)
