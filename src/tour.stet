// A tour of the ceremonies: which one is next to be won, and the scores that have been banked.
import ./ceremony { Ceremony }
import ./game { Game }

pub data Win { ceremony: Ceremony, score: Size }

pub type Tour {
  pub readonly current: Ceremony?,  // This is none once the last one has been won.
  pub readonly banked: List<Win> = [],
}
  // What's banked is the ceremonies just before this one, in order.
  claim every index, win in @banked {
    Int(win.ceremony) == position(@current) - @banked.size + index
  }

  // So none is counted twice.
  claim every later in 0..@banked.size {
    every earlier in 0..later { @banked[earlier].ceremony != @banked[later].ceremony }
  }

spec fn position(current: Ceremony?) -> Int {
  if current is some(ceremony) { Int(ceremony) } else { 3 }
}

pub fn Tour.new(first: Ceremony) -> Tour { Tour { current: first } }

// Banks a game's score and moves on, if that game won the current ceremony. Says whether it did.
pub fn Tour.bank(edit self, game: Game) -> Bool {
  claim result == (game.is_won() and old @current == game.ceremony)
  claim if result {
    @banked == old @banked + [Win { ceremony: game.ceremony, score: game.score }]
      and position(@current) == position(old @current) + 1
  } else {
    identical(self, old self)
  }

  claim @total() == (old self).total() + if result { game.score } else { 0 }

  if not game.is_won() or @current != game.ceremony { return false }
  @banked.push(Win { ceremony: game.ceremony, score: game.score })
  @current = Ceremony.all.get(Int(game.ceremony) + 1)
  true
}

pub fn Tour.total(self) -> Int { @banked.sum(win => win.score) }
