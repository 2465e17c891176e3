// Whole games to check the screens against, so that one test can cover the single game and the
// tour.
import ./bots { Bot }
import ./ceremony { Ceremony }
import ./game { Game }
import ./winners

// A bot's game is seen after each turn, and a winner's every `pace` beats. Bots seldom crack
// anyone.
pub type Sample =
  | single(Bot, seed: Int)
  | toured(Ceremony, Bot, seed: Int)
  | won(Ceremony, pace: Int)

pub fn Sample.watch(self, look: fn(Game)) {
  _ = match self {
    :single(bot, seed) => bots.watch(bot, seed, none, look)
    :toured(ceremony, bot, seed) => bots.watch(bot, seed, ceremony, look)
    :won(ceremony, pace) => winners.watch(ceremony, winners.script(ceremony), game => {
      if game.now % pace == 0 { look(game) }
    })
  }
}

// The win of each ceremony.
pub fn wins(pace: Int) -> List<Sample> { Ceremony.all.map(ceremony => Sample.won(ceremony, pace)) }
