// Scripted players, which keep the game's balance in check and make long games for other tests.
import random
import ./ceremony { Ceremony }
import ./game { Game, Outcome }
import ./mood { Trick }
import ./seating { Direction, Seating, neighbor }

pub type Move = hop(Direction) | trick(Trick)
pub type Bot = idle | masher | careful | rowdy

// All that a bot can do on its turn, where none is to press no key.
const moves: List<Move?> = [
  none,
  :hop(:left),
  :hop(:right),
  :hop(:up),
  :hop(:down),
  :trick(:stifle),
  :trick(:nudge),
]

// A bot presses keys no faster than a person would.
const beats_per_move = 4

pub fn make_move(edit game: Game, move: Move) {
  match move {
    :hop(direction) => game.hop(direction)
    :trick(trick) => game.play_trick(trick)
  }
}

// Plays the single game, or else that ceremony of the tour.
pub fn play(bot: Bot, seed: Int, tour: Ceremony? = none) -> Game {
  watch(bot, seed, tour, _ => {})
}

// Plays a whole game, and shows it to `look` after each turn.
pub fn watch(bot: Bot, seed: Int, tour: Ceremony?, look: fn(Game)) -> Game {
  plan = Seating.new(seed)
  var game = if tour is some(ceremony) { Game.on_tour(plan, ceremony) } else { Game.new(plan) }
  var rng = random.new(seed)
  while game.outcome() is none {
    move: Move? = match bot {
      :idle => none
      :masher => moves[rng.below(moves.size)]
      :careful => careful_move(game)
      :rowdy => way_to_calm(game).map(way => Move.hop(way))
    }

    take_turn(edit game, move)
    look(game)
  }

  game
}

// Searches for a game, so that a change of balance needn't change the tests that use it.
fn find_game(tour: Ceremony?, players: [Bot], is_wanted: fn(Game) -> Bool) -> Game {
  for seed in 0..200 {
    for bot in players {
      game = play(bot, seed, tour)
      if is_wanted(game) { return game }
    }
  }

  panic("no bot plays such a game")
}

pub fn game_ending_in(outcome: Outcome) -> Game {
  find_game(none, Bot.all, game => game.outcome() == outcome)
}

// A game that reaches the end of the wedding with only the Aunt cracked.
pub fn wedding_that_misses_the_vicar() -> Game {
  find_game(:wedding, [:careful], game => {
    game.outcome() == :survived and game.hall.straight_faces() == [2]
  })
}

pub fn wedding_where_a_dignitary_laughs_twice() -> Game {
  find_game(:wedding, [:careful], game => {
    hall = game.hall
    for index, laugh in hall.laughs {
      if hall.seating.guests[laugh.seat].role is :dignitary and not hall.is_crack(index) {
        return true
      }
    }

    false
  })
}

fn take_turn(edit game: Game, choice: Move?) {
  if choice is some(move) { make_move(edit game, move) }
  for _ in 0..beats_per_move { game.tick() }
}

// Stands in for an expert. It imagines some random ways to play the next eight seconds, and starts
// on the best.
pub fn play_with_foresight(seed: Int) -> Game {
  var game = Game.new(Seating.new(seed)), rng = random.new(seed)
  while game.outcome() is none {
    plans = List.filled_by(60, _ => List.filled_by(20, _ => moves[rng.below(moves.size)]))
    best = plans.max_by(plan => worth(game, plan)) else panic("there are plans")
    for move in best[..5] { take_turn(edit game, move) }
  }

  game
}

fn worth(take game: Game, plan: [Move?]) -> (Bool, Int, Int) {
  for move in plan { take_turn(edit game, move) }
  (game.outcome() != :died_out, -game.visits, game.score)
}

// Uses only what the screen shows. It spreads the giggle while there's cover to spare or the giggle
// is about to die, and otherwise stifles whoever is next to burst.
fn careful_move(game: Game) -> Move? {
  hall = game.hall
  giggle = hall.moods[game.host].giggle() else panic("the game is over")
  soon = if game.now + 40 < game.ceremony.total_beats() { game.now + 40 } else { game.now }
  cover = min(game.part().cover, game.ceremony.part_at(soon).cover)
  rising = hall.moods.count(mood => mood is :giggling(other) and other.stage is :quiver | :titter)
  has_room = 4 * (hall.giggler_count() + 1) <= cover
  if game.is_gaffe_open() and hall.noise() + 4 <= cover and giggle.after(:nudge) is not none {
    return :trick(:nudge)
  }

  is_due = giggle.stage is :titter and giggle.left <= 16
  if giggle.stage.is_catching
      and (has_room or rising == 0 or (rising == 1 and is_due))
      and way_to_calm(game) is some(way) {
    return :hop(way)
  }

  if rising == 0 and giggle.stage is :wheeze { return :trick(:nudge) }
  if is_due and rising > 1 and not has_room { return :trick(:stifle) }
  for way in Direction.all {
    seat = neighbor(game.host, way) else continue
    other = hall.moods[seat].giggle() else continue
    if other.stage is :titter and other.left <= 16 and not has_room { return :hop(way) }
    if other.stage is :quiver | :titter and giggle.stage is not :quiver | :titter {
      return :hop(way)
    }
  }

  none
}

// Prefers a guest who isn't a honker, and who has calm neighbors to go on to.
fn way_to_calm(game: Game) -> Direction? {
  choices = Direction.all.filter_map(way => {
    seat = try neighbor(game.host, way)
    if game.hall.moods[seat] is not :calm or game.hall.has_straight_face(seat) { return none }
    exits = Direction.all.count(
      next => neighbor(seat, next) is some(other) and game.hall.moods[other] is :calm
    )
    some((way, (exits > 0, game.hall.seating.guests[seat].role is not :honker(_), exits)))
  })

  choices.max_by(choice => choice.1)?.0
}

test "neither doing nothing nor mashing keys gets through the ceremony" {
  expect play(each(:idle, :masher), each(0..20)).outcome() != :survived
}

test "a simple, careful way of playing wins some games and loses others" {
  wins = List.filled_by(20, seed => play(:careful, seed)).count(game => game.outcome() == :survived)
  expect 4 <= wins <= 12
}

test "looking ahead can win with a high score, and without a visit from the usher" {
  set_time_limit(120s)
  game = play_with_foresight(14)
  expect game.outcome() == :survived and game.visits == 0 and game.score >= 16_000
}
