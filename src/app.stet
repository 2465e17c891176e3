// Which screen is showing, and the game behind it.
import ./ceremony { Ceremony }
import ./family { Family }
import ./game { Game, opens_in }
import ./seating { Direction, Seating, seat_count }
import ./tour { Tour }

pub type Screen = title | card | playing | paused | closing(family: Family, selected: Size) | total

// `tour` is none in a single game.
pub data App { seed: u32, game: Game, screen: Screen = :title, tour: Tour? = none }

// Every game opens in row 3, seat 5, unless the player chose a guest for it.
spec fn opens_as_usual(game: Game) -> Bool { opens_in(game, 24) }

pub fn App.new(seed: u32) -> App {
  claim opens_as_usual(result.game)

  App { seed, game: Game.new(Seating.new(seed)) }
}

// The card of the tour's first ceremony, with nothing banked.
pub fn App.on_tour(seed: u32, first: Ceremony) -> App {
  claim opens_as_usual(result.game)

  App { seed, game: Game.on_tour(Seating.new(seed), first), screen: :card, tour: Tour.new(first) }
}

// Plays the same ceremony again, in the hall that has this number.
pub fn App.play(edit self, seed: u32) {
  // A replay banks nothing, loses nothing that's banked and doesn't move the tour on.
  claim identical(@tour, old @tour)
  claim if @tour is not none { @game.ceremony == (old @game).ceremony }
  claim opens_as_usual(@game)

  plan = Seating.new(seed)
  @seed = seed
  @game = if @tour is none { Game.new(plan) } else { Game.on_tour(plan, @game.ceremony) }
  @screen = :playing
}

// Plays the same ceremony again in the same hall, from the guest whose laugh is selected.
pub fn App.play_from_selected(edit self) {
  // It banks nothing, loses nothing that's banked, and stays at this ceremony in this hall.
  claim identical(@tour, old @tour) and @seed == old @seed
  claim @game.ceremony == (old @game).ceremony and @game.hall.seating == (old @game).hall.seating

  // It starts afresh from any guest but a dignitary, and only from the closing screen.
  claim if old @screen is :closing(_, chosen)
      and (old @game).hall.starting_seat(chosen) is some(seat) {
    @screen is :playing and opens_in(@game, seat)
  } else {
    identical(self, old self)
  }

  // Whatever is selected, it never sets a dignitary giggling.
  claim every seat in 0..seat_count {
    if @game.hall.seating.guests[seat].role is :dignitary
        and @game.hall.moods[seat] is :giggling(_) {
      (old @game).hall.moods[seat] is :giggling(_)
    }
  }

  :closing(_, selected) = @screen else return
  first = @game.hall.starting_seat(selected) else return
  @game = Game.new(@game.hall.seating, @game.ceremony, first)
  @screen = :playing
}

pub fn App.can_move_on(self) -> Bool { @tour is not none and @game.is_won() }

// Banks a win, and opens the next ceremony in the next hall, or else the total.
pub fn App.move_on(edit self) {
  claim if not (old @game).is_won() { identical(self, old self) }

  // The ceremony that opens is the one that the tour has to win next, and it starts from nothing.
  claim if @screen is :card and old @screen is not :card {
    @tour?.current == @game.ceremony and opens_as_usual(@game)
  }

  edit tour = @tour else return
  if not tour.bank(@game) { return }
  if tour.current is some(next) {
    @seed = @seed +% 1
    @game = Game.on_tour(Seating.new(@seed), next)
    @screen = :card
  } else {
    @screen = :total
  }
}

pub fn App.show_family_tree(edit self) { @screen = :closing(Family.new(@game.hall.laughs), 0) }

pub fn App.select_relative(edit self, direction: Direction) {
  if edit @screen is :closing(family, selected)
      and family.relative(selected, direction) is some(other) {
    selected = other
  }
}
