// Which screen is showing, and the game behind it.
import ./family { Family }
import ./game { Game }
import ./seating { Direction, Seating }

pub type Screen = title | playing | paused | closing(family: Family, selected: Size)

pub data App { seed: u32, game: Game, screen: Screen = :title }

pub fn App.new(seed: u32) -> App { App { seed, game: Game.new(Seating.new(seed)) } }

pub fn App.play(edit self, seed: u32) { self = App { ..App.new(seed), screen: :playing } }

pub fn App.show_family_tree(edit self) { @screen = :closing(Family.new(@game.hall.laughs), 0) }

pub fn App.select_relative(edit self, direction: Direction) {
  if edit @screen is :closing(family, selected)
      and family.relative(selected, direction) is some(other) {
    selected = other
  }
}
