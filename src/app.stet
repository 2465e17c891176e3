// Which screen is showing, and the game behind it.
import ./game { Game }
import ./seating { Seating }

pub data App { seed: u32, game: Game }

pub fn App.new(seed: u32) -> App { App { seed, game: Game.new(Seating.new(seed)) } }
