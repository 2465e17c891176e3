// The words that the hall and the closing screen both show.
import ./game { Game, Outcome }

pub table headline(outcome: Outcome) -> Str {
  :survived => "THE GIGGLE LIVES!"
  :died_out => "THE GIGGLE HAS DIED OUT"
  :uproar   => "UPROAR!"
}

// The player is told that the giggle died out only when it did.
claim every outcome: Outcome {
  (headline(outcome) == "THE GIGGLE HAS DIED OUT") == (outcome is :died_out)
}

// Returns none in a single game, which has nobody to crack.
pub fn cracks(game: Game) -> Text? {
  total = game.hall.dignitary_count()
  if total == 0 { return none }
  "Cracked {total - game.hall.straight_faces().size}/{total}"
}
