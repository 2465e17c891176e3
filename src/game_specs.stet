// The terms in which the claims of Game and App are stated. None of this is ever run.
part of game

spec fn nobody_giggles(audience: Hall) -> Bool {
  every seat in 0..seat_count { audience.moods[seat] is not :giggling(_) }
}

// No guest in this mood can be calm in fewer beats.
spec fn soonest_calm(feeling: Mood) -> Int {
  match feeling {
    :calm => 0
    :stony(left) => left
    :giggling(_) => 1 + recovery_time
  }
}

spec fn is_current(game: Game, bulletin: Bulletin) -> Bool {
  game.now - bulletin.told < 25 and game.is_still_true(bulletin.news)
}

spec fn has_no_stale_news(game: Game) -> Bool {
  if game.bulletin is some(bulletin) { is_current(game, bulletin) } else { true }
}

// Nothing has happened yet, except that the guest in `first` has begun to quiver.
pub spec fn opens_in(game: Game, first: Int) -> Bool {
  game.host == first
    and game.hall.laughs.size == 1
    and game.hall.laughs[0].seat == first
    and game.now == 0
    and game.score == 0
    and game.breath == full_breath
    and game.usher == :listening(0)
    and game.visits == 0
    and not game.has_used_gaffe
    and game.bulletin is none
    and every seat in 0..seat_count {
      game.hall.moods[seat] == (if seat == first { Mood.giggling(Giggle.new(0)) } else { :calm })
        and if game.hall.seating.guests[seat].role is :dignitary {
          game.hall.composures[seat]?.left == 3
        }
    }
}

spec fn can_hop(audience: Hall, from: Seat, to: Seat) -> Bool {
  if audience.has_straight_face(to) { return false }
  match audience.moods[to] {
    :giggling(_) => true
    :stony(_) => false
    :calm => audience.moods[from] is :giggling(giggle) and giggle.stage is :titter | :burst | :snort
  }
}

// How many dignitaries have lost the last of their composure.
spec fn crack_count(was: Hall, now: Hall) -> Int {
  range_list(0, seat_count)
    .count(seat => 0 <= seat < seat_count and has_just_cracked(was, now, seat))
}
