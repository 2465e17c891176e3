import ./hall { Laugh }
import ./seating { Guest, Role, Seat, Seating, seat_count }

// A hall of strangers called G0, G1 and so on, apart from one party of friends.
pub fn seating_with(
  friends: [Seat] = [],
  honkers: [Seat] = [],
  dignitaries: [Seat] = [],
) -> Seating {
  Seating {
    guests: List.filled_by(seat_count, seat => {
      party = if friends.has(seat) { friends[0] } else { seat }
      role: Role = if dignitaries.has(seat) {
        :dignitary
      } else if honkers.has(seat) {
        :honker(party)
      } else {
        :ordinary(party)
      }

      Guest { name: "G{seat}", role }
    }),
  }
}

// A first laugh, and then one for each source. A source that's too large wraps around, so that any
// list makes a tree.
pub fn laughs_from(sources: [u8]) -> List<Laugh> {
  var laughs: List<Laugh> = [Laugh { seat: 0, began: 0, source: none }]
  for source in sources {
    laughs.push(Laugh {
      seat: laughs.size % seat_count,
      began: 0,
      source: Int(source) % laughs.size,
    })
  }

  laughs
}
