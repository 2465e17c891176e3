import ./hall { Laugh }
import ./seating { Guest, Seat, Seating, seat_count }

// A hall of strangers called G0, G1 and so on, apart from one party of friends.
pub fn seating_with(
  friends: [Seat] = [],
  honkers: [Seat] = [],
  dignitaries: [Seat] = [],
) -> Seating {
  Seating {
    guests: List.filled_by(seat_count, seat => Guest {
      name: "G{seat}",
      party: if friends.has(seat) { -1 } else { seat },
      is_honker: honkers.has(seat),
      is_dignitary: dignitaries.has(seat),
    }),
  }
}

// A first laugh, and then one for each source. A source that's too large wraps around, so that any
// list makes a tree.
pub fn laughs_from(sources: [u8]) -> List<Laugh> {
  var laughs: List<Laugh> = [Laugh { seat: 0, began: 0, source: none }]
  for source in sources {
    laughs.push(Laugh {
      seat: laughs.size % seat_count,
      began: 0,
      source: Int(source) % laughs.size,
    })
  }

  laughs
}
