import ./seating { Guest, Seat, Seating, seat_count }

// A hall of strangers called G0, G1 and so on, apart from one party of friends.
pub fn seating_with(friends: [Seat] = [], honkers: [Seat] = []) -> Seating {
  Seating {
    guests: List.filled_by(seat_count, seat => Guest {
      name: "G{seat}",
      party: if friends.has(seat) { -1 } else { seat },
      is_honker: honkers.has(seat),
    }),
  }
}
