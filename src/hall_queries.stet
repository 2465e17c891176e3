// What the screens ask about a hall. None of the hall's or the game's rules depends on these.
part of hall

pub fn Hall.dignitary_count(self) -> Size {
  @seating.guests.count(guest => guest.role is :dignitary)
}

// True if this guest has a friend who isn't stony.
pub fn Hall.has_receptive_friend(self, seat: Seat) -> Bool {
  Direction.all.any(way => {
    other = neighbor(seat, way) else return false
    @seating.are_friends(seat, other) and @moods[other] is not :stony(_)
  })
}

// A dignitary cracks with their first laugh.
pub fn Hall.is_crack(self, index: Size) -> Bool {
  seat = @laughs[index].seat
  @seating.guests[seat].role is :dignitary
    and not @laughs[..index].any(earlier => earlier.seat == seat)
}

// The seat of the guest who had this laugh, if a new game could open in them. It can't in a
// dignitary, who would be giggling before they had lost any composure.
pub fn Hall.starting_seat(self, index: Size) -> Seat? {
  claim (result is none) == (@seating.guests[@laughs[index].seat].role is :dignitary)
  claim result is none or result == @laughs[index].seat

  seat = @laughs[index].seat
  if @seating.guests[seat].role is :dignitary { none } else { seat }
}
