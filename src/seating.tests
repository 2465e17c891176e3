test "a seat in the middle has four neighbors" {
  expect neighbor(24, :left) == 23 and neighbor(24, :right) == 25
  expect neighbor(24, :up) == 14 and neighbor(24, :down) == 34
}

test "rows don't wrap around" {
  expect neighbor(9, :right) is none and neighbor(10, :left) is none
  expect neighbor(3, :up) is none and neighbor(43, :down) is none
  expect distance(9, 10) == 10
}

test "a seed decides the seating" {
  expect Seating.new(1) == Seating.new(1)
  expect Seating.new(1) != Seating.new(2)
}

test "guests have different names, each no wider than a face" (seed: Int) {
  guests = Seating.new(seed).guests
  expect Set.of(guests.map(guest => guest.name)).size == 50
  expect guests.all(guest => guest.name.size <= 5)
  expect guests.count(guest => guest.role is :honker(_)) == 7
}

test "a party is small, and each of its guests sits beside a friend" (seed: Int) {
  seating = Seating.new(seed)
  for seat, guest in seating.guests {
    size = seating.guests.count(other => other.party() == guest.party())
    has_friend = Direction.all.any(
      way => neighbor(seat, way) is some(other) and seating.are_friends(seat, other)
    )
    expect size <= 4 and has_friend == (size > 1)
  }
}

test "in hall 5 the Mayor takes Percy's seat, which leaves Zora without a friend" {
  var seating = Seating.new(5)
  expect seating.guests[6].name == "Percy" and seating.are_friends(6, 7)
  seating.make_way_for(Dignitary { name: "Mayor", row: 1, place: 7 })
  seats: List<Seat> = [5, 6, 7, 16]
  expect seats.map(seat => seating.guests[seat].name) == ["Gus", "Mayor", "Zora", "Nigel"]
  expect not seating.are_friends(each(6, 7), each(0..seat_count))
}
