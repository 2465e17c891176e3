import ./fixtures { seating_with }

fn Hall.wait(edit self, beats: Int) {
  for _ in 0..beats { @tick(0) }
}

fn Hall.lineage(self) -> List<(Seat, Size?)> { @laughs.map(laugh => (laugh.seat, laugh.source)) }

test "a titter can be passed to a neighbor, but a quiver can't" {
  var hall = Hall.new(seating_with(), 24)
  expect not hall.pass(24, 25, 0)
  hall.wait(8)
  expect hall.pass(24, 25, 8)
  expect hall.laughs[1] == Laugh { seat: 25, began: 8, source: 0 }
  expect not hall.pass(24, 25, 8) and hall.giggler_count() == 2
}

test "it can't be passed over a seat, diagonally or around the end of a row" {
  var hall = Hall.new(seating_with(), 19)
  hall.wait(8)
  expect not hall.pass(19, each(17, 8, 20, 19), 8)
}

test "a laugh runs through a party one friend at a time, and leaves strangers alone" {
  var hall = Hall.new(seating_with(friends: [24, 25, 35]), 24)
  hall.wait(38)
  expect hall.laughs.size == 1
  hall.wait(1)
  expect hall.laughs.size == 2
  hall.wait(500)
  expect hall.lineage() == [(24, none), (25, 0), (35, 1)]
}

test "a guest whose two friends burst together gets one source" {
  var hall = Hall.new(seating_with(friends: [0, 1, 10, 11]), 0)
  hall.wait(200)
  expect hall.lineage() == [(0, none), (1, 0), (10, 0), (11, 2)]
}

test "of the friends who burst at once, the source is the first of left, right, front and behind" {
  seats: List<Seat> = [23, 25, 14, 34]
  first = each(0..4)
  var moods = [Mood.calm; seat_count]
  for seat in seats[first..] {
    moods[seat] = :giggling(Giggle { laugh: 0, stage: :burst, left: 1 })
  }

  expect bursting_friend(seating_with(friends: seats + [24]), moods, 24, none) == seats[first]
}

test "a snort doesn't set off a friend, but can be passed to one" {
  var hall = Hall.new(seating_with(friends: [24, 25]), 24)
  expect hall.play_trick(24, :nudge) and hall.play_trick(24, :stifle)
  hall.wait(11)
  expect hall.moods[25] == :calm and hall.pass(24, 25, 11)
}

test "a guest can't catch it again until the last beat of their recovery is over" {
  var hall = Hall.new(seating_with(), 0)
  path: List<Seat> = [0, 1, 2, 12, 22, 21, 20, 10]
  for step in 1..path.size {
    hall.wait(35)
    expect hall.pass(path[step - 1], path[step], 0)
  }

  hall.wait(24)
  expect hall.moods[0] == :stony(1) and not hall.pass(10, 0, 0)
  hall.wait(1)
  expect hall.pass(10, 0, 0)
}

test "noise adds up, and a honker's counts twice" {
  var hall = Hall.new(seating_with(honkers: [24]), 24)
  hall.wait(38)
  expect hall.pass(24, 25, 38)
  expect hall.noise() == 2 * 4 + 1
}

test "a snort makes 6 noise, or 12 from a honker" {
  (seat, noise) = each((23, 6), (24, 12))
  var hall = Hall.new(seating_with(honkers: [24]), seat)
  expect hall.play_trick(seat, :nudge) and hall.play_trick(seat, :stifle)
  expect hall.noise() == noise
}

test "the noisiest row is found by its noise, and a tie goes to the front" {
  var hall = Hall.new(seating_with(), 24)
  hall.wait(8)
  expect hall.pass(24, 14, 8) and hall.noisiest_row() == 2
  hall.wait(8)
  expect hall.noisiest_row() == 1
}

test "a glare turns one row stony, and no other" {
  var hall = Hall.new(seating_with(), 24)
  hall.wait(8)
  expect hall.pass(24, 14, 8)
  hall.tick(9, hushed_row: 2)
  expect hall.moods[20..30].all(mood => mood == :stony(200))
  expect hall.moods.count(mood => mood is :stony(_)) == 10 and hall.giggler_count() == 1
}

test "a glare stops a burst from leaving its row, or entering it" {
  var hall = Hall.new(seating_with(friends: [24, 14]), 24)
  hall.wait(38)
  hall.tick(39, hushed_row: each(1, 2))
  expect hall.laughs.size == 1
}

test "a glare doesn't lengthen a recovery that has begun" {
  var hall = Hall.new(seating_with(), 24)
  (beats, mood) = each((80, Mood.stony(189)), (269, Mood.calm))
  hall.wait(beats)
  hall.tick(beats + 1, hushed_row: 2)
  expect hall.moods[24] == mood
}

// The giggle is in each of a dignitary's four neighbors, who titter until they're nudged.
fn surrounded_dignitary() -> Hall {
  var hall = Hall.new(seating_with(dignitaries: [24]), 23)
  ring: List<Seat> = [23, 13, 14, 15, 25, 35, 34]
  for step in 1..ring.size {
    hall.keep_tittering(ring[step - 1])
    expect hall.pass(ring[step - 1], ring[step], 0)
  }

  hall.keep_tittering(34)
  hall
}

fn Hall.keep_tittering(edit self, seat: Seat) {
  giggle = @moods[seat].giggle() else panic("they aren't giggling")
  @moods[seat] = :giggling(Giggle { ..giggle, stage: :titter, left: 1000 })
}

// Nudges each of the seats, and lets a beat go by.
fn Hall.burst(edit self, seats: [Seat], hushed_row: Int? = none) {
  for seat in seats { expect @play_trick(seat, :nudge) }
  @tick(0, hushed_row)
}

fn Hall.diamonds(self) -> Size? { @composures[24]?.left }

test "a dignitary can't be passed the giggle until they've cracked, and then recovers like anyone" {
  var hall = surrounded_dignitary()
  expect not hall.pass(34, 24, 0)
  hall.burst([23, 25, 14])
  expect hall.diamonds() is none and hall.noise_at(24) == 3
  hall.wait(269)
  expect not hall.pass(34, 24, 0)
  hall.wait(1)
  expect hall.diamonds() is none and hall.pass(34, 24, 0) and hall.noise_at(24) == 3
}

test "a whole burst takes one diamond, and a snort takes none" {
  var hall = surrounded_dignitary()
  hall.burst([23])
  expect hall.diamonds() == 2
  expect hall.play_trick(25, :nudge) and hall.play_trick(25, :stifle)
  hall.wait(50)
  expect hall.diamonds() == 2
}

test "a burst that isn't next door takes nothing" {
  var hall = surrounded_dignitary()
  hall.burst([13, 15, 35])
  expect hall.diamonds() == 3
}

test "all three return ten seconds after the latest loss, unless another goes on that beat" {
  var hall = surrounded_dignitary()
  hall.burst([23])
  hall.wait(99)
  expect hall.diamonds() == 2
  hall.burst([25])
  hall.wait(99)
  expect hall.diamonds() == 1
  hall.wait(1)
  expect hall.diamonds() == 3
}

test "a crack's source is the first of the bursts that begin on that beat" {
  (earlier, last, source): (List<Seat>, List<Seat>, Seat) = each(
    ([13], [34, 14, 25, 23], 23),
    ([23], [34, 14, 25], 25),
    ([23, 25], [34, 14], 14),
    ([23, 14], [34], 34),
  )
  var hall = surrounded_dignitary()
  hall.burst(earlier)
  hall.burst(last)
  expect hall.lineage()[7..] == [(24, hall.moods[source].giggle()?.laugh)]
}

test "a glare restores a dignitary, who loses nothing then or while they're stony" {
  var hall = surrounded_dignitary()
  hall.burst([23, 25])
  hall.burst([14], hushed_row: 2)
  expect hall.diamonds() == 3 and hall.moods[24] == :stony(200)

  // This burst begins on the last beat of the recovery, and goes on after it.
  hall.wait(199)
  hall.burst([34])
  hall.wait(12)
  expect hall.diamonds() == 3 and hall.moods[24] == :calm
}

test "a burst that the usher hushes takes nothing" {
  var hall = surrounded_dignitary()
  hall.burst([14, 34], hushed_row: each(1, 3))
  expect hall.diamonds() == 2
}

test "a glare doesn't undo a crack" {
  var hall = surrounded_dignitary()
  hall.burst([23, 25, 14])
  hall.tick(0, hushed_row: 2)
  expect hall.diamonds() is none and hall.moods[24] == :stony(200)
}
