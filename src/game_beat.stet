// What happens when one beat goes by.
part of game

// Lets one beat go by. The usher judges the noise that the player has just seen on the screen.
pub fn Game.tick(edit self) {
  claim @now == old @now + if (old self).outcome() is none and @visits < max_visits { 1 } else { 0 }

  // A beat brings back one unit of breath. It pays only for giggling that's shared and unheard, and
  // for each dignitary who cracks on it, by the part in which their laugh begins.
  claim if @now > old @now { @breath == min(old @breath + 1, full_breath) }
  claim if (old self).outcome() is none {
    @score
      == old @score
        + (old self).points_for_this_beat()
        + 500 * crack_count(old @hall, @hall) * @part().kind.daring
  }

  // A gaffe that has paid stays used until it's over.
  claim if @now > old @now {
    @has_used_gaffe == (old @has_used_gaffe and @ceremony.is_funny(@now))
  }

  // Time alone spreads the giggle just as the hall says, around any row that's hushed.
  claim if @now > old @now {
    hushed_row = if @visits > old @visits { some((old @hall).noisiest_row()) } else { none }
    spreads_by_bursts(old @hall, @hall, hushed_row)
      and wears_down_dignitaries(old @hall, @hall, hushed_row)
  } else {
    @hall.composures == (old @hall).composures
  }

  // The player ends up in the giggler who is nearest, which is their own guest while that one
  // lasts.
  claim every seat in 0..seat_count {
    if @hall.moods[seat] is :giggling(_) { distance(old @host, @host) <= distance(old @host, seat) }
  }

  // While he listens, too much noise always brings the usher, and otherwise he backs off.
  claim if (old self).outcome() is none and old @usher is :listening(steps) {
    if (old @hall).noise() > @ceremony.part_at(old @now).cover {
      @usher is :glaring(_, _) or @usher.steps() > steps
    } else {
      @usher.steps() == max(steps - 1, 0)
    }
  }

  // His glare runs out, and then he listens again.
  claim if (old self).outcome() is none and old @usher is :glaring(_, before) {
    if @usher is :glaring(_, left) { 1 <= left and left == before - 1 } else { before <= 1 }
  }

  // Each visit but the last turns the noisiest row to stone, apart from those who already are.
  claim if old @visits < @visits < max_visits {
    every seat in 0..seat_count {
      if row_of(seat) == (old @hall).noisiest_row() and (old @hall).moods[seat] is not :stony(_) {
        @hall.moods[seat] == :stony(recovery_time)
      }
    }
  }

  @handle(:beat)
}

fn Game.handle_beat(edit self) -> News? {
  proved require @outcome() is none

  @score += @points_for_this_beat()
  hushed_row = @move_usher()
  if @visits >= max_visits { return none }

  straight_faces = @hall.straight_faces()
  refuge = @advance(hushed_row)
  @breath = min(@breath + 1, full_breath)
  if not @ceremony.is_funny(@now) { @has_used_gaffe = false }
  crack = @pay_for_cracks(straight_faces)
  news_of_a_beat(crack, hushed_row, refuge)
}

// Giggling earns points only if it's shared, and only if it isn't overheard.
fn Game.points_for_this_beat(self) -> Int {
  claim result
    == if @hall.giggler_count() < 2 or @hall.noise() > @part().cover {
      0
    } else {
      @hall.moods.count(feeling => feeling is :giggling(_)) * @part().kind.daring
    }

  gigglers = @hall.giggler_count()
  part = @part()
  if gigglers >= 2 and @hall.noise() <= part.cover { gigglers * part.kind.daring } else { 0 }
}

// Returns the row that he hushes, if he has just arrived.
fn Game.move_usher(edit self) -> Int? {
  row = @hall.noisiest_row()
  if not @usher.listen(@hall.noise(), @part().cover, row) { return none }
  @visits += 1
  row
}

// Moves the clock and the hall on together. If that leaves the host stony, the player carries on in
// the nearest giggler, whose seat is returned.
fn Game.advance(edit self, hushed_row: Int?) -> Seat? {
  proved require @now + 1 < @ceremony.total_beats()

  @now += 1
  @hall.tick(@now, hushed_row)
  if @hall.moods[@host] is :giggling(_) { return none }
  @host = try nearest_giggler(@hall, @host)
  @host
}

fn nearest_giggler(audience: Hall, from: Seat) -> Seat? {
  claim if result is some(seat) {
    audience.moods[seat] is :giggling(_)
  } else {
    nobody_giggles(audience)
  }

  claim if result is some(chosen) {
    every other in 0..seat_count {
      if audience.moods[other] is :giggling(_) { distance(from, chosen) <= distance(from, other) }
    }
  }

  var nearest: Seat? = none
  for seat in 0..seat_count {
    if audience.moods[seat] is not :giggling(_) { continue }
    if nearest is some(best) and distance(from, best) <= distance(from, seat) { continue }
    nearest = seat
  }

  nearest
}

// `straight_faces` are the dignitaries who hadn't cracked before this beat.
fn Game.pay_for_cracks(edit self, straight_faces: [Seat]) -> News? {
  cracked = newly_cracked(@hall, straight_faces)
  if cracked.is_empty() { return none }
  bonus = points_per_crack * cracked.size * @part().kind.daring
  @score += bonus
  :cracked(cracked, bonus)
}

fn newly_cracked(audience: Hall, straight_faces: [Seat]) -> List<Seat> {
  claim result.size == range_list(0, seat_count).count(
    seat => 0 <= seat < seat_count
      and straight_faces.has(seat)
      and not audience.has_straight_face(seat)
  )

  var seats = List<Seat>()
  for seat in 0..seat_count {
    if straight_faces.has(seat) and not audience.has_straight_face(seat) { seats.push(seat) }
  }

  seats
}
