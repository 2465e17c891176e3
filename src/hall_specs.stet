// The terms in which the claims of Hall and Game are stated. None of this is ever run.
part of hall

pub spec fn has_laugh(mood: Mood, laugh: Int) -> Bool {
  mood is :giggling(giggle) and giggle.laugh == laugh
}

// What has been recorded never changes.
pub spec fn keeps_the_record(was: Hall, now: Hall) -> Bool {
  was.laughs.size <= now.laughs.size
    and every index in 0..was.laughs.size { now.laughs[index] == was.laughs[index] }
}

// The source of each new laugh is a laugh that a neighbor was still in the middle of.
pub spec fn sources_were_giggling(was: Hall, now: Hall) -> Bool {
  every index in was.laughs.size..now.laughs.size {
    now.laughs[index].source is some(source)
      and source < was.laughs.size
      and has_laugh(was.moods[was.laughs[source].seat], source)
      and distance(was.laughs[source].seat, now.laughs[index].seat) == 1
  }
}

// New giggles and new entries in the record match one to one.
pub spec fn records_each_new_giggle(was: Hall, now: Hall) -> Bool {
  (every index in was.laughs.size..now.laughs.size {
    has_laugh(now.moods[now.laughs[index].seat], index)
  })
    and every seat in 0..seat_count {
      if now.moods[seat] is :giggling(giggle) {
        has_laugh(was.moods[seat], giggle.laugh)
          or (was.moods[seat] is :calm and giggle.laugh >= was.laughs.size)
      }
    }
}

pub spec fn dates_new_laughs(was: Hall, now: Hall, beat: Int) -> Bool {
  every index in was.laughs.size..now.laughs.size { now.laughs[index].began == beat }
}

// A stony guest doesn't start giggling, and recovers by no more than a beat.
pub spec fn spares_the_recovering(was: Hall, now: Hall) -> Bool {
  every seat in 0..seat_count {
    if was.moods[seat] is :stony(before) {
      match now.moods[seat] {
        :giggling(_) => false
        :stony(left) => left >= before - 1
        :calm => before <= 1
      }
    }
  }
}

// Each recovery that had begun is exactly this many beats further on.
pub spec fn recovers_by(was: Hall, now: Hall, beats: Int) -> Bool {
  every seat in 0..seat_count {
    if was.moods[seat] is :stony(before) {
      if now.moods[seat] is :stony(left) { left == before - beats } else { before <= beats }
    }
  }
}

// Nobody skips their recovery, or starts on a short one.
pub spec fn giggles_end_in_stone(was: Hall, now: Hall) -> Bool {
  every seat in 0..seat_count {
    if was.moods[seat] is :giggling(_) {
      now.moods[seat] is :giggling(_) or now.moods[seat] == :stony(recovery_time)
    }
  }
}

pub spec fn cracks_are_final(was: Hall, now: Hall) -> Bool {
  every seat in 0..seat_count {
    if now.has_straight_face(seat) { was.has_straight_face(seat) }
  }
}

// The figures of README.md. They're kept apart from Stage's table so that they can check it.
spec fn loudness(mood: Mood) -> Int {
  :giggling(giggle) = mood else return 0
  match giggle.stage {
    :held => 0
    :quiver | :wheeze => 1
    :titter => 2
    :burst => 4
    :snort => 6
  }
}

// The noise from those seats of a row that come before `end`.
spec fn row_noise_before(audience: Hall, row: Int, end: Int) -> Int {
  range_list(0, end).sum(seat => if 0 <= seat < seat_count and row_of(seat) == row {
    audience.noise_at(seat)
  } else {
    0
  })
}

spec fn row_noise(audience: Hall, row: Int) -> Int { row_noise_before(audience, row, seat_count) }

// A burst sets off the calm friends who are clear of the glare.
spec fn sets_off(audience: Hall, from: Seat, to: Seat, hushed_row: Int?) -> Bool {
  audience.moods[from] is :giggling(giggle)
    and giggle.stage is :burst
    and audience.moods[to] is :calm
    and distance(from, to) == 1
    and audience.seating.guests[from].role is :ordinary(party) | :honker(party)
    and audience.seating.guests[to].role is :ordinary(other) | :honker(other)
    and party == other
    and hushed_row != row_of(from)
    and hushed_row != row_of(to)
}

// On the first of its twelve beats, a burst shakes a calm dignitary who is clear of the glare.
spec fn shakes(audience: Hall, from: Seat, to: Seat, hushed_row: Int?) -> Bool {
  audience.moods[from] is :giggling(giggle)
    and giggle.stage is :burst
    and giggle.left == 12
    and audience.moods[to] is :calm
    and audience.has_straight_face(to)
    and distance(from, to) == 1
    and hushed_row != row_of(from)
    and hushed_row != row_of(to)
}

spec fn shakes_from(audience: Hall, way: Direction, seat: Seat, hushed_row: Int?) -> Int {
  if neighbor(seat, way) is some(from) and shakes(audience, from, seat, hushed_row) { 1 } else { 0 }
}

// One beat of a dignitary's composure, in README.md's figures, so that it can check Composure's.
spec fn is_worn_down(was: Hall, seat: Seat, after: Composure?, hushed_row: Int?) -> Bool {
  before = was.composures[seat] else return after is none
  losses = shakes_from(was, :left, seat, hushed_row)
    + shakes_from(was, :right, seat, hushed_row)
    + shakes_from(was, :up, seat, hushed_row)
    + shakes_from(was, :down, seat, hushed_row)
  kept = after else return losses >= before.left
  if losses > 0 {
    return kept.left == before.left - losses and kept.returns_in == 100
  }

  if hushed_row == row_of(seat) or before.returns_in <= 1 { return kept.left == 3 }
  kept.left == before.left and kept.returns_in == before.returns_in - 1
}

// Composure goes and comes back by those rules, and whoever loses the last of it catches the
// giggle.
pub spec fn wears_down_dignitaries(was: Hall, now: Hall, hushed_row: Int?) -> Bool {
  every seat in 0..seat_count {
    is_worn_down(was, seat, now.composures[seat], hushed_row)
      and if has_just_cracked(was, now, seat) { now.moods[seat] is :giggling(_) }
  }
}

pub spec fn has_just_cracked(was: Hall, now: Hall, seat: Seat) -> Bool {
  was.has_straight_face(seat) and not now.has_straight_face(seat)
}

// Each new laugh was set off or cracked by its recorded source, and nobody who is set off escapes.
pub spec fn spreads_by_bursts(was: Hall, now: Hall, hushed_row: Int?) -> Bool {
  (every index in was.laughs.size..now.laughs.size {
    now.laughs[index].source is some(source)
      and (sets_off(was, now.laughs[source].seat, now.laughs[index].seat, hushed_row)
        or shakes(was, now.laughs[source].seat, now.laughs[index].seat, hushed_row))
  })
    and every from in 0..seat_count {
      every to in 0..seat_count {
        if sets_off(was, from, to, hushed_row) { now.moods[to] is :giggling(_) }
      }
    }
}

// What a beat may do to one guest. A glare doesn't lengthen a recovery that has begun.
spec fn is_a_beat_on(was: Mood, now: Mood, is_hushed: Bool) -> Bool {
  match was {
    :calm | :giggling(_) if is_hushed => now == :stony(recovery_time)
    :calm => now is :calm or (now is :giggling(giggle) and giggle == Giggle.new(giggle.laugh))
    :giggling(_) | :stony(_) => now == was.a_beat_later()
  }
}
