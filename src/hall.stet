// The audience: everyone's mood, and the record of who caught the giggle from whom.
part hall_queries, hall_specs

import ./ceremony { Beat }
import ./composure { Composure }
import ./mood { Giggle, Mood, Trick, recovery_time }
import ./seating { Direction, Seat, Seating, distance, neighbor, row_count, row_of, seat_count }

// `source` is the position in the record of the laugh that caused this one.
pub data Laugh { seat: Seat, began: Beat, source: Size? }

// Only a dignitary who hasn't cracked has any.
pub type Composures = [Composure?; seat_count]

pub type Hall {
  pub readonly seating: Seating,
  pub readonly moods: [Mood; seat_count],
  pub readonly composures: Composures,
  pub readonly laughs: List<Laugh>,
}
  // The record is one tree: each laugh but the first has a source, which is an earlier laugh.
  claim @laughs.size > 0
  claim every index, laugh in @laughs {
    if laugh.source is some(source) { source < index } else { index == 0 }
  }

  // Every giggle is in the record, under the right seat.
  claim every seat in 0..seat_count {
    if @moods[seat] is :giggling(giggle) {
      giggle.laugh < @laughs.size and @laughs[giggle.laugh].seat == seat
    }
  }

  // Nobody stays stony once their time is up.
  claim every seat in 0..seat_count {
    if @moods[seat] is :stony(left) { 1 <= left <= recovery_time }
  }

  // Only a dignitary has composure, and they have it just until their first laugh.
  claim every seat in 0..seat_count {
    if @composures[seat] is some(composure) {
      @seating.guests[seat].role is :dignitary and 1 <= composure.left <= 3
    }
  }
  claim every laugh in @laughs { @composures[laugh.seat] is none }
  claim every seat in 0..seat_count {
    if @seating.guests[seat].role is :dignitary and @composures[seat] is none {
      any laugh in @laughs { laugh.seat == seat }
    }
  }

  claim every method { cracks_are_final(old self, self) }
  claim every method { @seating == old @seating }
  claim every method { keeps_the_record(old self, self) }
  claim every method { sources_were_giggling(old self, self) }
  claim every method { records_each_new_giggle(old self, self) }
  claim every method { spares_the_recovering(old self, self) }
  claim every method { giggles_end_in_stone(old self, self) }

pub fn Hall.new(take seating: Seating, first: Seat) -> Hall {
  require seating.guests[first].role is not :dignitary

  // Every dignitary begins with all three.
  claim every seat in 0..seat_count {
    if seating.guests[seat].role is :dignitary { result.composures[seat]?.left == 3 }
  }

  var composures: Composures = [none; seat_count]
  for seat in 0..seat_count {
    if seating.guests[seat].role is :dignitary { composures[seat] = Composure {} }
  }

  var moods = [Mood.calm; seat_count]
  moods[first] = :giggling(Giggle.new(0))
  Hall { seating, moods, composures, laughs: [Laugh { seat: first, began: 0, source: none }] }
}

// True of a dignitary who hasn't cracked.
pub fn Hall.has_straight_face(self, seat: Seat) -> Bool {
  // Other claims use this, so it's checked against the record, which the code doesn't look at.
  claim result
    == (@seating.guests[seat].role is :dignitary and every laugh in @laughs { laugh.seat != seat })

  @composures[seat] is not none
}

pub fn Hall.giggler_count(self) -> Size { @moods.count(mood => mood is :giggling(_)) }

// The seats of the dignitaries who haven't cracked.
pub fn Hall.straight_faces(self) -> List<Seat> {
  claim every seat in 0..seat_count { result.has(seat) == @has_straight_face(seat) }

  var seats = List<Seat>()
  for seat in 0..seat_count {
    if @has_straight_face(seat) { seats.push(seat) }
  }

  seats
}

pub fn Hall.noise_at(self, seat: Seat) -> Int {
  spec role = @seating.guests[seat].role
  claim result
    == loudness(@moods[seat])
      * if role is :dignitary { 3 } else if role is :honker(_) { 2 } else { 1 }

  :giggling(giggle) = @moods[seat] else return 0
  match @seating.guests[seat].role {
    :ordinary(_) => giggle.stage.noise
    :honker(_) => 2 * giggle.stage.noise
    :dignitary => 3 * giggle.stage.noise
  }
}

pub fn Hall.noise(self) -> Int {
  claim result == range_list(0, seat_count).sum(seat => @noise_at(seat))

  var total = 0
  for seat in 0..seat_count { total += @noise_at(seat) }
  total
}

pub fn Hall.noisiest_row(self) -> Int {
  claim 0 <= result < row_count
  claim every row in 0..row_count { row_noise(self, row) <= row_noise(self, result) }

  // A tie goes to the row that's nearest the front.
  claim every row in 0..result { row_noise(self, row) < row_noise(self, result) }

  var totals = [0; row_count]
  for seat in 0..seat_count {
    invariant every row in 0..row_count { totals[row] == row_noise_before(self, row, seat) }

    totals[row_of(seat)] += @noise_at(seat)
  }

  totals.find_max_by(total => total) else panic("the hall has rows")
}

// Passes the giggle to a calm neighbor, and says whether they caught it.
pub fn Hall.pass(edit self, from: Seat, to: Seat, now: Beat) -> Bool {
  claim result
    == (distance(from, to) == 1
      and (old @moods)[to] is :calm
      and not (old self).has_straight_face(to)
      and (old @moods)[from] is :giggling(giggle)
      and giggle.stage is :titter | :burst | :snort)
  claim if result { @moods[to] is :giggling(_) } else { self == old self }
  claim @composures == old @composures
  claim dates_new_laughs(old self, self, now)
  claim every other in 0..seat_count { other == to or @moods[other] == (old @moods)[other] }

  :giggling(source) = @moods[from] else return false
  if @has_straight_face(to) { return false }
  if not source.stage.is_catching or distance(from, to) != 1 or @moods[to] is not :calm {
    return false
  }

  @moods[to] = :giggling(Giggle.new(@laughs.size))
  @laughs.push(Laugh { seat: to, began: now, source: source.laugh })
  true
}

// Says whether the trick had any effect.
pub fn Hall.play_trick(edit self, seat: Seat, trick: Trick) -> Bool {
  claim @laughs == old @laughs and @composures == old @composures
  claim every other in 0..seat_count { other == seat or @moods[other] == (old @moods)[other] }

  next = @moods[seat].giggle()?.after(trick) else return false
  @moods[seat] = :giggling(next)
  true
}

// Lets one beat go by. Whoever is laughing out loud sets off their calm friends, and wears down any
// dignitary beside them. The usher's glare comes first, and turns all of `hushed_row` stony,
// whether they were giggling or not.
pub fn Hall.tick(edit self, now: Beat, hushed_row: Int? = none) {
  claim dates_new_laughs(old self, self, now)
  claim spreads_by_bursts(old self, self, hushed_row)
  claim wears_down_dignitaries(old self, self, hushed_row)
  claim every seat in 0..seat_count {
    is_a_beat_on((old @moods)[seat], @moods[seat], hushed_row == row_of(seat))
  }

  before = @moods
  for seat in 0..seat_count {
    // Each seat is judged by the moods before the beat, so the order of the seats doesn't matter.
    invariant every done in 0..seat {
      is_a_beat_on(before[done], @moods[done], hushed_row == row_of(done))
    }

    invariant every done in 0..seat {
      every from in 0..seat_count {
        if sets_off(old self, from, done, hushed_row) { @moods[done] is :giggling(_) }
      }
    }

    // Each new laugh so far has a cause.
    invariant every index in (old @laughs).size..@laughs.size {
      @laughs[index].source is some(cause)
        and cause < (old @laughs).size
        and (sets_off(old self, (old @laughs)[cause].seat, @laughs[index].seat, hushed_row)
          or shakes(old self, (old @laughs)[cause].seat, @laughs[index].seat, hushed_row))
    }

    var culprit: Seat? = none
    if @composures[seat] is some(composure) {
      match wear_down(composure, before, seat, hushed_row) {
        :holds(kept) => @composures[seat] = kept
        :cracks(burster) => {
          @composures[seat] = none
          culprit = burster
        }
      }
    } else if before[seat] is :calm {
      culprit = bursting_friend(@seating, before, seat, hushed_row)
    }

    // A guest who is set off has a culprit.
    prove every from in 0..seat_count {
      if sets_off(old self, from, seat, hushed_row) { culprit is not none }
    }

    if hushed_row == row_of(seat) and before[seat] is not :stony(_) {
      @moods[seat] = :stony(recovery_time)
    } else if culprit is some(from) and before[from] is :giggling(source) {
      @moods[seat] = :giggling(Giggle.new(@laughs.size))
      @laughs.push(Laugh { seat, began: now, source: source.laugh })
    } else {
      @moods[seat] = before[seat].a_beat_later()
    }
  }
}

// What a beat does to a dignitary.
type Wear = holds(Composure) | cracks(culprit: Seat)

// If several bursts begin at once and crack them, the first gets the credit, as among friends.
fn wear_down(
  composure: Composure,
  moods: [Mood; seat_count],
  seat: Seat,
  hushed_row: Int?,
) -> Wear {
  // The culprit is a neighbor at the start of a burst, and clear of the glare.
  claim if result is :cracks(from) {
    distance(from, seat) == 1
      and moods[from] is :giggling(heard)
      and heard.is_starting_to_burst()
      and moods[seat] is :calm
      and hushed_row != row_of(from)
      and hushed_row != row_of(seat)
  }

  if hushed_row == row_of(seat) { return :holds(Composure {}) }

  var bursters = List<Seat>()
  for direction in Direction.all {
    other = neighbor(seat, direction) else continue
    if hushed_row == row_of(other) or moods[seat] is not :calm { continue }
    if moods[other] is :giggling(giggle) and giggle.is_starting_to_burst() { bursters.push(other) }
  }

  kept = composure.a_beat_later(bursters.size) else return :cracks(bursters[0])
  :holds(kept)
}

// If several friends are laughing out loud, the first of them gets the credit.
fn bursting_friend(
  seating: Seating,
  moods: [Mood; seat_count],
  seat: Seat,
  hushed_row: Int?,
) -> Seat? {
  claim if result is some(friend) { distance(friend, seat) == 1 }
  claim every missed in 0..seat_count {
    if result is none and seating.are_friends(missed, seat) and hushed_row != row_of(missed) {
      moods[missed].giggle()?.stage != :burst
    }
  }

  for direction in Direction.all {
    other = neighbor(seat, direction) else continue
    if hushed_row == row_of(other) { continue }
    if seating.are_friends(other, seat) and moods[other].giggle()?.stage == :burst { return other }
  }

  none
}
