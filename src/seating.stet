// The seating plan: who sits where, and who came with whom. It doesn't change during a ceremony.
import random

pub const row_count = 5
pub const row_size = 10
pub const seat_count = row_count * row_size

// A laugh runs through a party by itself, so a large party would be an uproar that nobody can stop.
const max_party_size = 4
const friendship_chance = 0.4
const honker_count = 7

const names = """
  Ada Agnes Amir Basil Bea Boris Cecil Chidi Cleo Cyril Dev Dot Edna Elif Enid Felix Fern Gus Hana
  Hugo Ida Igor Ines Ivy Jun Kofi Lars Leila Mabel Maud Mei Milo Nigel Noor Olga Omar Otto Pearl
  Percy Priya Quinn Ravi Rosa Sybil Tariq Una Vera Wilf Yuki Zora
  """

// Seats are numbered from left to right, starting with the front row.
pub type Seat = Int where 0 <= it < seat_count

pub table Direction | rows: Int | columns: Int {
  left              | 0         | -1
  right             | 0         | 1
  up                | -1        | 0
  down              | 1         | 0
}

pub fn row_of(seat: Seat) -> Int {
  claim result * row_size <= seat < (result + 1) * row_size

  seat / row_size
}

pub fn column_of(seat: Seat) -> Int { seat % row_size }

// True if `other` is the next seat in that direction. This doesn't use Direction's table or the
// functions above, so that it can check them.
spec fn is_next_to(seat: Int, direction: Direction, other: Int) -> Bool {
  match direction {
    :left => other == seat - 1 and seat % row_size != 0
    :right => other == seat + 1 and other % row_size != 0
    :up => other == seat - row_size
    :down => other == seat + row_size
  }
}

// The number of hops from one seat to the other.
pub fn distance(a: Seat, b: Seat) -> Int {
  // Other claims use a distance of 1 to mean neighbors.
  claim (result == 1)
    == (is_next_to(a, :left, b)
      or is_next_to(a, :right, b)
      or is_next_to(a, :up, b)
      or is_next_to(a, :down, b))

  (row_of(a) - row_of(b)).abs() + (column_of(a) - column_of(b)).abs()
}

// Claims use `distance` to say who is nearest, so it has to count the hops of the shortest way:
// no hop gains more than one, and until the two seats meet, some hop does gain one.
pub proof fn distance_counts_hops(from: Seat, to: Seat) {
  claim distance(from, to) >= 0 and (distance(from, to) == 0) == (from == to)
  claim every way: Direction {
    if neighbor(from, way) is some(next) { distance(next, to) >= distance(from, to) - 1 }
  }

  claim from == to or any way: Direction {
    neighbor(from, way) is some(next) and distance(next, to) < distance(from, to)
  }
}

// Returns none at the edge of the hall.
pub fn neighbor(seat: Seat, direction: Direction) -> Seat? {
  claim if result is some(other) { distance(seat, other) == 1 }
  claim every other in 0..seat_count { (result == other) == is_next_to(seat, direction, other) }

  row = row_of(seat) + direction.rows
  column = column_of(seat) + direction.columns
  if 0 <= row < row_count and 0 <= column < row_size { row * row_size + column } else { none }
}

// Guests who came together have the same party. A dignitary has none, and so has no friends.
pub type Role = ordinary(party: Int) | honker(party: Int) | dignitary

pub data Guest { name: Text, role: Role }

pub fn Guest.party(self) -> Int? {
  if @role is :ordinary(party) | :honker(party) { party } else { none }
}

// What to call a guest within a sentence, and at its start.
pub fn Guest.mention(self) -> Text {
  if @role is :dignitary { "the {@name}" } else { @name }
}

pub fn Guest.subject(self) -> Text {
  if @role is :dignitary { "The {@name}" } else { @name }
}

// The row counts from the front and the place from the left, and both start at 1.
pub data Dignitary { name: Text, row: Int, place: Int }

pub data Seating { guests: List<Guest> } where guests.size == seat_count

pub fn Seating.new(seed: Int) -> Seating {
  var rng = random.new(seed)
  var guests = names.words().map(name => Guest { name, role: :ordinary(0) })
  rng.shuffle(edit guests)
  for index, edit guest in guests {
    guest.role = if index < honker_count { :honker(index) } else { :ordinary(index) }
  }

  rng.shuffle(edit guests)  // This scatters the honkers.
  var seating = Seating { guests }, pairs = neighboring_pairs()
  rng.shuffle(edit pairs)
  for (a, b) in pairs {
    if rng.chance(friendship_chance) { seating.join_parties_if_small(a, b) }
  }

  seating
}

// Such as "the Widow, the Judge and the Duke".
pub fn Seating.mention_all(self, seats: [Seat]) -> Text {
  var text = ""
  for index, seat in seats {
    if index > 0 {
      text.add(if index == seats.size - 1 { " and " } else { ", " })
    }

    text.add(@guests[seat].mention())
  }

  text
}

// The dignitary replaces that seat's guest, and everyone else stays as they were.
pub fn Seating.make_way_for(edit self, dignitary: Dignitary) {
  seat = (dignitary.row - 1) * row_size + dignitary.place - 1
  @guests[seat] = Guest { name: dignitary.name, role: :dignitary }
}

// Friends are neighbors who came in the same party.
pub fn Seating.are_friends(self, a: Seat, b: Seat) -> Bool {
  @guests[a].party() is some(party) and @guests[b].party() == party and distance(a, b) == 1
}

fn Seating.join_parties_if_small(edit self, a: Seat, b: Seat) {
  (some(kept), some(joining)) = (@guests[a].party(), @guests[b].party()) else return
  size =
    @guests.count(guest => guest.party() is some(party) and (party == kept or party == joining))
  if size > max_party_size { return }

  for edit guest in @guests {
    if edit guest.role is :ordinary(party) | :honker(party) and party == joining { party = kept }
  }
}

fn neighboring_pairs() -> List<(Seat, Seat)> {
  var pairs = List<(Seat, Seat)>()
  for seat in 0..seat_count {
    if neighbor(seat, :right) is some(other) { pairs.push((seat, other)) }
    if neighbor(seat, :down) is some(other) { pairs.push((seat, other)) }
  }

  pairs
}
