import ./fixtures { seating_with }

fn Game.wait(edit self, beats: Int) {
  for _ in 0..beats { @tick() }
}

// Hops each way in turn, as soon as the giggle is catching.
fn Game.dash(edit self, path: [Direction]) {
  for direction in path {
    @wait(8)
    @hop(direction)
  }
}

const in_memoriam = 880

test "a giggle that's left alone among strangers dies out, and time stops" {
  var game = Game.new(seating_with())
  game.wait(69)
  expect game.outcome() is none
  game.wait(100)
  expect game.outcome() == :died_out and game.now == 70
}

test "a game can open in any guest, who has the only laugh and is the source of the next" {
  first = each(0..seat_count)
  var game = Game.new(seating_with(), first: first)
  expect game.host == first and game.hall.giggler_count() == 1
  game.dash([if first < 10 { :down } else { :up }])
  expect game.hall.laughs.map(laugh => (laugh.seat, laugh.source))
    == [(first, none), (if first < 10 { first + 10 } else { first - 10 }, some(0))]
}

test "a hop has to wait for the titter" {
  var game = Game.new(seating_with())
  game.hop(:right)
  expect game.host == 24 and game.bulletin?.news == :too_faint(24)
  game.dash([:right])
  expect game.host == 25 and game.bulletin?.news == :caught(25)
}

test "hopping back to a giggler starts no new laugh" {
  var game = Game.new(seating_with())
  game.dash([:right])
  game.hop(:left)
  expect game.host == 24 and game.hall.laughs.size == 2
}

test "burning through a row leaves nowhere to return to" {
  var game = Game.new(seating_with())
  game.dash([:left, :left, :left, :left, :left])
  expect game.host == 20
  game.wait(55)
  game.hop(:right)
  expect game.host == 20 and game.bulletin?.news == :bounced_off(21)
}

test "holding a key against a stony guest changes nothing in the hall" {
  var game = Game.new(seating_with())
  game.dash([:left])
  game.wait(62)
  before = game
  for _ in 0..300 { game.hop(:right) }
  expect game == Game { ..before, bulletin: Bulletin { news: :bounced_off(24), told: 70 } }
}

test "each laugh is recorded at the beat when it began, whether from a hop or from a friend" {
  var game = Game { ..Game.new(seating_with(friends: [24, 25])), now: 100 }
  game.dash([:left])
  game.wait(31)
  expect game.hall.laughs[1..].map(laugh => (laugh.seat, laugh.began)) == [(23, 108), (25, 139)]
}

test "when the host turns stony, the player carries on in the nearest giggler" {
  var game = Game.new(seating_with())
  game.dash([:left, :left, :right, :right])
  game.wait(70 - 32)
  expect game.host == 23 and game.bulletin?.news == :carried_on(23)
}

test "noise that the organ covers brings the usher during a silence" {
  var covered = Game.new(seating_with())
  var exposed = Game { ..covered, now: in_memoriam }
  covered.dash([:left, :left, :down])
  covered.wait(30)
  expect covered.usher == :listening(0) and covered.visits == 0

  exposed.dash([:left, :left, :down])
  exposed.wait(30)
  expect exposed.usher is :glaring(2, _) and exposed.visits == 1
  expect exposed.bulletin?.news == :hushed(2) and exposed.hall.giggler_count() == 1
}

test "a row that the usher hushes is stony for the full twenty seconds" {
  var game = Game { ..Game.new(seating_with()), now: in_memoriam }
  game.dash([:left, :left, :down])
  while game.visits == 0 and game.outcome() is none { game.tick() }
  expect game.hall.moods[each(20..30)] == :stony(200)
}

test "a glare is announced even on the beat when it drives the player out of their guest" {
  var game = Game { ..Game.new(seating_with()), now: in_memoriam }
  game.dash([:left, :left, :down])
  game.hop(:up)
  while game.visits == 0 and game.outcome() is none { game.tick() }
  expect game.host == 32 and game.bulletin?.news == :hushed(2)
}

test "the usher's third visit is an uproar" {
  var game = Game { ..Game.new(seating_with()), now: in_memoriam, visits: 2 }
  game.dash([:left, :left, :down])
  game.wait(30)
  expect game.outcome() == :uproar
}

test "a giggle that's alive at the last beat has survived" {
  var game = Game { ..Game.new(seating_with()), now: Ceremony.awards.total_beats() - 20 }
  game.wait(100)
  game.hop(:left)
  expect game.outcome() == :survived and game.hall.laughs.size == 1
}

test "a stifled guest is silent, and never sets off their friend" {
  var game = Game.new(seating_with(friends: [24, 25]))
  game.wait(37)
  game.play_trick(:stifle)
  expect game.hall.noise() == 0
  game.wait(100)
  expect game.hall.laughs.size == 1
}

test "a nudge makes a wheeze catching again" {
  var game = Game.new(seating_with())
  game.wait(69)
  game.hop(:left)
  expect game.host == 24
  game.play_trick(:nudge)
  game.hop(:left)
  expect game.host == 23
}

test "a trick costs breath only if it works, and breath comes back" {
  var game = Game { ..Game.new(seating_with()), breath: 19 }
  game.play_trick(:stifle)
  expect game.bulletin?.news == :out_of_breath and game.hall.noise() == 1
  game.wait(1)
  game.play_trick(:stifle)
  expect game.breath == 0 and game.hall.noise() == 0
  game.wait(20)
  game.play_trick(:stifle)
  expect game.breath == 20 and game.bulletin?.news == :no_effect(:stifle, 24)
}

test "each giggler earns points at each beat, unless they're alone or overheard" {
  var game = Game { ..Game.new(seating_with()), now: in_memoriam }
  game.dash([:left])
  expect game.score == 0
  game.wait(30)
  expect game.score == 30 * 2 * 4
  game.wait(5)
  expect game.hall.noise() == 6 and game.score == 30 * 2 * 4
}

test "a nudge on a gaffe earns a bonus and full breath, once" {
  var game = Game { ..Game.new(seating_with()), now: 100, breath: 20 }
  game.play_trick(:nudge)
  expect game.score == 200 and game.breath == 80
  game.hop(:left)
  game.play_trick(:nudge)
  expect game.score == 200 and game.breath == 60
  game.wait(20)
  expect Game { ..game, now: 220 }.is_gaffe_open()
}

test "an early nudge, a late nudge and a stifle earn no bonus" {
  (now, trick) = each((99, Trick.nudge), (120, Trick.nudge), (100, Trick.stifle))
  var game = Game { ..Game.new(seating_with()), now }
  game.play_trick(trick)
  expect game.score == 0
}

test "breath comes back to four tricks' worth, and no further" {
  var game = Game { ..Game.new(seating_with()), breath: 70 }
  game.wait(30)
  expect game.breath == 80
}

test "a speech pays twice as much as music or applause, and a silence four times" {
  // These are the gaffes in the procession, the welcome, the ovation and the memorial.
  (now, times) = each((100, 1), (220, 2), (660, 1), (940, 4))
  var game = Game { ..Game.new(seating_with()), now }
  game.play_trick(:nudge)
  expect game.score == 200 * times

  // A burst and a quiver make 5 noise, which the memorial only just covers.
  game.hop(:left)
  game.wait(1)
  expect game.score == (200 + 2) * times
}

test "a gaffe that has paid stays used for as long as it hangs in the air" {
  var game = Game { ..Game.new(seating_with()), now: 100 }
  game.play_trick(:nudge)
  game.wait(each(0..=20))
  expect not game.is_gaffe_open()
}

test "each ceremony ends when its own program does" {
  (ceremony, last_beat) =
    each((Ceremony.awards, 1559), (Ceremony.wedding, 1199), (Ceremony.funeral, 1359))
  var game = Game { ..Game.new(seating_with(), ceremony), now: last_beat - 1 }
  expect game.outcome() is none
  game.wait(5)
  expect game.outcome() == :survived and game.now == last_beat
}

test "on tour, dignitaries take their seats, and everyone else stays as they were" (seed: Int) {
  ceremony = each(Ceremony.all)
  plan = Seating.new(seed)
  var newcomers = List<(Int, Text)>()
  for seat, guest in Game.on_tour(plan, ceremony).hall.seating.guests {
    if guest == plan.guests[seat] { continue }
    expect guest.role is :dignitary
    newcomers.push((seat, guest.name))
  }

  match ceremony {
    :awards => expect newcomers == [(6, "Mayor")]
    :wedding => expect newcomers == [(2, "Vicar"), (47, "Aunt")]
    :funeral => expect newcomers == [(4, "Widow"), (29, "Judge"), (41, "Duke")]
  }
}

test "a hop to a dignitary is refused, and the reason holds until they crack" {
  var game = Game.new(seating_with(dignitaries: [25]))
  game.dash([:right])
  expect game.host == 24 and game.bulletin?.news == :too_dignified(25)
  expect game.is_still_true(:too_dignified(25)) and not game.is_still_true(:too_dignified(23))
}

// One beat short of cracking a dignitary in seat 25, at `now`. Guests 24 and 14 are honkers.
fn about_to_crack(now: Beat, dignitaries: [Seat] = [25]) -> Game {
  var hall = Hall.new(seating_with(honkers: [24, 14], dignitaries: dignitaries), 24)
  path: List<Seat> = [24, 14, 15, 16, 26]
  for step, seat in path {
    if step > 0 { expect hall.pass(path[step - 1], seat, 0) }
    expect hall.play_trick(seat, :nudge)
  }

  Game { ceremony: :awards, hall, host: 26, now }
}

test "a crack pays 500 times the part in which its laugh begins, whatever the noise" {
  // These end in music, on the first beat of a speech, in a silence and on the first of applause.
  (now, points) = each((118, 500), (119, 1000), (in_memoriam, 2000), (319, 500))
  var game = about_to_crack(now)
  expect game.hall.noise() > game.part().cover
  game.tick()
  expect game.score == points and game.bulletin?.news == :cracked([25], points)
}

test "a crack is announced even on the beat when the usher hushes another row" {
  var game = Game { ..about_to_crack(0), usher: :listening(99) }
  game.hop(:down)
  game.play_trick(:nudge)
  game.hop(:left)
  game.play_trick(:nudge)
  game.tick()
  expect game.usher is :glaring(1, _) and game.bulletin?.news == :cracked([25], 500)
}

test "two who crack on one beat both pay, and are both announced" {
  var game = about_to_crack(0, dignitaries: [25, 27])
  for way in [Direction.up, :right, :right, :down] {
    game.hop(way)
    game.play_trick(:nudge)
  }

  game.tick()
  expect game.score == 1000 and game.bulletin?.news == :cracked([25, 27], 1000)
}
