// The end of a game, and the closing screen with its family tree.
import ../bots
import ../ceremony { Ceremony }
import ../fixtures { seating_with }
import ../game { Game, Outcome }
import ../scripts { long_game, tall_game }
import ./player { Player, enter, right }

test "the end is announced in the hall, and then the family tree appears" {
  var player = Player.among_strangers()
  player.wait(10)
  player.press(right)
  player.wait(70)
  expect player.sees("THE GIGGLE HAS DIED OUT") and player.sees("(-_-)  (-_-)")
  player.wait(25)
  expect player.sees("G24─────G25") and player.sees("2 laughs  ·  2 guests  ·  2 generations")
  expect player.sees("G24 started it all") and player.sees("Generation 1, with 1 descendant ")
  player.press(right)
  expect player.sees("G25 caught it from G24, 0:01 in, during The Procession.")
}

test "no key hurries the last look at the hall, or holds it up" {
  var player = Player.in_hall_5()
  expect player.dies_out_after(10.9s)
  player.spend(1.1s)
  before = player.app
  for key in ["p", "r", "n", " ", enter] {
    player.press(key)
    expect player.app == before
  }

  player.spend(1399ms)
  expect player.app == before
  player.spend(1ms)
  expect player.sees("Score 62  ·  2 laughs  ·  2 guests  ·  2 generations")
}

test "each ending is announced as itself, in the hall and on the closing screen" {
  (outcome, headline) = each(
    (Outcome.survived, "THE GIGGLE LIVES!"),
    (Outcome.died_out, "THE GIGGLE HAS DIED OUT"),
    (Outcome.uproar, "UPROAR!"),
  )
  var player = Player.playing(bots.game_ending_in(outcome))
  expect player.news() == headline

  now = player.app.game.now
  epitaph = match outcome {
    :survived => "It reaches the sandwiches"
    :died_out =>
      "It was last heard during {Ceremony.awards.part_at(now - 1).title}. Dignity prevails."
    :uproar => "The usher cleared the hall during {Ceremony.awards.part_at(now).title}."
  }

  player.wait(25)
  expect player.screen.lines()[0].trim() == headline and player.sees(epitaph)
}

test "a giggle that ends with the procession wasn't heard during the welcome" {
  var player = Player.among_strangers()
  player.wait(20)
  player.press(right)
  player.wait(30)
  player.press(right)
  player.wait(100)
  expect player.app.game.now == 120 and player.sees("It was last heard during The Procession.")
}

test "the family tree says when a friend caught it, and during which part" {
  var player = Player.playing(Game.new(seating_with(friends: [27, 28])))
  for _ in 0..3 {
    player.wait(30)
    player.press(right)
  }

  player.wait(140)
  player.press("lll")
  expect player.sees("G27 caught it from G26, 0:09 in, during The Procession.")
  player.press("l")
  expect player.sees("G28 caught it from G27, 0:12 in, during The President's Welcome.")
}

test "the map counts the laughs that it can't hold, and grows with the window" {
  var player = Player.at_the_close_of(tall_game)
  expect player.sees("Score 1,311  ·  19 laughs") and player.sees("9 generations")
  expect player.sees("The family tree (4 laughs out of view) ┄")

  player.press(right)
  player.resize((120, 40))
  panes = player.panes()
  expect panes.map.heading == "The family tree" and panes.map.count("•┬") == 19
  expect panes.map.cells.size == 9 and panes.close_up.cells.size == 21
  hall = player.app.game.hall
  for laugh in hall.laughs {
    expect panes.close_up.names().has(hall.seating.guests[laugh.seat].name)
  }

  expect player.sees("Boris caught it from")
  player.resize((80, 24))
  expect player.sees("The family tree (4 laughs out of view) ┄")
  expect player.sees("Boris caught it from")
}

test "names stay whole as the close-up scrolls, and its heading points to the rest" {
  var player = Player.at_the_close_of(long_game)
  expect player.sees("Score 1,423  ·  17 laughs") and player.sees("13 generations")
  guests = player.app.game.hall.seating.guests.map(guest => guest.name)
  for _ in 0..12 {
    player.press(right)
    shown = player.panes().close_up.names()
    for name in shown { expect guests.has(name) }
    expect shown.any(name => player.sees(" {name} caught it from"))
  }

  expect player.sees("Mei caught it from") and player.sees("Up close ← ┄")
  player.resize((120, 24))
  names = player.panes().close_up.names()
  expect player.sees("Up close ┄")
    and names.size == 17
    and names[0] == "Maud"
    and names[12] == "Mei"
}

test "the close-up's heading has an arrow only while the window leaves laughs out" {
  (script, headings) = each(
    (tall_game, ["The family tree (4 laughs out of view)", "Up close ↓"]),
    (long_game, ["The family tree", "Up close →"]),
  )
  var player = Player.at_the_close_of(script)
  for heading in headings { expect player.sees("{heading} ┄") }
  player.press(right)
  player.resize((120, 40))
  expect player.sees("The family tree ┄") and player.sees("Up close ┄")
  player.resize((80, 24))
  for heading in headings { expect player.sees("{heading} ┄") }
}

test "the selected laugh stays selected and in view through any sizes, even those too small" (
  sizes: List<(u8, u8)>,
) {
  set_time_limit(120s)
  var player = Player.at_the_close_of(long_game)
  player.press(right.repeat(12))
  for (columns, rows) in sizes + [(80, 23), (80, 24)] {
    player.resize((Int(columns), Int(rows)))
    highlights = player.frame.runs().flat_map(row => row.filter(run => run.style.reverse))
    if columns >= 80 and rows >= 24 {
      expect highlights.map(run => run.text) == ["•", "Mei"]
      expect player.screen.lines()[rows - 1].contains("arrows explore")
    }
  }
}
