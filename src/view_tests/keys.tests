// What each key does, and on which screens.
import ../app { App }
import ../bots
import ./player { Player, Scene, enter, right }

test "arrows and letters both hop" {
  var player = Player.among_strangers()
  player.wait(8)
  (arrow, letter, seat) =
    each((right, "l", 25), ("\x1b[D", "h", 23), ("\x1b[A", "k", 14), ("\x1b[B", "j", 34))
  player.press(each(arrow, letter))
  expect player.sees("»G{seat}«") and player.sees("G{seat} has caught it.")
}

test "s stifles and Space nudges, and each takes a breath" {
  var player = Player.among_strangers()
  player.press("s")
  expect player.sees("G24 is holding it in") and player.sees("Breath ●●●○")
  player.press(" ")
  expect player.sees("G24 is laughing out loud") and player.sees("Breath ●●○○")
}

test "with Caps Lock on, L hops, S stifles and P pauses" {
  var player = Player.in_hall_5()
  player.wait(10)
  host = player.app.game.host
  player.press("LS")
  expect player.app.game.host == host + 1 and player.sees("is holding it in")
  player.press("P")
  expect player.sees("PAUSED")
}

test "on every screen, a capital does what its small letter does, and Q quits" {
  set_time_limit(120s)
  player = Player.at(each(Scene.all))
  for letter in "abcdefghijklmnopqrstuvwxyz".chars {
    var small = copy player, capital = copy player
    small.press("{letter}")
    capital.press("{letter.upper_ascii()}")
    expect capital.app == small.app and capital.screen == small.screen
    expect capital.session.has_quit() == (letter == 'q')
  }
}

test "the title screen waits for Space, which doesn't also nudge" {
  var player = Player.new(App.new(7))
  player.wait(10)
  expect player.sees("You are a giggle") and player.app.game.now == 0
  player.press(" ")
  expect player.sees("is quivering") and player.sees("Breath ●●●●")
}

test "Space, Enter and p each leave the title screen or a pause, and none of them nudges" {
  var player = Player.new(App.new(5))
  if each(false, true) {
    player.press(" p")
    expect player.sees("PAUSED")
  }

  player.press(each(" ", enter, "p"))
  expect player.sees("Maud is quivering") and player.sees("Breath ●●●●")
}

test "the instructions explain breath, and end with the usher and the score" {
  player = Player.at(each(:title, :paused))
  expect player.sees("A nudge or a stifle costs one breath.")
  expect player.sees("One comes back every two seconds.")
  expect player.sees("He turns a row to stone, and on his third visit clears the hall.")
  expect player.sees("Keep two or more going to score. Silences pay best.")
}

test "nothing happens during a pause" {
  var player = Player.among_strangers()
  player.wait(10)
  before = player.app.game
  player.press("pls")
  player.wait(100)
  expect player.sees("PAUSED") and player.app.game == before
  player.press("p")
  player.wait(1)
  expect player.app.game.now == 11
}

test "after a win, r replays the same hall and n starts another" {
  var player = Player.playing(bots.play(:careful, 0))
  player.wait(26)
  expect player.sees("THE GIGGLE LIVES!") and player.sees("as a Proper Fit of the Giggles.")
  (key, seed) = each(("r", u32(7)), ("n", u32(8)))
  player.press(each(key, key.upper_ascii()))
  expect player.app.game == App.new(seed).game and player.sees("2:36 to go")
}

test "a larger window has the title screen in its middle" {
  var player = Player.new(App.new(5))
  moved = player.screen.lines().map(line => Text((" ".repeat(10) + line).trim_end()))
  player.resize((100, 30))
  lines = player.screen.lines().map(line => Text(line.trim_end()))
  expect lines[3..27] == moved and (lines[..3] + lines[27..]).all(line => line.is_empty())
}

test "too small a window only asks for more room, and Space does nothing there" {
  var player = Player.new(App.new(5))
  title = player.screen
  player.resize((79, 24))
  player.press(" ")
  expect player.screen.trim() == "Please make the window at least 80 by 24, or press q to quit."
  player.resize((80, 24))
  expect player.screen == title
}

test "no keys, waits or window sizes leave the player without a way to quit" (
  steps: List<(u8, u8)>,
  columns: u8,
  rows: u8,
) {
  set_time_limit(120s)
  var player = Player.among_strangers()
  for (choice, beats) in steps {
    events = player.session.active_events().filter(event => event is not :key(:char('q' | 'Q'), _))
    player.session.send_event(events[choice % events.size])
    player.look()
    player.wait(beats % 16)
    expect player.sees("q quit")
  }

  player.session.resize((Int(columns), Int(rows)))
  player.press("q")
  expect player.session.has_quit()
}
