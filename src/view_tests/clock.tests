// How the clock keeps to the time that has been played.
import ../winners
import ./player { Player, enter }

test "the ceremony waits while the window is too small" {
  var player = Player.among_strangers()
  player.resize(each((79, 24), (80, 23)))
  player.wait(10)
  expect player.sees("at least 80 by 24") and player.app.game.now == 0
  player.resize((100, 30))
  player.wait(10)
  expect player.app.game.now == 10
}

test "play adds up between pauses, or shrinkings of the window, that are under a beat apart" {
  var player = Player.in_hall_5()
  is_by_key = each(true, false)
  for turn in 0..90 {
    player.spend(60ms)
    if is_by_key {
      player.press("p")
    } else {
      player.resize(if turn % 2 == 0 { (60, 20) } else { (80, 24) })
    }
  }

  expect player.sees("2:33 to go") and player.sees("Maud is tittering")
  expect player.dies_out_after(8200ms) and player.sees("Score 62 ")
}

test "a minute's pause adds nothing to the play" {
  var player = Player.in_hall_5()
  player.spend(1500ms)
  player.press("p")
  player.spend(1m)
  player.press("p")
  expect player.sees("2:34 to go")
  expect player.dies_out_after(9400ms) and player.sees("Score 62 ")
}

type Interruption = press_p | shrink | restore | press_another_key
type Interruptions = List<(u8, Interruption)> where 1 <= it.size <= 12

test "whatever the pattern of pauses and resizing, the clock is within a beat of the time played" (
  pattern: Interruptions,
) {
  set_time_limit(120s)
  lateness = each(0ms, 7ms)
  var player = Player.in_hall_5(), played = 0s, is_paused = false, is_small = false

  // The pattern repeats, so that a small error adds up. The game would last 10.9 seconds.
  for turn in 0..40 {
    (millis, interruption) = pattern[turn % pattern.size]
    time = Duration.from_ms(millis)
    player.spend(time, lateness)
    if not is_paused and not is_small { played += time }
    match interruption {
      :press_p => {
        player.press("p")
        if not is_small { is_paused = not is_paused }
      }
      :shrink | :restore => {
        is_small = interruption is :shrink
        player.resize(if is_small { (60, 20) } else { (80, 24) })
      }
      :press_another_key => player.press("x")
    }

    expect 0s <= played - 100ms * player.app.game.now < 100ms
  }
}

test "a new game has its first beat after a whole tenth of a second, however the last one ended" {
  var player = Player.before_the_mayor()
  player.spend(30ms)
  player.press("pp")
  keys = each("r", "n", "w", "{enter} ")
  if keys.starts_with(enter) { player.app.game = winners.win(:awards) }
  player.play_to_the_close()
  player.press(keys)
  player.spend(99ms)
  expect player.app.game.now == 0
  player.spend(1ms)
  expect player.app.game.now == 1
}

test "after the program has been stopped, as by SIGSTOP, play goes on from where it was" {
  var player = Player.in_hall_5()
  player.spend(1s)
  player.session.advance(15s)
  player.look()
  expect player.app.game.now == 11
  player.spend(1s)
  expect player.app.game.now == 21
}

test "a beat that falls due just as the window shrinks is played once, and in step" {
  var player = Player.in_hall_5()
  player.session.advance(130ms)
  player.resize((60, 20))
  player.spend(1s)
  player.resize((80, 24))
  player.spend(69ms)
  expect player.app.game.now == 1
  player.spend(1ms)
  expect player.app.game.now == 2
}
