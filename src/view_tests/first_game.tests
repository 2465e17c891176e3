// README.md's first game, which has to come out as it says for a quick player and for a slow one.
import ./player { Player, right }

test "the first game scores 262, wherever in each of its moments the keys are pressed" {
  set_time_limit(120s)
  var player = Player.in_hall_5()
  expect player.sees("»Maud«")

  (hop, stifle, nudge) = each((50, 50, 104), (55, 60, 100), (55, 60, 114), (69, 76, 119))
  player.wait_until(hop)
  expect player.sees("Maud is running out")
  player.press(right)
  player.wait_until(stifle)
  player.press("s")
  expect player.sees("Quinn is holding it in")
  player.wait_until(nudge)
  expect player.sees("One pair of waders squeaks.  ** Nudge now! **")
  player.press(" ")
  expect player.sees("Perfect timing! +200")

  player.play_to_the_close()
  expect player.screen.lines()[..3].map(line => line.trim()) == [
    "THE GIGGLE HAS DIED OUT",
    "It was last heard during The President's Welcome. Dignity prevails.",
    "Score 262  ·  2 laughs  ·  2 guests  ·  2 generations",
  ]
  player.press(right)
  expect player.sees("Quinn caught it from Maud, 0:03 in, during The Procession.")
}
