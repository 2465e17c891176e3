// Starting the tour, its cards, and banking its wins.
import ../app { App }
import ../bots
import ../ceremony { Ceremony }
import ../scripts { tall_game }
import ../winners
import ./player { Player, enter }

test "t starts the tour in this hall, from the title or a single game's closing screen" {
  var player = Player.at(each(:title, :closing))
  seed = player.app.seed
  expect player.sees("t tour") and not player.sees("Mayor") and not player.sees("Cracked")
  player.press(each("t", "T"))
  expect player.app == App.on_tour(seed, :awards) and player.sees("1 of 3, in hall {seed}")
}

test "t does nothing during a game or a tour" {
  var player = Player.at(each(:card, :playing, :paused, :last_look, :won))
  before = player.app
  player.press("t")
  expect player.app == before and not player.sees("t tour")
}

test "the single game in hall 5 has no dignitary and scores 1,311, and T then opens the tour" {
  var player = Player.in_hall_5()
  expect player.sees("Percy") and not player.sees(each("<o_o>", "♦", "Cracked"))
  player.play_to_the_close(tall_game)
  expect player.sees("Score 1,311 ")
  player.press("T")
  expect player.sees("Awards for Excellence in Drainage") and player.sees("1 of 3, in hall 5")
}

fn Player.is_told_how_to_crack(self) -> Bool {
  [
    "<o_o>    You can't hop to a dignitary until they crack. Each burst beside",
    "♦♦♦     them takes one ♦, and losing the last cracks them, for 500 points",
    "or more. All three return ten seconds after the latest loss, or at",
    "a glare. They're three times as loud. To win, crack all and survive.",
  ].all(line => @sees(line))
}

test "a card names its ceremony and dignitaries, explains cracking and waits for Space" {
  (ceremony, names): (Ceremony, List<Text>) = each(
    (:awards, ["Awards for Excellence in Drainage", "the Mayor (row 1, seat 7)"]),
    (:wedding, ["Gerald's Wedding", "the Vicar (row 1, seat 3)", "the Aunt (row 5, seat 8)"]),
    (:funeral, ["The President's Funeral", "the Widow", "the Judge (row 3, seat 10)", "the Duke"]),
  )
  var player = Player.on_tour(5, ceremony)
  player.press("{enter}plsrn")
  player.wait(30)
  expect names.all(name => player.sees(name)) and player.is_told_how_to_crack()
  expect player.app == App.on_tour(5, ceremony)
  player.press(" ")
  expect player.sees("is quivering") and player.sees("Breath ●●●●") and player.sees("Cracked 0/")
}

test "a pause on tour has all the usual instructions, and explains cracking too" {
  var player = Player.on_tour(5, :awards)
  player.press(" p")
  single = Player.at(:paused)
  expect single.screen.lines().all(line => player.sees(line.trim()))
  expect player.is_told_how_to_crack() and not single.sees("crack")

  player = Player.on_tour(5, :funeral)
  player.press(" p")
  expect player.sees("You are a giggle at a very solemn funeral.")
}

test "on tour, r and n replay this ceremony at once, in the same hall or the next" {
  var player = Player.on_tour(5, :wedding)
  player.press(" ")
  player.play_to_the_close()
  expect not player.sees("t tour")
  (key, seed) = each(("tr", u32(5)), ("tn", u32(6)))
  player.press(key)
  expect player.app == App { ..App.on_tour(seed, :wedding), screen: :playing }
}

test "a whole tour banks each ceremony once, however often the wedding is replayed" {
  set_time_limit(120s)
  var player = Player.before_the_mayor()
  player.play_to_the_close(winners.script(:awards))
  expect player.sees("Score 10,845  ·  67 laughs") and player.sees("enter go on")
  player.press(enter)
  expect player.sees("Gerald's Wedding") and player.sees("2 of 3, in hall 6")
  player.press(" ")
  expect player.sees("2:00 to go")
  player.play_to_the_close(winners.script(:wedding))
  if each(false, true) {
    player.press("r")
    player.play_to_the_close()
    player.press(enter)
    expect player.sees("THE GIGGLE HAS DIED OUT") and not player.sees("enter")
    player.press("r")
    player.play_to_the_close(winners.script(:wedding))
  }

  expect player.sees("Score 10,679  ·  54 laughs")
  player.press("{enter}{enter} ")
  expect player.sees("2:16 to go") and player.app.seed == 7
  player.play_to_the_close(winners.script(:funeral))
  expect player.sees("Score 10,889  ·  57 laughs")
  player.press("{enter}{enter}rn ")
  expect player.scores() == [
    "The 94th Awards for Excellence in Drainage 10,845",
    "Gerald's Wedding 10,679",
    "The President's Funeral 10,889",
    "Total 32,413",
  ]
}

test "a tour that opens at the funeral ends with one score, and t then starts afresh" {
  set_time_limit(120s)
  var player = Player.on_tour(7, :funeral)
  player.press(" ")
  player.play_to_the_close(winners.script(:funeral))
  player.press(enter)
  expect player.scores() == ["The President's Funeral 10,889", "Total 10,889"]
  expect player.sees("t new tour in hall 7")
  player.press("t")
  expect player.app == App.on_tour(7, :awards)
}

test "n keeps what's banked, and the next ceremony follows the hall that was won" {
  var player = Player.on_tour(5, :awards)
  for ceremony in [Ceremony.awards, :wedding] {
    player.press(" ")
    player.play_to_the_close()
    player.press("n")
    player.app.game = winners.win(ceremony)
    player.play_to_the_close()
    player.press(enter)
  }

  expect player.sees("3 of 3, in hall 9") and player.app.tour?.total() == 10_845 + 10_679
}

test "Enter does nothing, and isn't offered, after a missed dignitary or a single game's win" {
  var player = Player.on_tour(6, :wedding)
  is_on_tour = each(true, false)
  if is_on_tour {
    player.app.game = bots.wedding_that_misses_the_vicar()
  } else {
    player.app = App { seed: 6, game: bots.game_ending_in(:survived) }
  }

  player.press(" ")
  expect player.sees("THE GIGGLE LIVES!")
  player.play_to_the_close()
  before = player.app
  player.press(enter)
  expect player.app == before and player.sees("THE GIGGLE LIVES!")
  expect player.sees("the Vicar kept a straight face") == is_on_tour
  expect not player.screen.lower_ascii().contains("enter")
}

test "the keys fit under a win in the last hall, and the hall after it is 0" {
  var player = Player.on_tour(4_294_967_295, :awards)
  player.app.game = winners.win(:awards)
  player.press(" ")
  player.play_to_the_close()
  expect player.sees(
    " arrows explore   r replay hall 4294967295   n new hall   enter go on   q quit"
  )
  expect player.offers("Maud") and player.sees("Generation 1, with 66 descendants ┄")
  player.press(enter)
  expect player.sees("2 of 3, in hall 0")
}

type TourStep =
  | win
  | lose
  | press_enter
  | press_space
  | press_r
  | press_n
  | press_t
  | press_p
  | press_w

type TourSteps = List<TourStep> where it.size <= 40

test "whatever the player does, the tour banks just the wins that they leave by Enter" (
  first: Ceremony,
  steps: TourSteps,
) {
  set_time_limit(120s)
  var player = Player.on_tour(5, first), next = Int(first), total = 0
  for step in steps {
    screen = player.app.screen
    if step is :press_enter and screen is :closing(_, _) and player.sees("THE GIGGLE LIVES!") {
      total += [10_845, 10_679, 10_889][next]
      next += 1
    }

    if step is :press_t and screen is :total { (next, total) = (0, 0) }
    match step {
      :win | :lose => if screen is :card | :playing {
        ceremony = player.app.game.ceremony
        game = if step is :win { winners.win(ceremony) } else { winners.play(ceremony, []) }
        player.skip_to_the_close_of(game)
      }
      :press_enter => player.press(enter)
      :press_space => player.press(" ")
      :press_r | :press_n | :press_t | :press_p | :press_w => player.press(step.name.last_bytes(1))
    }

    expect player.app.tour?.total() == total and player.sees("q quit")
    expect (player.app.screen is :total) == (next == 3)
    expect Int(player.app.game.ceremony) == min(next, 2)
  }
}
