// Starting again from the selected laugh, by `w`.
import ../app { App }
import ../bots
import ../ceremony { Ceremony }
import ../game { Game, Outcome }
import ../scripts { approach, crack, tall_game }
import ../winners
import ./player { Player, enter, right }

fn Player.after_starting_from_boris() -> Player {
  var player = Player.at_the_close_of(tall_game)
  expect player.sees("Score 1,311 ") and player.offers("Maud")
  player.press(right)
  expect player.offers("Boris") and not player.offers("Maud")
  player.press("w")
  player
}

test "w starts the same hall afresh from the selected guest, who then started it all" {
  var player = Player.after_starting_from_boris()
  game = player.app.game
  expect player.app.seed == 5 and game.hall.seating == App.new(5).game.hall.seating
  expect game.host == 34 and player.sees("»Boris«") and player.sees("Boris is quivering")
  expect game.hall.moods[24] is :calm and player.screen.count("o_o") == 49
  expect player.sees("Score 0 ") and player.sees("Breath ●●●●") and player.sees("2:36 to go")
  expect player.dies_out_after(18.7s)

  player.play_to_the_close()
  expect player.sees("Score 242  ·  4 laughs") and player.sees("Boris───Vera────Yuki────Omar")
  expect player.sees("Boris started it all, and still can't say why.")
}

test "the choice lasts for one game, so only w starts from Boris again" {
  var player = Player.after_starting_from_boris()
  player.play_to_the_close()
  key = each("W", "r", "n", "t")
  player.press(key)
  match key {
    "W" => {
      expect player.sees("»Boris«")
      player.play_to_the_close()
      expect player.sees("Score 242 ")
    }
    "r" => {
      expect player.sees("»Maud«")
      player.play_to_the_close(tall_game)
      expect player.sees("Score 1,311 ")
    }
    "n" => expect player.app.seed == 6 and player.app.game.host == 24 and player.sees("»Dot«")
    else => expect player.app == App.on_tour(5, :awards) and player.app.game.host == 24
  }
}

test "a honker who starts it is twice as loud from the first beat" {
  var player = Player.at_the_close_of(tall_game)
  player.press(right.repeat(5))
  expect player.offers("Mabel")
  player.press("w")
  expect player.app.game.host == 12 and player.sees("»Mabel«") and player.sees(" 2/22")
  expect player.dies_out_after(10.9s) and player.app.game.hall.laughs[1].began == 39
  player.play_to_the_close()
  player.press(right)
  expect player.sees("Score 62  ·  2 laughs") and player.sees("Leila caught it from Mabel")
}

test "after any ending, w leaves nothing of the old game's clock, score, breath or usher" {
  var player = Player.playing(bots.game_ending_in(each(Outcome.all)))
  player.play_to_the_close()
  plan = player.app.game.hall.seating
  expect player.offers(plan.guests[24].name)
  player.press("w")
  expect player.app == App { seed: 7, game: Game.new(plan), screen: :playing }
}

test "w isn't offered, and does nothing, on any other screen" {
  var player = Player.at(each(:title, :card, :playing, :paused, :last_look, :total))
  before = player.app
  player.press("w")
  expect player.app == before and not player.sees("start from")
}

test "w does nothing while the window is too small to show its offer" {
  var player = Player.at(:closing)
  before = player.app
  player.resize((79, 24))
  player.press("w")
  expect player.app == before and not player.sees("start from")
}

test "w starts from whoever it names, at every laugh of a tour but a dignitary's" {
  set_time_limit(120s)
  ceremony = each(Ceremony.all)
  var closing = Player.on_tour(5 + u32(Int(ceremony)), ceremony)
  closing.skip_to_the_close_of(winners.win(ceremony))
  hall = closing.app.game.hall
  for index, laugh in hall.laughs {
    var player = copy closing
    player.select(index)
    (guest, before) = (hall.seating.guests[laugh.seat], player.app)
    expect player.sees("start from") == (guest.role is not :dignitary)
    expect player.offers(guest.name) == (guest.role is not :dignitary)
    player.press("w")
    if guest.role is :dignitary {
      expect player.app == before
    } else {
      expect player.sees("»{guest.name}«") and player.screen.count("o_o") == 49
      expect player.screen.count("♦♦♦") == Int(ceremony) + 1 and player.app.tour == before.tour
    }
  }
}

test "at every laugh of a tour, the heading offers w if it works, and otherwise says why not" {
  set_time_limit(120s)
  game = each(some(Ceremony.awards), some(Ceremony.wedding), some(Ceremony.funeral), none)
      .map(ceremony => winners.win(ceremony))
    else bots.wedding_where_a_dignitary_laughs_twice()
  var closing = Player.on_tour(5, game.ceremony)
  closing.skip_to_the_close_of(game)
  for index in 0..game.hall.laughs.size {
    var player = copy closing
    player.select(index)
    caption = player.panes().caption
    expect caption.heading.ends_with("descendant") or caption.heading.ends_with("descendants")
    player.press("w")
    if player.app.screen is :playing {
      expect player.sees("»{caption.offer.trim_prefix("w start from ")}«")
    } else {
      expect caption.offer == "A dignitary can't start it"
    }
  }
}

test "the Mayor's laugh says why w does nothing, and Nigel's still offers it" {
  var player = Player.before_the_mayor()
  player.play_to_the_close(crack)
  player.press(right.repeat(5))
  expect player.sees("Score 1,575 ") and player.offers("Nigel")
  player.press(right)
  caption = player.panes().caption
  expect caption.heading == "Generation 7, with 0 descendants"
  expect caption.offer == "A dignitary can't start it"
  before = player.app
  player.press("w")
  expect player.app == before
  player.press("h")
  expect player.offers("Nigel") and not player.sees("dignitary")
}

test "on tour, w begins without a card, and Gus's burst takes one from the Mayor" {
  var player = Player.before_the_mayor()
  player.follow(approach)
  expect player.dies_out_after(7.9s)
  player.play_to_the_close()
  player.press(right.repeat(3))
  expect player.sees("Score 331 ") and player.offers("Gus")
  player.press("w")
  expect player.app.game.host == 5 and player.sees("»Gus«") and player.sees("Cracked 0/1")
  expect player.diamonds_at(38) == 3 and player.diamonds_at(39) == 2
  expect player.dies_out_after(3.1s)
  player.play_to_the_close()
  expect player.sees("Score 0  ·  1 laugh ")
}

test "w keeps what's banked, and a win that it began is banked like any other" {
  set_time_limit(120s)
  var player = Player.before_the_mayor()
  player.play_to_the_close(winners.script(:awards))
  player.press("{enter} ")
  player.play_to_the_close()
  expect player.sees("Score 124 ") and player.offers("Dot")
  player.press("w")
  player.play_to_the_close(winners.script(:wedding))
  expect player.sees("Score 10,679 ")
  player.press("{enter} ")
  player.play_to_the_close(winners.script(:funeral))
  player.press(enter)
  expect player.scores().last() == "Total 32,413"
}

test "w gives up a win without banking it" {
  set_time_limit(120s)
  var player = Player.before_the_mayor()
  player.play_to_the_close(winners.script(:awards))
  expect player.sees("enter go on") and player.offers("Maud")
  player.press("w")
  expect player.dies_out_after(10.9s)
  player.play_to_the_close()
  before = player.app
  player.press(enter)
  expect player.app == before and player.sees("Score 62 ")
  player.press("r")
  expect player.app == App { ..App.on_tour(5, :awards), screen: :playing }
}
