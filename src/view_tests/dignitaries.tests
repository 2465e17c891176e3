// Wearing down the Mayor, at the tour's awards in hall 5.
import ../scripts { approach, crack, glare }
import ./player { Player, enter }

fn Player.select_the_star(edit self) {
  hall = @app.game.hall
  star = hall.laughs.find_where(laugh => laugh.seat == 6) else panic("the Mayor never laughed")
  @select(star)
}

test "three bursts crack the Mayor, who pays, is loud and has a star on the map" {
  var player = Player.before_the_mayor()
  player.follow(approach)
  expect player.sees("»Gus«")
  player.follow([(40, "l")])
  expect player.sees("»Gus«")
  expect player.sees("The Mayor is too dignified to hop to. Burst beside them until they crack.")
  expect player.diamonds_at(68) == 3 and player.sees("Gus is laughing out loud")
  expect player.diamonds_at(69) == 2
  player.follow(crack, until: 85)
  expect player.diamonds_at(86) == 1
  player.follow(crack)
  expect player.sees("Score 427 ") and player.sees("Cracked 0/1")
  expect player.diamonds_at(126) == 0 and player.sees("<o~o>")
  expect player.sees("Score 1,431 ") and player.sees(" 13/14") and player.sees("Cracked 1/1")
  expect player.sees("You've cracked the Mayor! +1,000")
  player.wait_until(134)
  expect player.sees("<^u^>") and player.sees(" 18/14")
  expect player.dies_out_after(6.2s)

  player.play_to_the_close()
  expect player.sees("Score 1,575  ·  8 laughs")
  expect player.panes().map.count("★") == 1
  player.select_the_star()
  expect player.frame.runs().any(row => row.any(run => run.text == "★" and run.style.reverse))
  expect player.sees("The Mayor caught it from Nigel, 0:12 in")
  before = player.app
  player.press(enter)
  expect player.app == before and not player.sees("enter") and not player.sees("straight face")
}

test "the Mayor has all three back ten seconds after the latest loss" {
  var player = Player.before_the_mayor()
  player.follow(approach + [(40, "l"), (85, " "), (90, "j"), (130, "l"), (140, "s")])
  expect player.diamonds_at(185) == 1 and player.diamonds_at(186) == 3
  expect player.dies_out_after(0.9s) and player.sees("Score 504 ")
}

test "a burst that becomes a snort before a beat has passed takes nothing from the Mayor" {
  var player = Player.before_the_mayor()
  player.follow(approach + [(50, " s")])
  expect player.sees("Gus was stifled too late")
  while player.app.game.outcome() is none {
    expect player.diamonds_at(player.app.game.now + 1) == 3
  }
}

test "Gus and Nigel burst together and crack the Mayor, whose one source is Gus" {
  var player = Player.before_the_mayor()
  player.follow(approach + [(40, "j"), (50, "l")])
  expect player.diamonds_at(69) == 2
  player.follow([(88, "hk ")])
  expect player.sees("Score 391 ")
  expect player.diamonds_at(89) == 0 and player.sees("Score 896 ")
  player.play_to_the_close()
  player.select_the_star()
  expect player.sees("The Mayor caught it from Gus")
  expect player.app.game.hall.laughs.count(laugh => laugh.seat == 6) == 1
}

test "the usher turns the Mayor stony, with all three" {
  var player = Player.before_the_mayor()
  player.follow(glare, until: 70)
  expect player.diamonds_at(79) == 2
  player.follow(glare, until: 100)
  expect player.diamonds_at(109) == 1
  player.follow(glare)
  expect player.diamonds_at(122) == 1 and player.diamonds_at(123) == 3
  expect player.sees("along row 1") and player.sees("<-_->")
  expect player.dies_out_after(8.5s) and player.sees("Score 736 ") and player.sees("Cracked 0/1")
}
