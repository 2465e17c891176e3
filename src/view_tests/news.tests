// What the line of news says, and for how long.
import ../scripts { Script, crack, glare, paced }
import ../seating { distance }
import ./player { Player, right }

const crack_news = "You've cracked the Mayor! +1,000"
const glare_news = "The usher glares along row 1, and it turns to stone."

fn Player.news_at(edit self, beat: Int) -> Text {
  @wait_until(beat)
  @news()
}

// Expects this news at every beat from now until just before `end`.
fn Player.expect_news_until(edit self, end: Int, news: Str) {
  for beat in @app.game.now..end { expect @news_at(beat) == news }
}

test "a crack's news outlasts a stifle" {
  var player = Player.before_the_mayor()
  player.follow(crack)
  expect player.news_at(126) == crack_news
  player.follow([(127, "s")])
  expect player.sees("Nigel was stifled too late, and snorts!")
  player.expect_news_until(151, crack_news)
  expect player.news_at(151) == ""
}

test "a crack's news outlasts a hop and a nudge, until a glare replaces it" {
  var player = Player.before_the_mayor()
  player.follow(crack + [(130, "k"), (132, " ")])
  player.expect_news_until(144, crack_news)
  expect player.news_at(144) == glare_news
}

test "a glare's news outlasts a nudge" {
  var player = Player.before_the_mayor()
  player.follow(glare)
  expect player.news_at(122) != glare_news and player.news_at(123) == glare_news
  player.follow([(125, " ")])
  player.expect_news_until(148, glare_news)
  expect player.news_at(148) == ""
}

test "news that has stopped being true doesn't come back when it's true again" {
  var player = Player.in_hall_5()
  player.follow([(48, " ")])
  player.expect_news_until(50, "Maud can't be nudged any further.")
  player.wait_until(50)
  player.expect_news_until(55, "")
  key = each(right, " ")
  player.follow([(55, key)])
  expect player.sees(if key == " " { "Maud is laughing out loud" } else { "»Quinn«" })
  player.expect_news_until(80, "")
}

test "of two gigglers who are as near, the player lives on in the one in front or to the left" {
  (keys, beat, name, other): (Script, Int, Str, Str) = each(
    ([(30, "h"), (40, right)], 70, "Edna", "Quinn"),
    ([(10, "j"), (15, " ")], 47, "Maud", "Vera"),
  )
  var player = Player.in_hall_5()
  player.follow(keys, until: beat - 1)
  left_behind = player.app.game.host
  expect player.news_at(beat) == "You live on in {name}."

  game = player.app.game
  seat =
    game.hall.seating.guests.find_where(guest => guest.name == other) else panic("no such guest")
  expect game.hall.moods[seat] is :giggling(_)
  expect distance(left_behind, seat) == distance(left_behind, game.host)
}

test "perfect timing is news for its whole time, unless a breath is spent" {
  var player = Player.in_hall_5()
  player.follow([(30, right), (60, right), (90, right), (100, " ")])
  end = each(125, 105)
  player.expect_news_until(end, "Perfect timing! +200, and you have all your breath back.")
  player.wait_until(end)
  if end == 105 {
    player.press("s")
    expect player.guest_line() == "Ada was stifled too late, and snorts!"
  }

  player.expect_news_until(130, "")
}

test "a hop off the back of the hall does nothing, and leaves the news" {
  var player = Player.in_hall_5()
  player.follow([(10, "j"), (40, "j"), (50, right), (60, right), (70, "h")])
  expect player.guest_line() == "Jun is tittering. Hop to pass it on!"
  expect [35, 44, 46].all(seat => player.app.game.hall.moods[seat] is :giggling(_))
  player.wait_until(75)
  before = player.app
  player.press("j")
  expect player.app == before
  player.expect_news_until(85, "Kofi has caught it.")
  expect player.news_at(85) == ""
}

test "the player is out of breath until one is back" {
  var player = Player.in_hall_5()
  player.follow(paced("s_hs_s", 2))
  expect player.guest_line().starts_with("Edna is laughing out loud.")
  player.expect_news_until(22, "You're out of breath.")
  expect player.news_at(22) == "" and player.sees("Breath ●○○○")
}
