// What the line of news says, and for how long.
import ../scripts { crack, glare }
import ./player { Player, right }

const crack_news = "You've cracked the Mayor! +1,000"
const glare_news = "The usher glares along row 1, and it turns to stone."

fn Player.news_at(edit self, beat: Int) -> Text {
  @wait_until(beat)
  @news()
}

// Expects this news at every beat from now until just before `end`.
fn Player.expect_news_until(edit self, end: Int, news: Str) {
  for beat in @app.game.now..end { expect @news_at(beat) == news }
}

test "a crack's news outlasts a stifle" {
  var player = Player.before_the_mayor()
  player.follow(crack)
  expect player.news_at(126) == crack_news
  player.follow([(127, "s")])
  expect player.sees("Nigel was stifled too late, and snorts!")
  player.expect_news_until(151, crack_news)
  expect player.news_at(151) == ""
}

test "a crack's news outlasts a hop and a nudge, until a glare replaces it" {
  var player = Player.before_the_mayor()
  player.follow(crack + [(130, "k"), (132, " ")])
  player.expect_news_until(144, crack_news)
  expect player.news_at(144) == glare_news
}

test "a glare's news outlasts a nudge" {
  var player = Player.before_the_mayor()
  player.follow(glare)
  expect player.news_at(122) != glare_news and player.news_at(123) == glare_news
  player.follow([(125, " ")])
  player.expect_news_until(148, glare_news)
  expect player.news_at(148) == ""
}

test "news that has stopped being true doesn't come back when it's true again" {
  var player = Player.in_hall_5()
  player.follow([(48, " ")])
  player.expect_news_until(50, "Maud can't be nudged any further.")
  player.wait_until(50)
  player.expect_news_until(55, "")
  key = each(right, " ")
  player.follow([(55, key)])
  expect player.sees(if key == " " { "Maud is laughing out loud" } else { "»Quinn«" })
  player.expect_news_until(80, "")
}
