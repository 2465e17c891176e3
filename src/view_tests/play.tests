// What the screen shows during a ceremony.
import ../fixtures { seating_with }
import ../game { Game }
import ../scripts { crack, long_game, paced }
import ./player { Player, right }

test "the hall shows friends, honkers and the player" {
  player = Player.among_strangers()
  expect player.sees(`(o_o)══(o_o)  {o_o}  (o_o)`) and player.screen.count("║") == 1
  expect player.sees("»G24«") and player.sees("G24 is quivering")
}

test "the top of the screen shows the noise, and the parts that are coming" {
  var player = Player.among_strangers()
  player.wait(39)
  expect player.sees("An organ opens") and player.sees("████░░░░░░░░░░░░░░░░░░ 4/22")
  expect player.sees("|music 22") and player.sees("|speech 14")
}

test "a gaffe is marked ahead of time, and calls for a nudge when it lands" {
  var player = Player.among_strangers()
  expect player.sees("******|speech 14")
  player.wait(45)
  player.press(right)
  player.wait(55)
  expect player.sees("One pair of waders squeaks.  ** Nudge now! **")
  player.press(" ")
  expect player.sees("Perfect timing! +200") and player.sees("Score 250")
  expect not player.sees("Nudge now!")
}

fn strip_at(beat: Int) -> Text {
  var player = Player.in_hall_5()
  player.follow(paced("lll", 20), until: beat)
  player.screen.lines()[2].trim_prefix(" Ahead ").trim_end()
}

test "a label shrinks to its cover, and then to its bar, as the stars come closer" {
  expect strip_at(73).starts_with("|music 22*******|speech 14")
  expect strip_at(76).starts_with("|22     *******|speech 14")
  expect strip_at(91).starts_with("|22*******|speech 14")
  expect strip_at(94).starts_with("| *******|speech 14")
  expect strip_at(100).starts_with("*******|speech 14")
}

test "a label at the strip's end shows just its cover until all of it fits" {
  expect strip_at(137).ends_with("|30")
  expect strip_at(140).ends_with("|applause 30")
}

test "the usher can be seen coming, and then glaring" {
  var player = Player.playing(Game.new(seating_with(honkers: [24, 25, 26, 27])))
  player.press(" l l l k")
  expect player.sees("!!! 33/22") and player.sees("[u_u]")
  player.wait(4)
  expect player.sees("[ò_ó]") and player.sees("Usher's visits 0/3")
  player.wait(4)
  expect player.sees("SHHH!") and player.sees("along row 3") and player.sees("Usher's visits 1/3")
}

test "the usher looks milder as soon as the noise is within the cover" {
  (beat, meter, face) = each(
    (109, " 24/22", "[ò_ó]"),
    (111, " 21/22", "[._.]"),
    (113, " 24/22", "[ò_ó]"),
    (115, " 22/22", "[._.]"),
  )
  var player = Player.in_hall_5()
  player.follow(long_game, until: beat)
  expect player.sees(meter) and player.sees(face)
}

test "friends aren't promised of a guest or a dignitary who has none" {
  var player = Player.before_the_mayor()
  player.follow(crack)
  expect player.guest_line() == "Nigel is laughing out loud."
  player.follow([(130, "k"), (132, " ")])
  expect player.guest_line() == "The Mayor is laughing out loud."
}

test "friends are promised while one is giggling, and not once the only one is stony" {
  var player = Player.in_hall_5()
  player.follow([(10, right), (15, " ")])
  expect player.guest_line() == "Quinn is laughing out loud. Friends catch it!"
  player.follow([(20, "h"), (25, "s"), (70, " ")])
  expect player.guest_line() == "Maud is laughing out loud."
}

test "friends are promised throughout a burst beside one who is calm" {
  var player = Player.in_hall_5()
  for beat in 37..=50 {
    player.wait_until(beat)
    expect (player.guest_line() == "Maud is laughing out loud. Friends catch it!")
      == (38 <= beat < 50)
  }
}
