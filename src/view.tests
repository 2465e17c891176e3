import ./bots
import ./ceremony { Ceremony }
import ./fixtures { seating_with }
import ./game { Game, Outcome }
import ./scripts { approach, crack, glare, long_game, paced, tall_game }
import ./view_tests/player { Player, Scene, enter, right }
import ./winners

test "the hall shows friends, honkers and the player" {
  player = Player.among_strangers()
  expect player.sees(`(o_o)══(o_o)  {o_o}  (o_o)`) and player.screen.count("║") == 1
  expect player.sees("»G24«") and player.sees("G24 is quivering")
}

test "the top of the screen shows the noise, and the parts that are coming" {
  var player = Player.among_strangers()
  player.wait(39)
  expect player.sees("An organ opens") and player.sees("████░░░░░░░░░░░░░░░░░░ 4/22")
  expect player.sees("|music 22") and player.sees("|speech 14")
}

test "arrows and letters both hop" {
  var player = Player.among_strangers()
  player.wait(8)
  (arrow, letter, seat) =
    each((right, "l", 25), ("\x1b[D", "h", 23), ("\x1b[A", "k", 14), ("\x1b[B", "j", 34))
  player.press(each(arrow, letter))
  expect player.sees("»G{seat}«") and player.sees("G{seat} has caught it.")
}

test "the ceremony waits while the window is too small" {
  var player = Player.among_strangers()
  player.resize(each((79, 24), (80, 23)))
  player.wait(10)
  expect player.sees("at least 80 by 24") and player.app.game.now == 0
  player.resize((100, 30))
  player.wait(10)
  expect player.app.game.now == 10
}

test "s stifles and Space nudges, and each takes a breath" {
  var player = Player.among_strangers()
  player.press("s")
  expect player.sees("G24 is holding it in") and player.sees("Breath ●●●○")
  player.press(" ")
  expect player.sees("G24 is laughing out loud") and player.sees("Breath ●●○○")
}

test "a gaffe is marked ahead of time, and calls for a nudge when it lands" {
  var player = Player.among_strangers()
  expect player.sees("******|speech 14")
  player.wait(45)
  player.press(right)
  player.wait(55)
  expect player.sees("One pair of waders squeaks.  ** Nudge now! **")
  player.press(" ")
  expect player.sees("Perfect timing! +200") and player.sees("Score 250")
  expect not player.sees("Nudge now!")
}

test "the end is announced in the hall, and then the family tree appears" {
  var player = Player.among_strangers()
  player.wait(10)
  player.press(right)
  player.wait(70)
  expect player.sees("THE GIGGLE HAS DIED OUT") and player.sees("(-_-)  (-_-)")
  player.wait(25)
  expect player.sees("G24─────G25") and player.sees("2 laughs  ·  2 guests  ·  2 generations")
  expect player.sees("G24 started it all") and player.sees("Generation 1, with 1 descendant ")
  player.press(right)
  expect player.sees("G25 caught it from G24, 0:01 in, during The Procession.")
}

test "each ending is announced as itself, in the hall and on the closing screen" {
  (outcome, headline) = each(
    (Outcome.survived, "THE GIGGLE LIVES!"),
    (Outcome.died_out, "THE GIGGLE HAS DIED OUT"),
    (Outcome.uproar, "UPROAR!"),
  )
  var player = Player.playing(bots.game_ending_in(outcome))
  expect player.news() == headline

  now = player.app.game.now
  epitaph = match outcome {
    :survived => "It reaches the sandwiches"
    :died_out =>
      "It was last heard during {Ceremony.awards.part_at(now - 1).title}. Dignity prevails."
    :uproar => "The usher cleared the hall during {Ceremony.awards.part_at(now).title}."
  }

  player.wait(25)
  expect player.screen.lines()[0].trim() == headline and player.sees(epitaph)
}

test "a giggle that ends with the procession wasn't heard during the welcome" {
  var player = Player.among_strangers()
  player.wait(20)
  player.press(right)
  player.wait(30)
  player.press(right)
  player.wait(100)
  expect player.app.game.now == 120 and player.sees("It was last heard during The Procession.")
}

test "the family tree says when a friend caught it, and during which part" {
  var player = Player.playing(Game.new(seating_with(friends: [27, 28])))
  for _ in 0..3 {
    player.wait(30)
    player.press(right)
  }

  player.wait(140)
  player.press("lll")
  expect player.sees("G27 caught it from G26, 0:09 in, during The Procession.")
  player.press("l")
  expect player.sees("G28 caught it from G27, 0:12 in, during The President's Welcome.")
}

test "after a win, r replays the same hall and n starts another" {
  var player = Player.playing(bots.play(:careful, 0))
  player.wait(26)
  expect player.sees("THE GIGGLE LIVES!") and player.sees("as a Proper Fit of the Giggles.")
  (key, seed) = each(("r", u32(7)), ("n", u32(8)))
  player.press(each(key, key.upper_ascii()))
  expect player.app.game == App.new(seed).game and player.sees("2:36 to go")
}

test "the title screen waits for Space, which doesn't also nudge" {
  var player = Player.new(App.new(7))
  player.wait(10)
  expect player.sees("You are a giggle") and player.app.game.now == 0
  player.press(" ")
  expect player.sees("is quivering") and player.sees("Breath ●●●●")
}

test "nothing happens during a pause" {
  var player = Player.among_strangers()
  player.wait(10)
  before = player.app.game
  player.press("pls")
  player.wait(100)
  expect player.sees("PAUSED") and player.app.game == before
  player.press("p")
  player.wait(1)
  expect player.app.game.now == 11
}

test "no keys, waits or window sizes leave the player without a way to quit" (
  steps: List<(u8, u8)>,
  columns: u8,
  rows: u8,
) {
  set_time_limit(120s)
  var player = Player.among_strangers()
  for (choice, beats) in steps {
    events = player.session.active_events().filter(event => event is not :key(:char('q' | 'Q'), _))
    player.session.send_event(events[choice % events.size])
    player.look()
    player.wait(beats % 16)
    expect player.sees("q quit")
  }

  player.session.resize((Int(columns), Int(rows)))
  player.press("q")
  expect player.session.has_quit()
}

test "the usher can be seen coming, and then glaring" {
  var player = Player.playing(Game.new(seating_with(honkers: [24, 25, 26, 27])))
  player.press(" l l l k")
  expect player.sees("!!! 33/22") and player.sees("[u_u]")
  player.wait(4)
  expect player.sees("[ò_ó]") and player.sees("Usher's visits 0/3")
  player.wait(4)
  expect player.sees("SHHH!") and player.sees("along row 3") and player.sees("Usher's visits 1/3")
}

test "the map counts the laughs that it can't hold, and grows with the window" {
  var player = Player.at_the_close_of(tall_game)
  expect player.sees("Score 1,311  ·  19 laughs") and player.sees("9 generations")
  expect player.sees("The family tree (4 laughs out of view) ┄")

  player.press(right)
  player.resize((120, 40))
  panes = player.panes()
  expect panes.map.heading == "The family tree" and panes.map.count("•┬") == 19
  expect panes.map.cells.size == 9 and panes.close_up.cells.size == 21
  hall = player.app.game.hall
  for laugh in hall.laughs {
    expect panes.close_up.names().has(hall.seating.guests[laugh.seat].name)
  }

  expect player.sees("Boris caught it from")
  player.resize((80, 24))
  expect player.sees("The family tree (4 laughs out of view) ┄")
  expect player.sees("Boris caught it from")
}

test "names stay whole as the close-up scrolls, and its heading points to the rest" {
  var player = Player.at_the_close_of(long_game)
  expect player.sees("Score 1,423  ·  17 laughs") and player.sees("13 generations")
  guests = player.app.game.hall.seating.guests.map(guest => guest.name)
  for _ in 0..12 {
    player.press(right)
    shown = player.panes().close_up.names()
    for name in shown { expect guests.has(name) }
    expect shown.any(name => player.sees(" {name} caught it from"))
  }

  expect player.sees("Mei caught it from") and player.sees("Up close ← ┄")
  player.resize((120, 24))
  names = player.panes().close_up.names()
  expect player.sees("Up close ┄")
    and names.size == 17
    and names[0] == "Maud"
    and names[12] == "Mei"
}

test "the close-up's heading has an arrow only while the window leaves laughs out" {
  (script, headings) = each(
    (tall_game, ["The family tree (4 laughs out of view)", "Up close ↓"]),
    (long_game, ["The family tree", "Up close →"]),
  )
  var player = Player.at_the_close_of(script)
  for heading in headings { expect player.sees("{heading} ┄") }
  player.press(right)
  player.resize((120, 40))
  expect player.sees("The family tree ┄") and player.sees("Up close ┄")
  player.resize((80, 24))
  for heading in headings { expect player.sees("{heading} ┄") }
}

test "the selected laugh stays selected and in view through any sizes, even those too small" (
  sizes: List<(u8, u8)>,
) {
  set_time_limit(120s)
  var player = Player.at_the_close_of(long_game)
  player.press(right.repeat(12))
  for (columns, rows) in sizes + [(80, 23), (80, 24)] {
    player.resize((Int(columns), Int(rows)))
    highlights = player.frame.runs().flat_map(row => row.filter(run => run.style.reverse))
    if columns >= 80 and rows >= 24 {
      expect highlights.map(run => run.text) == ["•", "Mei"]
      expect player.screen.lines()[rows - 1].contains("arrows explore")
    }
  }
}

fn strip_at(beat: Int) -> Text {
  var player = Player.in_hall_5()
  player.follow(paced("lll", 20), until: beat)
  player.screen.lines()[2].trim_prefix(" Ahead ").trim_end()
}

test "a label shrinks to its cover, and then to its bar, as the stars come closer" {
  expect strip_at(73).starts_with("|music 22*******|speech 14")
  expect strip_at(76).starts_with("|22     *******|speech 14")
  expect strip_at(91).starts_with("|22*******|speech 14")
  expect strip_at(94).starts_with("| *******|speech 14")
  expect strip_at(100).starts_with("*******|speech 14")
}

test "a label at the strip's end shows just its cover until all of it fits" {
  expect strip_at(137).ends_with("|30")
  expect strip_at(140).ends_with("|applause 30")
}

test "with Caps Lock on, L hops, S stifles and P pauses" {
  var player = Player.in_hall_5()
  player.wait(10)
  host = player.app.game.host
  player.press("LS")
  expect player.app.game.host == host + 1 and player.sees("is holding it in")
  player.press("P")
  expect player.sees("PAUSED")
}

test "on every screen, a capital does what its small letter does, and Q quits" {
  set_time_limit(120s)
  player = Player.at(each(Scene.all))
  for letter in "abcdefghijklmnopqrstuvwxyz".chars {
    var small = copy player, capital = copy player
    small.press("{letter}")
    capital.press("{letter.upper_ascii()}")
    expect capital.app == small.app and capital.screen == small.screen
    expect capital.session.has_quit() == (letter == 'q')
  }
}

test "the instructions explain breath, and still end with the usher and the score" {
  player = Player.at(each(:title, :paused))
  expect player.sees("A nudge or a stifle costs one breath.")
  expect player.sees("One comes back every two seconds.")
  expect player.sees("He turns a row to stone, and on his third visit clears the hall.")
  expect player.sees("Keep two or more going to score. Silences pay best.")
}

test "the usher looks milder as soon as the noise is within the cover" {
  (beat, meter, face) = each(
    (109, " 24/22", "[ò_ó]"),
    (111, " 21/22", "[._.]"),
    (113, " 24/22", "[ò_ó]"),
    (115, " 22/22", "[._.]"),
  )
  var player = Player.in_hall_5()
  player.follow(long_game, until: beat)
  expect player.sees(meter) and player.sees(face)
}

fn Player.is_told_how_to_crack(self) -> Bool {
  [
    "<o_o>    You can't hop to a dignitary until they crack. Each burst beside",
    "♦♦♦     them takes one ♦, and losing the last cracks them, for 500 points",
    "or more. All three return ten seconds after the latest loss, or at",
    "a glare. They're three times as loud. To win, crack all and survive.",
  ].all(line => @sees(line))
}

test "t starts the tour in this hall, from the title or a single game's closing screen" {
  var player = Player.at(each(:title, :closing))
  seed = player.app.seed
  expect player.sees("t tour") and not player.sees("Mayor") and not player.sees("Cracked")
  player.press(each("t", "T"))
  expect player.app == App.on_tour(seed, :awards) and player.sees("1 of 3, in hall {seed}")
}

test "t does nothing during a game or a tour" {
  var player = Player.at(each(:card, :playing, :paused, :last_look, :won))
  before = player.app
  player.press("t")
  expect player.app == before and not player.sees("t tour")
}

test "a card names its ceremony and dignitaries, explains cracking and waits for Space" {
  (ceremony, names): (Ceremony, List<Text>) = each(
    (:awards, ["Awards for Excellence in Drainage", "the Mayor (row 1, seat 7)"]),
    (:wedding, ["Gerald's Wedding", "the Vicar (row 1, seat 3)", "the Aunt (row 5, seat 8)"]),
    (:funeral, ["The President's Funeral", "the Widow", "the Judge (row 3, seat 10)", "the Duke"]),
  )
  var player = Player.on_tour(5, ceremony)
  player.press("{enter}plsrn")
  player.wait(30)
  expect names.all(name => player.sees(name)) and player.is_told_how_to_crack()
  expect player.app == App.on_tour(5, ceremony)
  player.press(" ")
  expect player.sees("is quivering") and player.sees("Breath ●●●●") and player.sees("Cracked 0/")
}

test "a pause on tour has all the usual instructions, and explains cracking too" {
  var player = Player.on_tour(5, :awards)
  player.press(" p")
  single = Player.at(:paused)
  expect single.screen.lines().all(line => player.sees(line.trim()))
  expect player.is_told_how_to_crack() and not single.sees("crack")

  player = Player.on_tour(5, :funeral)
  player.press(" p")
  expect player.sees("You are a giggle at a very solemn funeral.")
}

test "on tour, r and n replay this ceremony at once, in the same hall or the next" {
  var player = Player.on_tour(5, :wedding)
  player.press(" ")
  player.play_to_the_close()
  expect not player.sees("t tour")
  (key, seed) = each(("tr", u32(5)), ("tn", u32(6)))
  player.press(key)
  expect player.app == App { ..App.on_tour(seed, :wedding), screen: :playing }
}

// The lines of the total's screen that have a score, with single spaces.
fn Player.scores(self) -> List<Text> {
  @screen.lines().filter(line => line.contains(",")).map(line => line.words().list().join(" "))
}

test "a whole tour banks each ceremony once, however often the wedding is replayed" {
  set_time_limit(120s)
  var player = Player.before_the_mayor()
  player.play_to_the_close(winners.script(:awards))
  expect player.sees("Score 10,845  ·  67 laughs") and player.sees("enter go on")
  player.press(enter)
  expect player.sees("Gerald's Wedding") and player.sees("2 of 3, in hall 6")
  player.press(" ")
  expect player.sees("2:00 to go")
  player.play_to_the_close(winners.script(:wedding))
  if each(false, true) {
    player.press("r")
    player.play_to_the_close()
    player.press(enter)
    expect player.sees("THE GIGGLE HAS DIED OUT") and not player.sees("enter")
    player.press("r")
    player.play_to_the_close(winners.script(:wedding))
  }

  expect player.sees("Score 10,679  ·  54 laughs")
  player.press("{enter}{enter} ")
  expect player.sees("2:16 to go") and player.app.seed == 7
  player.play_to_the_close(winners.script(:funeral))
  expect player.sees("Score 10,889  ·  57 laughs")
  player.press("{enter}{enter}rn ")
  expect player.scores() == [
    "The 94th Awards for Excellence in Drainage 10,845",
    "Gerald's Wedding 10,679",
    "The President's Funeral 10,889",
    "Total 32,413",
  ]
}

test "a tour that opens at the funeral ends with one score, and t then starts afresh" {
  set_time_limit(120s)
  var player = Player.on_tour(7, :funeral)
  player.press(" ")
  player.play_to_the_close(winners.script(:funeral))
  player.press(enter)
  expect player.scores() == ["The President's Funeral 10,889", "Total 10,889"]
  expect player.sees("t new tour in hall 7")
  player.press("t")
  expect player.app == App.on_tour(7, :awards)
}

test "n keeps what's banked, and the next ceremony follows the hall that was won" {
  var player = Player.on_tour(5, :awards)
  for ceremony in [Ceremony.awards, :wedding] {
    player.press(" ")
    player.play_to_the_close()
    player.press("n")
    player.app.game = winners.win(ceremony)
    player.play_to_the_close()
    player.press(enter)
  }

  expect player.sees("3 of 3, in hall 9") and player.app.tour?.total() == 10_845 + 10_679
}

test "Enter does nothing, and isn't offered, after a missed dignitary or a single game's win" {
  var player = Player.on_tour(6, :wedding)
  is_on_tour = each(true, false)
  if is_on_tour {
    player.app.game = bots.wedding_that_misses_the_vicar()
  } else {
    player.app = App { seed: 6, game: bots.game_ending_in(:survived) }
  }

  player.press(" ")
  expect player.sees("THE GIGGLE LIVES!")
  player.play_to_the_close()
  before = player.app
  player.press(enter)
  expect player.app == before and player.sees("THE GIGGLE LIVES!")
  expect player.sees("the Vicar kept a straight face") == is_on_tour
  expect not player.screen.lower_ascii().contains("enter")
}

test "the keys fit under a win in the last hall, and the hall after it is 0" {
  var player = Player.on_tour(4_294_967_295, :awards)
  player.app.game = winners.win(:awards)
  player.press(" ")
  player.play_to_the_close()
  expect player.sees(
    " arrows explore   r replay hall 4294967295   n new hall   enter go on   q quit"
  )
  expect player.offers("Maud") and player.sees("Generation 1, with 66 descendants ┄")
  player.press(enter)
  expect player.sees("2 of 3, in hall 0")
}

fn Player.diamonds_at(edit self, beat: Int) -> Size {
  @wait_until(beat)
  @screen.count("♦")
}

fn Player.select_the_star(edit self) {
  hall = @app.game.hall
  star = hall.laughs.find_where(laugh => laugh.seat == 6) else panic("the Mayor never laughed")
  @select(star)
}

test "three bursts crack the Mayor, who pays, is loud and has a star on the map" {
  var player = Player.before_the_mayor()
  player.follow(approach)
  expect player.sees("»Gus«")
  player.follow([(40, "l")])
  expect player.sees("»Gus«")
  expect player.sees("The Mayor is too dignified to hop to. Burst beside them until they crack.")
  expect player.diamonds_at(68) == 3 and player.sees("Gus is laughing out loud")
  expect player.diamonds_at(69) == 2
  player.follow(crack, until: 85)
  expect player.diamonds_at(86) == 1
  player.follow(crack)
  expect player.sees("Score 427 ") and player.sees("Cracked 0/1")
  expect player.diamonds_at(126) == 0 and player.sees("<o~o>")
  expect player.sees("Score 1,431 ") and player.sees(" 13/14") and player.sees("Cracked 1/1")
  expect player.sees("You've cracked the Mayor! +1,000")
  player.wait_until(134)
  expect player.sees("<^u^>") and player.sees(" 18/14")
  expect player.dies_out_after(6.2s)

  player.play_to_the_close()
  expect player.sees("Score 1,575  ·  8 laughs")
  expect player.panes().map.count("★") == 1
  player.select_the_star()
  expect player.frame.runs().any(row => row.any(run => run.text == "★" and run.style.reverse))
  expect player.sees("The Mayor caught it from Nigel, 0:12 in")
  before = player.app
  player.press(enter)
  expect player.app == before and not player.sees("enter") and not player.sees("straight face")
}

test "the Mayor has all three back ten seconds after the latest loss" {
  var player = Player.before_the_mayor()
  player.follow(approach + [(40, "l"), (85, " "), (90, "j"), (130, "l"), (140, "s")])
  expect player.diamonds_at(185) == 1 and player.diamonds_at(186) == 3
  expect player.dies_out_after(0.9s) and player.sees("Score 504 ")
}

test "a burst that becomes a snort before a beat has passed takes nothing from the Mayor" {
  var player = Player.before_the_mayor()
  player.follow(approach + [(50, " s")])
  expect player.sees("Gus was stifled too late")
  while player.app.game.outcome() is none {
    expect player.diamonds_at(player.app.game.now + 1) == 3
  }
}

test "Gus and Nigel burst together and crack the Mayor, whose one source is Gus" {
  var player = Player.before_the_mayor()
  player.follow(approach + [(40, "j"), (50, "l")])
  expect player.diamonds_at(69) == 2
  player.follow([(88, "hk ")])
  expect player.sees("Score 391 ")
  expect player.diamonds_at(89) == 0 and player.sees("Score 896 ")
  player.play_to_the_close()
  player.select_the_star()
  expect player.sees("The Mayor caught it from Gus")
  expect player.app.game.hall.laughs.count(laugh => laugh.seat == 6) == 1
}

test "the usher turns the Mayor stony, with all three" {
  var player = Player.before_the_mayor()
  player.follow(glare, until: 70)
  expect player.diamonds_at(79) == 2
  player.follow(glare, until: 100)
  expect player.diamonds_at(109) == 1
  player.follow(glare)
  expect player.diamonds_at(122) == 1 and player.diamonds_at(123) == 3
  expect player.sees("along row 1") and player.sees("<-_->")
  expect player.dies_out_after(8.5s) and player.sees("Score 736 ") and player.sees("Cracked 0/1")
}

test "the single game in hall 5 has no dignitary and scores as before, and T then opens the tour" {
  var player = Player.in_hall_5()
  expect player.sees("Percy") and not player.sees(each("<o_o>", "♦", "Cracked"))
  player.play_to_the_close(tall_game)
  expect player.sees("Score 1,311 ")
  player.press("T")
  expect player.sees("Awards for Excellence in Drainage") and player.sees("1 of 3, in hall 5")
}

type TourStep =
  | win
  | lose
  | press_enter
  | press_space
  | press_r
  | press_n
  | press_t
  | press_p
  | press_w

type TourSteps = List<TourStep> where it.size <= 40

test "whatever the player does, the tour banks just the wins that they leave by Enter" (
  first: Ceremony,
  steps: TourSteps,
) {
  set_time_limit(120s)
  var player = Player.on_tour(5, first), next = Int(first), total = 0
  for step in steps {
    screen = player.app.screen
    if step is :press_enter and screen is :closing(_, _) and player.sees("THE GIGGLE LIVES!") {
      total += [10_845, 10_679, 10_889][next]
      next += 1
    }

    if step is :press_t and screen is :total { (next, total) = (0, 0) }
    match step {
      :win | :lose => if screen is :card | :playing {
        ceremony = player.app.game.ceremony
        game = if step is :win { winners.win(ceremony) } else { winners.play(ceremony, []) }
        player.skip_to_the_close_of(game)
      }
      :press_enter => player.press(enter)
      :press_space => player.press(" ")
      :press_r | :press_n | :press_t | :press_p | :press_w => player.press(step.name.last_bytes(1))
    }

    expect player.app.tour?.total() == total and player.sees("q quit")
    expect (player.app.screen is :total) == (next == 3)
    expect Int(player.app.game.ceremony) == min(next, 2)
  }
}

fn Player.after_starting_from_boris() -> Player {
  var player = Player.at_the_close_of(tall_game)
  expect player.sees("Score 1,311 ") and player.offers("Maud")
  player.press(right)
  expect player.offers("Boris") and not player.offers("Maud")
  player.press("w")
  player
}

test "w starts the same hall afresh from the selected guest, who then started it all" {
  var player = Player.after_starting_from_boris()
  game = player.app.game
  expect player.app.seed == 5 and game.hall.seating == App.new(5).game.hall.seating
  expect game.host == 34 and player.sees("»Boris«") and player.sees("Boris is quivering")
  expect game.hall.moods[24] is :calm and player.screen.count("o_o") == 49
  expect player.sees("Score 0 ") and player.sees("Breath ●●●●") and player.sees("2:36 to go")
  expect player.dies_out_after(18.7s)

  player.play_to_the_close()
  expect player.sees("Score 242  ·  4 laughs") and player.sees("Boris───Vera────Yuki────Omar")
  expect player.sees("Boris started it all, and still can't say why.")
}

test "the choice lasts for one game, so only w starts from Boris again" {
  var player = Player.after_starting_from_boris()
  player.play_to_the_close()
  key = each("W", "r", "n", "t")
  player.press(key)
  match key {
    "W" => {
      expect player.sees("»Boris«")
      player.play_to_the_close()
      expect player.sees("Score 242 ")
    }
    "r" => {
      expect player.sees("»Maud«")
      player.play_to_the_close(tall_game)
      expect player.sees("Score 1,311 ")
    }
    "n" => expect player.app.seed == 6 and player.app.game.host == 24 and player.sees("»Dot«")
    else => expect player.app == App.on_tour(5, :awards) and player.app.game.host == 24
  }
}

test "a honker who starts it is twice as loud from the first beat" {
  var player = Player.at_the_close_of(tall_game)
  player.press(right.repeat(5))
  expect player.offers("Mabel")
  player.press("w")
  expect player.app.game.host == 12 and player.sees("»Mabel«") and player.sees(" 2/22")
  expect player.dies_out_after(10.9s) and player.app.game.hall.laughs[1].began == 39
  player.play_to_the_close()
  player.press(right)
  expect player.sees("Score 62  ·  2 laughs") and player.sees("Leila caught it from Mabel")
}

test "after any ending, w leaves nothing of the old game's clock, score, breath or usher" {
  var player = Player.playing(bots.game_ending_in(each(Outcome.all)))
  player.play_to_the_close()
  plan = player.app.game.hall.seating
  expect player.offers(plan.guests[24].name)
  player.press("w")
  expect player.app == App { seed: 7, game: Game.new(plan), screen: :playing }
}

test "w isn't offered, and does nothing, on any other screen" {
  var player = Player.at(each(:title, :card, :playing, :paused, :last_look, :total))
  before = player.app
  player.press("w")
  expect player.app == before and not player.sees("start from")
}

test "w does nothing while the window is too small to show its offer" {
  var player = Player.at(:closing)
  before = player.app
  player.resize((79, 24))
  player.press("w")
  expect player.app == before and not player.sees("start from")
}

test "w starts from whoever it names, at every laugh of a tour but a dignitary's" {
  set_time_limit(120s)
  ceremony = each(Ceremony.all)
  var closing = Player.on_tour(5 + u32(Int(ceremony)), ceremony)
  closing.skip_to_the_close_of(winners.win(ceremony))
  hall = closing.app.game.hall
  for index, laugh in hall.laughs {
    var player = copy closing
    player.select(index)
    (guest, before) = (hall.seating.guests[laugh.seat], player.app)
    expect player.sees("start from") == not guest.is_dignitary
    expect player.offers(guest.name) == not guest.is_dignitary
    player.press("w")
    if guest.is_dignitary {
      expect player.app == before
    } else {
      expect player.sees("»{guest.name}«") and player.screen.count("o_o") == 49
      expect player.screen.count("♦♦♦") == Int(ceremony) + 1 and player.app.tour == before.tour
    }
  }
}

test "at every laugh of a tour, the heading offers w if it works, and otherwise says why not" {
  set_time_limit(120s)
  game = each(some(Ceremony.awards), some(Ceremony.wedding), some(Ceremony.funeral), none)
      .map(ceremony => winners.win(ceremony))
    else bots.wedding_where_a_dignitary_laughs_twice()
  var closing = Player.on_tour(5, game.ceremony)
  closing.skip_to_the_close_of(game)
  for index in 0..game.hall.laughs.size {
    var player = copy closing
    player.select(index)
    caption = player.panes().caption
    expect caption.heading.ends_with("descendant") or caption.heading.ends_with("descendants")
    player.press("w")
    if player.app.screen is :playing {
      expect player.sees("»{caption.offer.trim_prefix("w start from ")}«")
    } else {
      expect caption.offer == "A dignitary can't start it"
    }
  }
}

test "on tour, w begins without a card, and Gus's burst takes one from the Mayor" {
  var player = Player.before_the_mayor()
  player.follow(approach)
  expect player.dies_out_after(7.9s)
  player.play_to_the_close()
  player.press(right.repeat(3))
  expect player.sees("Score 331 ") and player.offers("Gus")
  player.press("w")
  expect player.app.game.host == 5 and player.sees("»Gus«") and player.sees("Cracked 0/1")
  expect player.diamonds_at(38) == 3 and player.diamonds_at(39) == 2
  expect player.dies_out_after(3.1s)
  player.play_to_the_close()
  expect player.sees("Score 0  ·  1 laugh ")
}

test "w keeps what's banked, and a win that it began is banked like any other" {
  set_time_limit(120s)
  var player = Player.before_the_mayor()
  player.play_to_the_close(winners.script(:awards))
  player.press("{enter} ")
  player.play_to_the_close()
  expect player.sees("Score 124 ") and player.offers("Dot")
  player.press("w")
  player.play_to_the_close(winners.script(:wedding))
  expect player.sees("Score 10,679 ")
  player.press("{enter} ")
  player.play_to_the_close(winners.script(:funeral))
  player.press(enter)
  expect player.scores().last() == "Total 32,413"
}

test "w gives up a win without banking it" {
  set_time_limit(120s)
  var player = Player.before_the_mayor()
  player.play_to_the_close(winners.script(:awards))
  expect player.sees("enter go on") and player.offers("Maud")
  player.press("w")
  expect player.dies_out_after(10.9s)
  player.play_to_the_close()
  before = player.app
  player.press(enter)
  expect player.app == before and player.sees("Score 62 ")
  player.press("r")
  expect player.app == App { ..App.on_tour(5, :awards), screen: :playing }
}

fn Player.news_at(edit self, beat: Int) -> Text {
  @wait_until(beat)
  @news()
}

// Expects this news at every beat from now until just before `end`.
fn Player.expect_news_until(edit self, end: Int, news: Str) {
  for beat in @app.game.now..end { expect @news_at(beat) == news }
}

const crack_news = "You've cracked the Mayor! +1,000"
const glare_news = "The usher glares along row 1, and it turns to stone."

test "a crack's news outlasts a stifle" {
  var player = Player.before_the_mayor()
  player.follow(crack)
  expect player.news_at(126) == crack_news
  player.follow([(127, "s")])
  expect player.sees("Nigel was stifled too late, and snorts!")
  player.expect_news_until(151, crack_news)
  expect player.news_at(151) == ""
}

test "a crack's news outlasts a hop and a nudge, until a glare replaces it" {
  var player = Player.before_the_mayor()
  player.follow(crack + [(130, "k"), (132, " ")])
  player.expect_news_until(144, crack_news)
  expect player.news_at(144) == glare_news
}

test "a glare's news outlasts a nudge" {
  var player = Player.before_the_mayor()
  player.follow(glare)
  expect player.news_at(122) != glare_news and player.news_at(123) == glare_news
  player.follow([(125, " ")])
  player.expect_news_until(148, glare_news)
  expect player.news_at(148) == ""
}

test "news that has stopped being true doesn't come back when it's true again" {
  var player = Player.in_hall_5()
  player.follow([(48, " ")])
  player.expect_news_until(50, "Maud can't be nudged any further.")
  player.wait_until(50)
  player.expect_news_until(55, "")
  key = each(right, " ")
  player.follow([(55, key)])
  expect player.sees(if key == " " { "Maud is laughing out loud" } else { "»Quinn«" })
  player.expect_news_until(80, "")
}

// What the screen says of the player's guest, between the bar of their time and the breath.
fn Player.guest_line(self) -> Text {
  @screen.lines()[21].cut_text("Breath").0.trim().cut(' ').1 else panic("the player has no guest")
}

test "friends aren't promised of a guest or a dignitary who has none" {
  var player = Player.before_the_mayor()
  player.follow(crack)
  expect player.guest_line() == "Nigel is laughing out loud."
  player.follow([(130, "k"), (132, " ")])
  expect player.guest_line() == "The Mayor is laughing out loud."
}

test "friends are promised while one is giggling, and not once the only one is stony" {
  var player = Player.in_hall_5()
  player.follow([(10, right), (15, " ")])
  expect player.guest_line() == "Quinn is laughing out loud. Friends catch it!"
  player.follow([(20, "h"), (25, "s"), (70, " ")])
  expect player.guest_line() == "Maud is laughing out loud."
}

test "friends are promised throughout a burst beside one who is calm" {
  var player = Player.in_hall_5()
  for beat in 37..=50 {
    player.wait_until(beat)
    expect (player.guest_line() == "Maud is laughing out loud. Friends catch it!")
      == (38 <= beat < 50)
  }
}

test "the Mayor's laugh says why w does nothing, and Nigel's still offers it" {
  var player = Player.before_the_mayor()
  player.play_to_the_close(crack)
  player.press(right.repeat(5))
  expect player.sees("Score 1,575 ") and player.offers("Nigel")
  player.press(right)
  caption = player.panes().caption
  expect caption.heading == "Generation 7, with 0 descendants"
  expect caption.offer == "A dignitary can't start it"
  before = player.app
  player.press("w")
  expect player.app == before
  player.press("h")
  expect player.offers("Nigel") and not player.sees("dignitary")
}

test "play adds up between pauses, or shrinkings of the window, that are under a beat apart" {
  var player = Player.in_hall_5()
  is_by_key = each(true, false)
  for turn in 0..90 {
    player.spend(60ms)
    if is_by_key {
      player.press("p")
    } else {
      player.resize(if turn % 2 == 0 { (60, 20) } else { (80, 24) })
    }
  }

  expect player.sees("2:33 to go") and player.sees("Maud is tittering")
  expect player.dies_out_after(8200ms) and player.sees("Score 62 ")
}

test "a minute's pause adds nothing to the play" {
  var player = Player.in_hall_5()
  player.spend(1500ms)
  player.press("p")
  player.spend(1m)
  player.press("p")
  expect player.sees("2:34 to go")
  expect player.dies_out_after(9400ms) and player.sees("Score 62 ")
}

type Interruption = press_p | shrink | restore | press_another_key
type Interruptions = List<(u8, Interruption)> where 1 <= it.size <= 12

test "whatever the pattern of pauses and resizing, the clock is within a beat of the time played" (
  pattern: Interruptions,
) {
  set_time_limit(120s)
  lateness = each(0ms, 7ms)
  var player = Player.in_hall_5(), played = 0s, is_paused = false, is_small = false

  // The pattern repeats, so that a small error adds up. The game would last 10.9 seconds.
  for turn in 0..40 {
    (millis, interruption) = pattern[turn % pattern.size]
    time = Duration.from_ms(millis)
    player.spend(time, lateness)
    if not is_paused and not is_small { played += time }
    match interruption {
      :press_p => {
        player.press("p")
        if not is_small { is_paused = not is_paused }
      }
      :shrink | :restore => {
        is_small = interruption is :shrink
        player.resize(if is_small { (60, 20) } else { (80, 24) })
      }
      :press_another_key => player.press("x")
    }

    expect 0s <= played - 100ms * player.app.game.now < 100ms
  }
}

test "a new game has its first beat after a whole tenth of a second, however the last one ended" {
  var player = Player.before_the_mayor()
  player.spend(30ms)
  player.press("pp")
  keys = each("r", "n", "w", "{enter} ")
  if keys.starts_with(enter) { player.app.game = winners.win(:awards) }
  player.play_to_the_close()
  player.press(keys)
  player.spend(99ms)
  expect player.app.game.now == 0
  player.spend(1ms)
  expect player.app.game.now == 1
}

test "after the program has been stopped, as by SIGSTOP, play goes on from where it was" {
  var player = Player.in_hall_5()
  player.spend(1s)
  player.session.advance(15s)
  player.look()
  expect player.app.game.now == 11
  player.spend(1s)
  expect player.app.game.now == 21
}

test "a beat that falls due just as the window shrinks is played once, and in step" {
  var player = Player.in_hall_5()
  player.session.advance(130ms)
  player.resize((60, 20))
  player.spend(1s)
  player.resize((80, 24))
  player.spend(69ms)
  expect player.app.game.now == 1
  player.spend(1ms)
  expect player.app.game.now == 2
}
