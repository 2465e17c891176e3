import ./bots { Bot, Move }
import ./fixtures { seating_with }
import ./mood { Trick }
import ./reading
import ./samples { Sample }
import ./seating { Seat, distance, neighbor, seat_count }
import ./winners

fn drawn(game: Game) -> Frame {
  var frame = Frame.new((80, 24))
  draw(edit frame, game)
  frame
}

fn screen(game: Game) -> List<Text> { drawn(game).text().lines().map(line => Text(line)) }

fn news_line(game: Game) -> Text { reading.news(drawn(game).text()) }

test "throughout a game, the screen has its part, words, noise, cover, visits and count of cracks" {
  set_time_limit(120s)
  sample = each([Sample.single(:careful, 0), :single(:rowdy, 0)] + samples.wins(pace: 1))
  sample.watch(game => {
    (lines, part, noise) = (screen(game), game.ceremony.part_at(game.now), game.hall.noise())
    expect lines[0].starts_with("  {part.title}  ")
    expect lines[1].contains(game.ceremony.words_at(game.now).trim())

    // The meter shows what the usher judges by.
    (meter, cover) = (lines[3], part.cover)
    expect meter.contains(" {noise}/{cover} ") and meter.contains("visits {game.visits}/3")
    expect meter.contains("!") == (noise > cover)
    expect meter.count("░") == max(cover - noise, 0) and meter.count("█") == min(noise, cover)

    laughers = Set.of(game.hall.laughs.map(laugh => laugh.seat))
    cracked = laughers.count(seat => game.hall.seating.guests[seat].role is :dignitary)
    expect lines[20].trim()
      == if sample is :single(_, _) { "" } else { "Cracked {cracked}/{Int(game.ceremony) + 1}" }
  })
}

test "throughout a game, the strip shows where each part and gaffe will come" {
  set_time_limit(120s)
  _ = bots.watch(:careful, 0, none, game => {
    ceremony = game.ceremony
    strip = screen(game)[2].trim_prefix(" Ahead ").pad_end(72)
    for column in 1..72 {
      beat = game.now + 3 * column
      if beat >= ceremony.total_beats() { break }
      part = ceremony.part_at(beat)
      expect (strip[column] == '*') == ceremony.is_funny(beat)
      expect (strip[column] == '|') == (part.title != ceremony.part_at(beat - 3).title)
      whole = "|{part.kind.name} {part.cover}"
      if strip[column] == '|' and column + whole.size <= 72 {
        expect strip[column..].starts_with(whole)
      }
    }
  })
}

test "at every beat, each label is the longest that fits whole, and the strip has no other text" {
  set_time_limit(120s)
  ceremony = each(Ceremony.all)
  for now in 0..ceremony.total_beats() {
    var frame = Frame.new((80, 1))
    draw_what_is_ahead(edit frame, 0, ceremony, now)
    runs = frame.runs()[0].filter(run => run.style.reverse)
    strip = runs.map(run => run.text).join("")
    colors = runs.flat_map(run => List.filled(run.text.size, run.style.color))
    expect frame.text().trim_end() == " Ahead {strip}".trim_end()
    expect strip.size == min(72, (ceremony.total_beats() - now).ceil_div(3))

    for column, mark in strip.bytes {
      beat = now + 3 * column
      part = ceremony.part_at(beat)
      is_first = column == 0 or part != ceremony.part_at(beat - 3)
      expect colors[column] == palette.color_of(part.kind)
      expect (mark == '*') == ceremony.is_funny(beat)
        and (mark == '|') == (is_first and not ceremony.is_funny(beat))

      rest = strip[column + 1..].cut('|').0.cut('*').0
      if mark == '*' { expect rest.is_blank() }
      if mark == '|' {
        (whole, cover) = ("{part.kind.name} {part.cover}", "{part.cover}")
        expect rest.trim_end()
          == if whole.size <= rest.size {
            whole
          } else if cover.size <= rest.size {
            cover
          } else {
            ""
          }
      }
    }
  }
}

test "the player is told why a key did nothing, or why they've moved" {
  game = Game.new(seating_with())
  expect report(game, :bounced_off(3)) == "G3 is stony, and can't catch it yet."
  expect report(game, :too_faint(3)) == "G3's giggle is too faint to catch."
  expect report(game, :no_effect(:nudge, 3)) == "G3 can't be nudged any further."
  expect report(game, :no_effect(:stifle, 3)) == "G3 has nothing left to stifle."
  expect report(game, :out_of_breath) == "You're out of breath."
  expect report(game, :carried_on(3)) == "You live on in G3."
}

test "news stays for two and a half seconds" {
  var game = Game.new(seating_with())
  game.play_trick(:nudge)
  game.hop(:left)
  for _ in 0..24 { game.tick() }
  expect news_line(game) == "G23 has caught it."
  game.tick()
  expect news_line(game) == ""
}

test "a giggle that has become a titter is no longer called too faint" {
  var game = Game.new(seating_with())
  game.hop(:left)
  for _ in 0..7 { game.tick() }
  expect news_line(game).contains("too faint")
  game.tick()
  expect screen(game)[21].contains("Hop to pass it on!") and news_line(game) == ""
}

test "a guest who refused a nudge in their burst isn't said to refuse one in their wheeze" {
  var game = Game.new(seating_with())
  for _ in 0..49 { game.tick() }
  game.play_trick(:nudge)
  expect news_line(game).contains("can't be nudged")
  game.tick()
  expect screen(game)[21].contains("A nudge may revive them.") and news_line(game) == ""
}

test "the player isn't said to have all their breath back once they've spent some" {
  var game = Game.new(seating_with())
  for beat in 0..100 {
    if beat is 30 | 60 { game.hop(:right) }
    game.tick()
  }

  game.hop(:right)
  game.play_trick(:nudge)
  game.tick()
  expect news_line(game) == "Perfect timing! +200, and you have all your breath back."
  game.play_trick(:stifle)
  for _ in 0..24 {
    expect news_line(game) == ""
    game.tick()
  }
}

fn would_work(game: Game, seat: Seat, trick: Trick) -> Bool {
  game.hall.moods[seat].giggle()?.after(trick) is not none
}

// Reads a line of news as a player would, and compares what it says with the game.
fn is_true(news: Str, game: Game) -> Bool {
  if news == "You're out of breath." { return screen(game)[21].contains("○○○○") }
  if news.contains("all your breath") { return screen(game)[21].contains("●●●●") }
  for seat, guest in game.hall.seating.guests {
    if news == "You live on in {guest.mention()}." { return seat == game.host }

    words = news.strip_prefix(guest.subject()) else continue
    feeling = game.hall.moods[seat]
    if words.contains("is stony") { return feeling is :stony(_) }
    if words.contains("too dignified") {
      return not game.hall.laughs.any(laugh => laugh.seat == seat)
    }

    if words.contains("too faint") { return feeling.giggle()?.stage.is_catching == false }
    if words.contains("can't be nudged") { return not would_work(game, seat, :nudge) }
    if words.contains("nothing left to stifle") { return not would_work(game, seat, :stifle) }
  }

  true
}

type Delay = Int where 0 <= it < 25

test "whenever a key is pressed, its news appears at once, and is true for as long as it stays" (
  bot: Bot,
  seed: Int,
  ceremony: Ceremony,
  move: Move?,
  delay: Delay,
) {
  set_time_limit(120s)
  each(Sample.single(bot, seed), Sample.won(ceremony, pace: 10)).watch(game => {
    var later = copy game
    if move is some(key) { bots.make_move(edit later, key) }
    if later.bulletin is some(fresh) and fresh != game.bulletin {
      expect news_line(later) == report(later, fresh.news)
    }

    for _ in 0..delay { later.tick() }
    expect is_true(news_line(later), later)
  })
}

type Step = beat | key(Move)

// Says whether a step has anything to tell, from what it did.
fn is_newsworthy(step: Step, was: Game, now: Game) -> Bool {
  match step {
    :beat => now.host != was.host
      or now.visits > was.visits
      or now.hall.straight_faces() != was.hall.straight_faces()
    :key(:hop(way)) =>
      neighbor(was.host, way) is some(seat) and was.hall.moods[seat] is not :giggling(_)
    :key(:trick(_)) => now.hall == was.hall or now.score > was.score
  }
}

// Takes each step, and then waits, reading the news after every key and beat.
fn follow_the_news(take game: Game, steps: [(Step, Delay)]) {
  var line = news_line(game), told = game.bulletin?.told else 0
  for step in steps.flat_map(((first, delay)) => [first] + List.filled(delay, Step.beat)) {
    was = game
    if step is :key(move) { bots.make_move(edit game, move) } else { game.tick() }
    if game.outcome() is not none { return }

    if is_newsworthy(step, was, game) {
      (line, told) = (news_line(game), game.now)
      expect not line.is_empty() and is_true(line, game)
    } else {
      if game.now - told >= 25 or not is_true(line, game) { line = "" }
      expect news_line(game) == line
    }
  }
}

type Steps = List<(Step, Delay)> where it.size <= 8

test "whatever the keys, news stays until it's old, replaced or untrue, and then stays gone" (
  ceremony: Ceremony,
  steps: Steps,
) {
  set_time_limit(120s)

  // The steps begin wherever a winning game has fresh news, which is of most kinds.
  _ = winners.watch(ceremony, winners.script(ceremony), game => {
    if game.outcome() is none and game.bulletin?.told == game.now { follow_the_news(game, steps) }
  })
}

test "a guest who has had their nudge isn't offered another" {
  var game = Game.new(seating_with())
  game.play_trick(:nudge)
  for _ in 0..12 { game.tick() }
  expect screen(game)[21].contains("G24 is running out, and has had their nudge.")
}

test "a gaffe doesn't call for a nudge from a guest who is already bursting" {
  var game = Game.new(seating_with())
  for beat in 0..100 {
    if beat is 30 | 60 { game.hop(:right) }
    game.tick()
  }

  expect screen(game)[21].contains("G26 is laughing out loud")
  expect screen(game)[1].contains("squeaks.  ** A gaffe! **")
  game.hop(:right)
  expect screen(game)[1].contains("squeaks.  ** Nudge now! **")
}

test "the screen calls for a nudge just when pressing Space would do what it says" (
  bot: Bot,
  seed: Int,
) {
  set_time_limit(120s)
  _ = bots.watch(bot, seed, none, game => {
    lines = screen(game)
    var nudged = copy game
    nudged.play_trick(:nudge)
    expect lines[1].contains("Nudge now!") == (nudged.score > game.score)

    // Breath is left out here, since it can come back before the wheeze is over.
    is_wheezing = game.hall.moods[game.host].giggle()?.stage == :wheeze
    expect lines[21].contains("A nudge may revive")
      == (is_wheezing and would_work(game, game.host, :nudge))
  })
}

test "friends are promised just during a burst beside one who isn't stony" (
  ceremony: Ceremony,
  bot: Bot,
  seed: Int,
) {
  set_time_limit(120s)
  sample = each([Sample.single(bot, seed), :toured(ceremony, bot, seed)] + samples.wins(pace: 5))
  sample.watch(seen => {
    var game = copy seen
    game.play_trick(:nudge)  // This makes many more bursts to see.
    (guests, moods, host) = (game.hall.seating.guests, game.hall.moods, game.host)
    var can_be_caught = false
    for seat in 0..seat_count {
      is_friend = distance(seat, host) == 1 and guests[seat].party() == guests[host].party()
      if is_friend and moods[seat] is not :stony(_) { can_be_caught = true }
    }

    line = screen(game)[21]
    is_bursting = moods[host].giggle()?.stage == :burst
    expect line.contains(" {guests[host].subject()} is laughing out loud. ") == is_bursting
    expect line.contains("Friends catch it!") == (is_bursting and can_be_caught)
  })
}

test "a breath shows only once there's enough of it for a trick" {
  var game = Game.new(seating_with())
  game.play_trick(:stifle)
  for _ in 0..19 { game.tick() }
  expect screen(game)[21].contains("●●●○")
  game.tick()
  expect screen(game)[21].contains("●●●●")
}

test "the bar of the host's time runs down, and never runs into their name" {
  var game = Game.new(seating_with())
  game.play_trick(:stifle)
  expect screen(game)[21].starts_with(" ■■■■■■■■■■ G24 is holding")
  for _ in 0..34 { game.tick() }
  expect screen(game)[21].starts_with(" ■········· G24 is holding")
}

// The style of the first run on that row that has the text.
fn style_at(game: Game, row: Int, text: Str) -> Style? {
  drawn(game).runs()[row].first_where(run => run.text.contains(text))?.style
}

test "the meter is green as far as the cover, and red beyond it" {
  var game = Game.new(seating_with(honkers: [24, 25, 26]))
  expect style_at(game, 3, " 2/22") == Style {}
  for _ in 0..3 {
    game.play_trick(:nudge)
    game.hop(:right)
  }

  expect style_at(game, 3, "█")?.color == :green
  expect style_at(game, 3, each("!", " 25/22"))?.color == :red
}

test "the strip has a color for each kind of part" {
  game = bots.watch(:careful, 0, none, seen => {
    // The strip begins with the current part's label, unless a gaffe's stars cover it.
    color = style_at(seen, 2, if seen.ceremony.is_funny(seen.now) { "*" } else { "|" })?.color
    match seen.part().kind {
      :applause => expect color == :green
      :music => expect color == :cyan
      :speech => expect color == :yellow
      :silence => expect color == :red
    }
  })

  expect game.outcome() == :survived  // So every part was seen.
}

test "the player's face is highlighted, a calm one is plain and a stony one is dim" {
  var game = Game.new(seating_with())
  for beat in 0..70 {
    if beat == 30 { game.hop(:right) }
    game.tick()
  }

  expect style_at(game, 11, "(o_o)") == Style {}
  expect style_at(game, 11, "(-_-)") == Style { dim: true }
  expect style_at(game, 11, "(>o<)") == Style { color: :magenta, bold: true, reverse: true }
}

test "the news gives a dignitary their article" {
  game = Game.on_tour(seating_with(), :awards)
  expect report(game, :caught(6)) == "The Mayor has caught it."
  expect report(game, :carried_on(6)) == "You live on in the Mayor."
}

test "the news names everyone who has cracked" {
  game = Game.on_tour(seating_with(), :funeral)
  expect report(game, :cracked([29], 500)) == "You've cracked the Judge! +500"
  expect report(game, :cracked([4, 29, 41], 6000))
    == "You've cracked the Widow, the Judge and the Duke! +6,000"
}

test "the hall counts the cracks on tour, even at the end, and never in a single game" {
  var game = Game.on_tour(seating_with(), :wedding), single = Game.new(seating_with())
  for _ in 0..each(0, 70) {
    game.tick()
    single.tick()
  }

  expect screen(game)[20].trim() == "Cracked 0/2" and screen(single)[20].is_blank()
}
