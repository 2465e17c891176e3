import random
import ./bots
import ./fixtures { seating_with }
import ./hall { Hall, Laugh }
import ./reading
import ./winners

fn screen(game: Game, family: Family, selected: Size) -> Text {
  var frame = Frame.new((80, 24))
  draw(edit frame, game, family, selected)
  frame.text()
}

test rank {
  9_999  => "a Faint Smirk"
  10_000 => "a Persistent Titter"
  12_999 => "a Persistent Titter"
  13_000 => "a Proper Fit of the Giggles"
  15_999 => "a Proper Fit of the Giggles"
  16_000 => "the Stuff of Legend"
}

test "wherever the player gives up, the epitaph names the part that had the last sound" (
  seed: Int,
) {
  set_time_limit(120s)
  ends_with_a_nudge = each(false, true)
  _ = bots.watch(each(:careful, :rowdy), seed, none, game => {
    if game.outcome() is not none { return }

    var abandoned = copy game, last_sound = game.now
    if ends_with_a_nudge { abandoned.play_trick(:nudge) }
    while abandoned.outcome() is none {
      if abandoned.hall.noise() > 0 { last_sound = abandoned.now }
      abandoned.tick()
    }

    if abandoned.outcome() is some(outcome) and outcome is not :survived {
      expect epitaph(abandoned, outcome)
        .contains(" during {game.ceremony.part_at(last_sound).title}.")
    }
  })
}

// A laugh and its ancestors, from the record alone.
fn ancestry(hall: Hall, index: Size) -> List<Size> {
  var line: List<Size> = [index]
  while hall.laughs[line[0]].source is some(source) { line.insert(0, source) }
  line
}

test "each laugh of a whole game is captioned with its own source, generation and descendants" {
  game = bots.game_ending_in(:survived)
  (laughs, guests) = (game.hall.laughs, game.hall.seating.guests)
  family = Family.new(laughs)
  lines = List.filled_by(laughs.size, index => ancestry(game.hall, index))
  for index, laugh in laughs {
    text = screen(game, family, index)
    descendants = lines.count(line => line.has(index)) - 1
    expect text.contains("Generation {lines[index].size}, with {descendants} descendant")

    source = laughs[laugh.source else continue]
    expect text.contains("{guests[laugh.seat].name} caught it from {guests[source.seat].name}, ")
    part = game.ceremony.part_at(laugh.began)
    expect text.contains(", {clock(laugh.began)} in, during {part.title}.")
  }
}

test "the totals count a guest once, however often they laughed" {
  game = bots.game_ending_in(:survived)
  laughs = game.hall.laughs
  guests = laughs.group_by(laugh => laugh.seat).size
  depths = List.filled_by(laughs.size, index => ancestry(game.hall, index).size)
  generations = depths.max() else panic("there's always a first laugh")
  expect guests < laughs.size
  expect screen(game, Family.new(laughs), 0).lines()[2].trim()
    == "Score {game.score.with_commas()}  ·  {laughs.size} laughs  ·  {guests} guests  ·  "
      + "{generations} generations"
}

test "the map and the close-up both follow the selected laugh" {
  game = bots.game_ending_in(:survived)
  (family, last) = (Family.new(game.hall.laughs), game.hall.laughs.size - 1)
  (zoom, top) = each((tree_view.Zoom.map, 5), (tree_view.Zoom.names, 13))
  shown = screen(game, family, last).lines()
  for row, line in tree_view.draw(game.ceremony, game.hall, family, last, zoom, (78, 7)).frame
      .text()
      .lines() {
    expect shown[top + row].trim_end() == " {line}".trim_end()
  }
}

// Gives a long game's laughs new sources, to make a tree that's too long for the map, too tall or
// in between. Shows `look` the closing screen with each laugh selected, in a window of any size.
fn browse_any_tree(seed: Int, look: fn(Frame, Hall, Family, Size)) {
  game = bots.play(:careful, 0)
  var rng = random.new(seed), laughs = List<Laugh>()
  (count, fork_chance) = each(
    (game.hall.laughs.size, 0.05),
    (game.hall.laughs.size, 0.9),
    (1 + rng.below(game.hall.laughs.size), rng.float()),
  )
  for index, laugh in game.hall.laughs[..count] {
    back = if index > 0 and rng.chance(fork_chance) { 1 + rng.below(min(index, 12)) } else { 1 }
    laughs.push(Laugh { ..laugh, source: Size.of(index - back) })
  }

  family = Family.new(laughs)
  for selected in 0..count {
    var frame =
      Frame.new(if rng.chance(0.3) { (80, 24) } else { (80 + rng.below(50), 24 + rng.below(20)) })
    draw(edit frame, game, family, selected)
    look(frame, game.hall, family, selected)
  }
}

test "every laugh is on the map or in its count, and the map takes the lines that it needs" (
  seed: Int,
) {
  set_time_limit(120s)
  browse_any_tree(seed, (frame, _, family, _) => {
    panes = reading.panes(frame)
    drawn = panes.map.count("•┬")
    expect panes.map.heading == match family.members.size - drawn {
      0 => "The family tree"
      1 => "The family tree (1 laugh out of view)"
      missing => "The family tree ({missing} laughs out of view)"
    }

    (lines, close_up_lines) = (panes.map.cells.size, panes.close_up.cells.size)
    expect lines >= 7 and close_up_lines >= 7 and lines + close_up_lines == frame.rows - 10
    if lines > 7 { expect lines <= family.lane_count() }
    if close_up_lines > 7 { expect lines >= family.lane_count() }
    expect (drawn == family.members.size)
      == (lines >= family.lane_count() and frame.columns - 2 >= family.generation_count())
  })
}

test "every name is whole in the close-up, or else left out and pointed to by an arrow" (
  seed: Int,
) {
  set_time_limit(120s)
  browse_any_tree(seed, (frame, hall, family, selected) => {
    (close_up, focus) = (reading.panes(frame).close_up, family.members[selected])
    var names = List<(Int, Int, Text)>(), arrows = Set<Char>()
    for index, member in family.members {
      name = hall.seating.guests[hall.laughs[index].seat].name
      x = close_up.highlights[0].0 + 8 * (member.generation - focus.generation)
      y = close_up.highlights[0].1 + member.lane - focus.lane
      var beyond = List<Char>()
      if x < 0 { beyond.push('←') }
      if x + name.size > frame.columns - 2 { beyond.push('→') }
      if y < 0 { beyond.push('↑') }
      if y >= close_up.cells.size { beyond.push('↓') }
      if beyond.is_empty() { names.push((x, y, name)) } else { expect index != selected }
      arrows.extend(beyond)
    }

    expect close_up.words().sorted() == names.sorted()
    expect close_up.heading
      == "Up close"
        + ['←', '→', '↑', '↓'].filter(way => arrows.has(way)).map(way => " {way}").join("")
  })
}

test "the key names each kind of part, in the color that its laughs have" {
  game = bots.game_ending_in(:survived)
  kind = each(Kind.all)
  selected = game.hall.laughs.find_where(laugh => game.ceremony.part_at(laugh.began).kind == kind)
    else panic("a whole game has laughs in every kind of part")
  var frame = Frame.new(each((80, 24), (120, 40)))
  draw(edit frame, game, Family.new(game.hall.laughs), selected)

  rows = frame.runs()
  [key] =
    rows[frame.rows - 2].filter(run => run.text == kind.name) else panic("it isn't in the key")
  highlights = rows.flat_map(row => row.filter(run => run.style.reverse))
  expect highlights.map(run => run.style.color) == [key.style.color, key.style.color]
}

test "each ceremony has closing words of its own" {
  var game = Game.new(seating_with(), each(Ceremony.wedding, Ceremony.funeral))
  game.tick()
  expect Outcome.all.map(outcome => epitaph(game, outcome))
    == if game.ceremony is :wedding {
      [
        "It catches the bouquet, and is toasted as a Faint Smirk.",
        "It was last heard during The Bridal March. It now holds its peace.",
        "The usher stopped the wedding during The Bridal March.",
      ]
    } else {
      [
        "It gets to the ham, and is remembered as a Faint Smirk.",
        "It was last heard during The Dead March. No flowers, please.",
        "The usher evicted the living during The Dead March.",
      ]
    }
}

test "the closing words fit on the screen, with any rank and in any part" {
  ceremony = each(Ceremony.all)
  (triumph, lament, disgrace) = closing_words(ceremony)
  expect "It {triumph} as {rank(each(0, 10_000, 13_000, 16_000))}.".size <= 78
  for beat in 0..ceremony.total_beats() by 40 {
    title = ceremony.part_at(beat).title
    expect "It was last heard during {title}. {lament}".size <= 78
    expect "The usher {disgrace} during {title}.".size <= 78
  }
}

test "the map has a star for each crack, at the dignitary's first laugh" {
  game = winners.win(each(Ceremony.all))
  (laughs, guests) = (game.hall.laughs, game.hall.seating.guests)
  family = Family.new(laughs)
  var frame = Frame.new((120, 60))
  draw(edit frame, game, family, 0)

  var firsts = List<(Int, Int)>(), stars = List<(Int, Int)>()
  for seat, guest in guests {
    if guest.role is not :dignitary { continue }
    first = laughs.find_where(laugh => laugh.seat == seat) else panic("a winner cracks them all")
    firsts.push((family.members[first].generation, family.members[first].lane))
  }

  map = reading.panes(frame).map
  for y, line in map.cells {
    for x, cell in line {
      if cell == '★' { stars.push((x, y)) }
    }
  }

  expect stars.sorted() == firsts.sorted()
  expect map.count("•┬★") == laughs.size
}

test "the key explains the star, and the totals count the cracks, only on tour" {
  (toured, single) = (winners.win(:wedding), bots.game_ending_in(:survived))
  text = screen(toured, Family.new(toured.hall.laughs), 0)
  expect text.lines()[22].trim_end().ends_with("silence  ★ = cracked")
  expect text.lines()[2].contains("generations  ·  Cracked 2/2") and text.lines()[3].is_blank()

  single_text = screen(single, Family.new(single.hall.laughs), 0)
  expect not single_text.contains(each("★", "Cracked", "straight face"))
}

test "a survivor is told who kept a straight face" {
  game = bots.wedding_that_misses_the_vicar()
  text = screen(game, Family.new(game.hall.laughs), 0)
  expect text.lines()[0].trim() == "THE GIGGLE LIVES!"
  expect text.lines()[3].trim() == "But the Vicar kept a straight face."
}

test "on tour, every laugh is on the map or in its count, with its own part's color and caption" (
  ceremony: Ceremony,
  bot: bots.Bot?,
  seed: Int,
) {
  set_time_limit(120s)
  game = bot.map(player => bots.play(player, seed, ceremony)) else winners.win(ceremony)
  family = Family.new(game.hall.laughs)
  var rng = random.new(seed)
  for _ in 0..8 {
    selected = rng.below(game.hall.laughs.size)
    var frame =
      Frame.new(if rng.chance(0.5) { (80, 24) } else { (80 + rng.below(50), 24 + rng.below(20)) })
    draw(edit frame, game, family, selected)
    map = reading.panes(frame).map
    drawn = map.count("•┬★")
    expect map.heading == map_heading(family.members.size - drawn)

    part = ceremony.part_at(game.hall.laughs[selected].began)
    highlights = frame.runs().flat_map(row => row.filter(run => run.style.reverse))
    expect highlights.all(run => run.style.color == palette.color_of(part.kind))
    if selected > 0 { expect frame.text().contains(" in, during {part.title}.") }
  }
}
