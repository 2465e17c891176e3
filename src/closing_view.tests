import ./bots { Move }

fn screen(game: Game, family: Family, selected: Size) -> Text {
  var frame = Frame.new((80, 24))
  draw(edit frame, game, family, selected)
  frame.text()
}

test rank {
  9_999  => "a Faint Smirk"
  10_000 => "a Persistent Titter"
  12_999 => "a Persistent Titter"
  13_000 => "a Proper Fit of the Giggles"
  15_999 => "a Proper Fit of the Giggles"
  16_000 => "the Stuff of Legend"
}

test "wherever the player gives up, the epitaph names the part that had the last sound" (
  seed: Int,
) {
  set_time_limit(120s)
  last_move = each(Move.wait, Move.trick(:nudge))
  _ = bots.watch(each(:careful, :rowdy), seed, game => {
    if game.outcome() is not none { return }

    var abandoned = copy game, last_sound = game.now
    bots.make_move(edit abandoned, last_move)
    while abandoned.outcome() is none {
      if abandoned.hall.noise() > 0 { last_sound = abandoned.now }
      abandoned.tick()
    }

    if abandoned.outcome() is some(outcome) and outcome is not :survived {
      expect epitaph(abandoned, outcome).contains(" during {part_at(last_sound).title}.")
    }
  })
}

// A laugh and its ancestors, from the record alone.
fn ancestry(hall: Hall, index: Size) -> List<Size> {
  var line: List<Size> = [index]
  while hall.laughs[line[0]].source is some(source) { line.insert(0, source) }
  line
}

test "each laugh of a whole game is captioned with its own source, generation and descendants" {
  game = bots.game_ending_in(:survived)
  (laughs, guests) = (game.hall.laughs, game.hall.seating.guests)
  family = Family.new(laughs)
  lines = List.filled_by(laughs.size, index => ancestry(game.hall, index))
  for index, laugh in laughs {
    text = screen(game, family, index)
    descendants = lines.count(line => line.has(index)) - 1
    expect text.contains("Generation {lines[index].size}, with {descendants} descendant")

    source = laughs[laugh.source else continue]
    expect text.contains("{guests[laugh.seat].name} caught it from {guests[source.seat].name}, ")
    expect text.contains(", {clock(laugh.began)} in, during {part_at(laugh.began).title}.")
  }
}

test "the totals count a guest once, however often they laughed" {
  game = bots.game_ending_in(:survived)
  laughs = game.hall.laughs
  guests = laughs.group_by(laugh => laugh.seat).size
  depths = List.filled_by(laughs.size, index => ancestry(game.hall, index).size)
  generations = depths.max() else panic("there's always a first laugh")
  expect guests < laughs.size
  expect screen(game, Family.new(laughs), 0).lines()[2].trim()
    == "Score {game.score.with_commas()}  ·  {laughs.size} laughs  ·  {guests} guests  ·  "
      + "{generations} generations"
}

test "the map and the close-up both follow the selected laugh" {
  game = bots.game_ending_in(:survived)
  (family, last) = (Family.new(game.hall.laughs), game.hall.laughs.size - 1)
  (zoom, top) = each((tree_view.Zoom.map, 5), (tree_view.Zoom.names, 13))
  shown = screen(game, family, last).lines()
  for row, line in tree_view.draw(game.hall, family, last, zoom, (78, 7)).text().lines() {
    expect shown[top + row].trim_end() == " {line}".trim_end()
  }
}
