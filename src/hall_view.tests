import ./bots
import ./fixtures { seating_with }
import ./samples { Sample }

// The places and the faces here are written out, so that they can check the drawing code's.
type Picture { lines: List<List<Char>> }

fn Picture.new(game: Game) -> Picture {
  Picture { lines: draw(game).text().lines().map(line => line.char_list()) }
}

fn Picture.text_at(self, x: Int, y: Int, width: Int) -> Text {
  var text = ""
  for column in x..x + width { text.push_char(@lines[y].get(column) else ' ') }
  text
}

// Reads from `right` columns and `down` lines past the start of a guest's face.
fn Picture.near(self, seat: Seat, right: Int, down: Int, width: Int) -> Text {
  @text_at(2 + seat % 10 * 7 + right, 1 + seat / 10 * 3 + down, width)
}

fn faces_for(feeling: Mood) -> List<Text> {
  match feeling {
    :calm => ["o_o"]
    :stony(left) if left <= 40 => ["-_o"]
    :stony(_) => ["-_-"]
    :giggling(giggle) => match giggle.stage {
      :quiver => ["o~o", "o-o"]
      :titter => ["^v^", "^u^"]
      :burst => [">O<", ">o<"]
      :wheeze => [";o;", ";.;"]
      :held => [">x<", "OxO"]
      :snort => ["@O@", "@o@"]
    }
  }
}

test "a stony guest opens one eye for the last four seconds" {
  expect expression(:stony(each(41, 200))).0 == "-_-"
  expect expression(:stony(each(1, 40))).0 == "-_o"
}

test "throughout a game, each seat shows its own guest's mood, name and composure" {
  set_time_limit(120s)
  sample = each([Sample.single(:careful, 0), :single(:masher, 0)] + samples.wins(pace: 5))
  sample.watch(game => {
    picture = Picture.new(game)
    for seat, guest in game.hall.seating.guests {
      expect faces_for(game.hall.moods[seat]).has(picture.near(seat, 1, 0, 3))
      expect picture.near(seat, 0, 0, 1) == match guest.role {
        :ordinary(_) => "("
        :honker(_) => `{`
        :dignitary => "<"
      }

      expect picture.near(seat, -1, 1, 7).trim()
        == if seat == game.host { "»{guest.name}«" } else { guest.name }
      expect picture.near(seat, 0, -1, 7).count("♦") == (game.hall.composures[seat]?.left else 0)
    }
  })
}

test "a line joins two guests just when they're friends" {
  game = bots.play(:idle, each(0..10))
  (picture, guests) = (Picture.new(game), game.hall.seating.guests)
  for seat, guest in guests {
    expect (picture.near(seat, 5, 0, 2) == "══")
      == (seat % 10 < 9 and guests[seat + 1].party() == guest.party())
    expect (picture.near(seat, 2, -1, 1) == "║")
      == (seat >= 10 and guests[seat - 10].party() == guest.party())
  }
}

test "a guest's sound is over their head, and a honker honks while it's catching" {
  (beats, sound, honk) =
    each((0, "", ""), (8, "hee", "HONK"), (38, "HA!", "HONK"), (50, "hhh", "hhh"))
  is_honker = each(false, true)
  var game = Game.new(seating_with(honkers: [if is_honker { 24 } else { 0 }]))
  for _ in 0..beats { game.tick() }
  expect Picture.new(game).near(24, 3, -1, 4).trim() == if is_honker { honk } else { sound }
}

test "the usher walks up the aisle from the door, and glares along the row that he hushes" {
  var game = Game.new(seating_with(honkers: [24, 34, 35, 36]))
  game.play_trick(:nudge)
  for direction in [seating.Direction.down, :right, :right] {
    game.hop(direction)
    game.play_trick(:nudge)
  }

  // The noise is 10 over the cover, so he takes 12 of his 100 steps at each beat.
  (beats, line, figure) =
    each((0, 14, "  [u_u]"), (4, 7, "  [ò_ó]"), (8, 0, "  [ò_ó]"), (9, 10, "<<[ò_ó]"))
  for _ in 0..beats { game.tick() }
  expect Picture.new(game).text_at(71, line, 7) == figure
}

test "in the aisle, the usher is red just when his next step is forward" (seed: Int) {
  set_time_limit(120s)
  _ = bots.watch(each(:careful, :rowdy), seed, none, game => {
    :listening(steps) = game.usher else return
    if steps == 0 or game.outcome() is not none { return }

    var next = copy game
    next.tick()
    faces = draw(game).runs().flat_map(row => row.filter(run => run.text.contains("[")))
    expect faces.map(run => (run.text, run.style.color == :red))
      == [if next.usher.steps() > steps { ("[ò_ó]", true) } else { ("[._.]", false) }]
  })
}

test "a dignitary has a face of their own" {
  picture = Picture.new(Game.on_tour(seating_with(honkers: [6]), :awards))
  expect picture.near(6, 0, 0, 5) == "<o_o>" and picture.near(6, 0, 1, 5) == "Mayor"
}

test "a dignitary's composure is over their head until they crack" {
  var game = Game.new(seating_with(dignitaries: [25]))
  expect Picture.new(game).near(25, 0, -1, 5) == " ♦♦♦ "
  turns: List<(List<seating.Direction>, Text)> = [
    ([], " ♦♦  "),
    ([:up, :right], " ♦   "),
    ([:right, :down], "     "),
  ]
  for (path, composure) in turns {
    for way in path {
      game.hop(way)
      for _ in 0..8 { game.tick() }
    }

    game.play_trick(:nudge)
    game.tick()
    expect Picture.new(game).near(25, 0, -1, 5) == composure
  }

  expect Picture.new(game).near(25, 0, 0, 5) == "<o~o>"
}
