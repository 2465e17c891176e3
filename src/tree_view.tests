import random
import ./bots
import ./fixtures { seating_with }
import ./seating { Direction, Seat, neighbor, seat_count }

fn picture(hall: Hall, zoom: Zoom) -> List<Text> {
  family = Family.new(hall.laughs)
  size = (family.generation_count() * zoom.width, family.lane_count())
  draw(:awards, hall, family, hall.laughs.size - 1, zoom, size).frame
    .text()
    .lines()
    .map(line => Text(line.trim_end()))
}

fn small_hall() -> Hall {
  var hall = Hall.new(seating_with(friends: [24, 14, 23, 25, 26, 35]), 24)
  for beat in 0..100 { hall.tick(beat) }
  hall
}

test "a small tree, with names and as a map" {
  expect picture(small_hall(), :names)
    == ["G24───┬─G25───┬─G26", "      │       └─G35", "      ├─G14", "      └─G23"]
  expect picture(small_hall(), :map) == ["┬┬•", "│└•", "├•", "└•"]
}

// Reads a picture as a person would, by following the lines back from the name at (x, y).
fn ancestry_as_drawn(grid: [List<Char>], x: Int, take y: Int) -> Text {
  var name = ""
  for char in grid[y][x..] {
    if char is '─' | ' ' { break }
    name.push_char(char)
  }

  if x == 0 { return name }
  expect grid[y][x - 1] == '─' and grid[y][x - 2] != '│'
  while grid[y][x - 2] is '└' | '├' | '│' {
    y -= 1
    expect grid[y][x - 2] is '├' | '│' | '┬'
  }

  expect grid[y][x - 2] is '─' | '┬' and grid[y][x - 3] == '─'
  "{name} < {ancestry_as_drawn(grid, x - 8, y)}"
}

fn ancestry_as_recorded(hall: Hall, index: Size) -> Text {
  name = hall.seating.guests[hall.laughs[index].seat].name
  source = hall.laughs[index].source else return name
  "{name} < {ancestry_as_recorded(hall, source)}"
}

fn expect_a_true_picture(hall: Hall) {
  grid = picture(hall, :names).map(line => line.char_list())
  var drawn = List<Text>()
  for y, line in grid {
    for x, char in line {
      if char is 'A'..='Z' { drawn.push(ancestry_as_drawn(grid, x, y)) }
    }
  }

  recorded = List.filled_by(hall.laughs.size, index => ancestry_as_recorded(hall, index))
  expect drawn.sorted() == recorded.sorted()
  expect picture(hall, :map) == grid.map(line => as_on_the_map(line))
}

// The map keeps each generation's fork, and has a dot for a name that has none.
fn as_on_the_map(line: [Char]) -> Text {
  var text = ""
  for cell in line.chunks(8) {
    if cell.get(6) is some(fork) and fork is '┬' | '├' | '│' | '└' {
      text.push_char(fork)
    } else {
      text.add(if cell[0] == ' ' { " " } else { "•" })
    }
  }

  text
}

test "the picture shows every laugh once, with the ancestors that were recorded" (
  bot: bots.Bot,
  seed: Int,
) {
  set_time_limit(120s)
  expect_a_true_picture(bots.play(bot, seed).hall)
}

// A bot's tree is long and thin. With no usher, any giggler can pass it on, which makes a thicket.
test "the picture is true of a crowded tree too" (seed: Int) {
  set_time_limit(120s)
  var hall = Hall.new(seating_with(), 24), rng = random.new(seed)
  for beat in 1..200 {
    hall.tick(beat)
    for _ in 0..8 {
      from = rng.below(seat_count)
      to = neighbor(from, Direction.all[rng.below(4)]) else continue
      _ = hall.pass(from, to, beat)
    }
  }

  expect_a_true_picture(hall)
}

test "a name has the color of the part in which it began, and the selected line is bold" {
  // The procession's music gives way to a speech at beat 120.
  var hall = Hall.new(seating_with(), 24)
  expect hall.play_trick(24, :nudge) and hall.pass(24, 23, 119) and hall.pass(24, 25, 120)
  runs = draw(:awards, hall, Family.new(hall.laughs), 2, :names, (16, 2)).frame
    .runs()
    .flat_map(row => row)
  (name, style) = each(
    ("G24", Style { color: :cyan, bold: true }),
    ("G23", Style { color: :cyan }),
    ("G25", Style { color: :yellow, bold: true, reverse: true }),
  )
  expect runs.filter(run => run.text.contains(name)).map(run => run.style) == [style]
}

test "the selected laugh is always in view" {
  hall = bots.play(:careful, 0).hall
  family = Family.new(hall.laughs)
  for index, laugh in hall.laughs {
    runs = draw(:awards, hall, family, index, :names, (30, 2)).frame
      .runs()
      .flat_map(row => row.filter(run => run.style.reverse))
    expect runs.map(run => run.text) == [hall.seating.guests[laugh.seat].name]
  }
}

test "a star takes the place of a crack's fork, and the dignitary's next laugh has a dot" {
  var hall = Hall.new(seating_with(dignitaries: [25]), 24)
  for _ in 0..38 { hall.tick(0) }
  expect hall.pass(24, 14, 0) and hall.play_trick(14, :nudge)
  expect hall.pass(14, 15, 0) and hall.play_trick(15, :nudge)
  for _ in 0..12 { hall.tick(0) }
  expect hall.play_trick(24, :nudge)
  for _ in 0..9 { hall.tick(0) }
  expect hall.pass(25, 26, 0) and hall.pass(25, 35, 0)
  expect picture(hall, :map) == ["┬••", "└★•", " └•"]

  // The giggle goes around the hall for long enough that the dignitary recovers.
  path: List<Seat> = [26, 27, 28, 18, 8, 7, 6, 16, 15, 25]
  for step in 1..path.size {
    for _ in 0..35 { hall.tick(0) }
    expect hall.pass(path[step - 1], path[step], 0)
  }

  expect picture(hall, :map)[0] == "┬★••••••••••"
}
