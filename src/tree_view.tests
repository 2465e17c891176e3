import ./bots
import ./fixtures { seating_with }

fn picture(hall: Hall, zoom: Zoom) -> List<Text> {
  family = Family.new(hall.laughs)
  size = (family.generation_count() * zoom.width, family.lane_count())
  draw(hall, family, hall.laughs.size - 1, zoom, size)
    .text()
    .lines()
    .map(line => Text(line.trim_end()))
}

fn small_hall() -> Hall {
  var hall = Hall.new(seating_with(friends: [24, 14, 23, 25, 26, 35]), 24)
  for beat in 0..100 { hall.tick(beat) }
  hall
}

test "a small tree, with names and as a map" {
  expect picture(small_hall(), :names)
    == ["G24───┬─G25───┬─G26", "      │       └─G35", "      ├─G14", "      └─G23"]
  expect picture(small_hall(), :map) == ["┬┬•", "│└•", "├•", "└•"]
}

// Reads a picture as a person would, by following the lines back from the name at (x, y).
fn ancestry_as_drawn(grid: [List<Char>], x: Int, take y: Int) -> Text {
  var name = ""
  for char in grid[y][x..] {
    if char is '─' | ' ' { break }
    name.push_char(char)
  }

  if x == 0 { return name }
  expect grid[y][x - 1] == '─' and grid[y][x - 2] != '│'
  while grid[y][x - 2] is '└' | '├' | '│' {
    y -= 1
    expect grid[y][x - 2] is '├' | '│' | '┬'
  }

  expect grid[y][x - 2] is '─' | '┬' and grid[y][x - 3] == '─'
  "{name} < {ancestry_as_drawn(grid, x - 8, y)}"
}

fn ancestry_as_recorded(hall: Hall, index: Size) -> Text {
  name = hall.seating.guests[hall.laughs[index].seat].name
  source = hall.laughs[index].source else return name
  "{name} < {ancestry_as_recorded(hall, source)}"
}

test "the picture shows every laugh once, with the ancestors that were recorded" (
  bot: bots.Bot,
  seed: Int,
) {
  set_time_limit(120s)
  hall = bots.play(bot, seed).hall
  grid = picture(hall, :names).map(line => line.char_list())
  var drawn = List<Text>()
  for y, line in grid {
    for x, char in line {
      if char is 'A'..='Z' { drawn.push(ancestry_as_drawn(grid, x, y)) }
    }
  }

  recorded = List.filled_by(hall.laughs.size, index => ancestry_as_recorded(hall, index))
  expect drawn.sorted() == recorded.sorted()
}

test "the selected laugh is always in view" {
  hall = bots.play(:careful, 0).hall
  family = Family.new(hall.laughs)
  for index, laugh in hall.laughs {
    runs = draw(hall, family, index, :names, (30, 2))
      .runs()
      .flat_map(row => row.filter(run => run.style.reverse))
    expect runs.map(run => run.text) == [hall.seating.guests[laugh.seat].name]
  }
}
