import ./fixtures { laughs_from }

//  0─┬─2─┬─3───5
//    │   └─4
//    └─1
fn sample() -> Family { Family.new(laughs_from([0, 0, 2, 2, 3])) }

test "the longest line runs along the top, and a fork keeps the lanes below it clear" {
  family = sample()
  expect family.members.map(member => (member.generation, member.lane))
    == [(0, 0), (1, 2), (1, 0), (2, 0), (2, 1), (3, 0)]
  expect family.members.map(member => member.descendants) == [5, 0, 3, 1, 0, 0]
  expect family.generation_count() == 4 and family.lane_count() == 3
  expect family.line_to(4).keys() == [4, 2, 0]
}

test "short branches in different generations share a lane" {
  expect Family.new(laughs_from([0, 1, 2, 3, 0, 3])).members.map(member => member.lane)
    == [0, 0, 0, 0, 0, 1, 1]
}

test "arrows lead to relatives" {
  family = sample()
  expect family.relative(0, :right) == 2 and family.relative(4, :left) == 2
  expect family.relative(2, :down) == 1 and family.relative(1, :up) == 2
  expect family.relative(0, each(:left, :up, :down)) is none and family.relative(1, :right) is none
}

test "arrows can reach every laugh" (sources: List<u8>) {
  family = Family.new(laughs_from(sources))
  var reached: List<Size> = [0], next = 0
  while next < reached.size {
    for direction in Direction.all {
      if family.relative(reached[next], direction) is some(other) { reached.push_unique(other) }
    }

    next += 1
  }

  expect reached.size == sources.size + 1
}
