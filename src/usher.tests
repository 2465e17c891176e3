fn after_a_beat(take usher: Usher, noise: Int) -> Usher {
  _ = usher.listen(noise, 10, 3)
  usher
}

test "noise that only equals the cover sends him back toward the door" {
  expect after_a_beat(:listening(5), 10) == :listening(4)
  expect after_a_beat(:listening(0), 10) == :listening(0)
}

test "more noise brings him faster" {
  expect after_a_beat(:listening(0), 11) == :listening(3)
  expect after_a_beat(:listening(0), 20) == :listening(12)
}

test "at the front he glares for a while, whatever he hears, and then goes back to the door" {
  expect after_a_beat(:listening(96), 11) == :listening(99)
  expect after_a_beat(:listening(97), 11) == :glaring(3, 20)
  expect after_a_beat(:glaring(1, 20), 99) == :glaring(1, 19)
  expect after_a_beat(:glaring(1, 1), 99) == :listening(0)
}
