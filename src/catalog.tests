test "the built-in puzzles are valid, in order, and have decoys but no start" {
  puzzles = built_in()
  expect puzzles.size == 12 and puzzles.all(built => built.decoys.size >= 2)
  expect puzzles.all(built => built.start.is_empty())
  expect puzzles[0].title == "Pizza night" and puzzles[11].title == "Hailstones"
}
