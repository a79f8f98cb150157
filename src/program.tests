import ./helpers { lines_of }

fn problem(source: Str) -> (Size, NestingProblem)? {
  _ = Program.new(lines_of(source)) catch e { return (e.row, e.problem) }
  none
}

test "a block ends at the first line that isn't nested under it" {
  source = "repeat 2 times|  if a = 1|    say 1|  else if a = 2|    say 2|  else|    say 3|say 4"
  expect Program.new(lines_of(source)).block_ends == [7, 3, 3, 5, 5, 7, 7, 8]
  expect problem("") is none
}

test "a line can only be one level under a loop or a choice" {
  expect problem("  say 1") == (0, :too_deep)
  expect problem("say 1|  say 2") == (1, :too_deep)
  expect problem("if a = 1|    say 2") == (1, :too_deep)
}

test "a loop or a choice can't be empty" {
  expect problem("while a = 1") == (0, :empty_block)
  expect problem("repeat 2 times|say 1") == (0, :empty_block)
  expect problem("if a = 1|  say 1|else") == (2, :empty_block)
}

test "an else has to follow an if at its own level" {
  expect problem("else|  say 1") == (0, :else_without_if)
  expect problem("if a = 1|  else|    say 1") == (1, :else_without_if)
  expect problem("while a = 1|  say 1|else if a = 2|  say 2") == (2, :else_without_if)
  expect problem("if a = 1|  say 1|say 2|else|  say 3") == (3, :else_without_if)
  expect problem("if a = 1|  say 1|else|  say 2|else|  say 3") == (4, :else_without_if)
}
