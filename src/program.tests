import ./helpers { lines_of }

fn problem(source: Str) -> (Size, NestingProblem)? {
  _ = Program.new(lines_of(source)) catch e { return (e.row, e.problem) }
  none
}

test "a block ends at the first line that isn't nested under it" {
  source = "repeat 2 times|  if a = 1|    say 1|  else if a = 2|    say 2|  else|    say 3|say 4"
  expect Program.new(lines_of(source)).block_ends == [7, 3, 3, 5, 5, 7, 7, 8]
  expect problem("") is none
}

test "a line can only be one level under a loop or a choice" {
  expect problem("  say 1") == (0, :too_deep)
  expect problem("say 1|  say 2") == (1, :too_deep)
  expect problem("if a = 1|    say 2") == (1, :too_deep)
}

test "a loop or a choice can't be empty" {
  expect problem("while a = 1") == (0, :empty_block)
  expect problem("repeat 2 times|say 1") == (0, :empty_block)
  expect problem("if a = 1|  say 1|else") == (2, :empty_block)
}

test "an else has to follow an if at its own level" {
  expect problem("else|  say 1") == (0, :else_without_if)
  expect problem("if a = 1|  else|    say 1") == (1, :else_without_if)
  expect problem("while a = 1|  say 1|else if a = 2|  say 2") == (2, :else_without_if)
  expect problem("if a = 1|  say 1|say 2|else|  say 3") == (3, :else_without_if)
  expect problem("if a = 1|  say 1|else|  say 2|else|  say 3") == (4, :else_without_if)
}

// The language's grammar, read from the top down. Returns the row after a block of one or more
// lines at this depth, or none if there's no such block at `from`.
fn after_block(lines: [Line], from: Size, depth: Size) -> Size? {
  var row = from, may_branch = false
  while lines.get(row) is some(line) and line.depth == depth {
    word = line.statement.text().cut(' ').0
    if word == "else" and not may_branch { return none }
    may_branch = line.statement is :when(_) | :otherwise_when(_)
    row = if word == "say" { row + 1 } else { try after_block(lines, row + 1, depth + 1) }
  }

  if row > from { row } else { none }
}

// A program that's wrongly refused could never win, so this tries all of up to five lines.
test "an arrangement is accepted exactly when the grammar allows it" {
  statements = lines_of("say 1|repeat 2 times|while a = 1|if a = 1|else if a = 2|else")
    .map(line => line.statement)
  choices = statements.size * 3
  var accepted = 0
  for size in 1..=5 {
    // The first line isn't nested in the longest ones, which leaves a third as many.
    for code in 0..choices.pow(size) by if size == 5 { 3 } else { 1 } {
      lines = List.filled_by(size, row => {
        choice = code / choices.pow(row) % choices
        Line { statement: statements[choice / 3], depth: choice % 3 }
      })

      is_accepted = (Program.new(lines).lines == lines) catch _ { false }
      expect is_accepted == (after_block(lines, 0, 0) == size)
      accepted += Int(is_accepted)
    }
  }

  expect accepted > 100
}
