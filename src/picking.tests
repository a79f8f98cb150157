import ./helpers { lines_of }

fn pile_of(source: Str) -> List<Statement> { lines_of(source).map(line => line.statement) }

test "each line takes the first copy that's left, and keeps its nesting" {
  lines = lines_of("say 2|  say 1")
  expect pick(lines, pile_of("say 1|say 2|say 3|say 1"))
    == Picking { found: lines, left: pile_of("say 3|say 1"), first_missing: none }
}

test "a line that has no copy left goes without, and the later ones still get theirs" {
  expect pick(lines_of("say 1|  say 1|say 9|say 2"), pile_of("say 2|say 1|say 3"))
    == Picking { found: lines_of("say 1|say 2"), left: pile_of("say 3"), first_missing: 1 }
}
