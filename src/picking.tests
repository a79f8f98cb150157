import ./helpers { lines_of }

fn pile_of(source: Str) -> List<Statement> { lines_of(source).map(line => line.statement) }

test "each line takes the first copy that's left, and keeps its nesting" {
  lines = lines_of("say 2|  say 1")
  expect pick(lines, pile_of("say 1|say 2|say 3|say 1"), each(IfMissing.all))
    == Picking { found: lines, left: pile_of("say 3|say 1"), first_missing: none }
}

test "a line that has no copy left goes without, and ends the picking only if that's asked for" {
  (lines, pile) = (lines_of("say 1|  say 1|say 9|say 2"), pile_of("say 2|say 1|say 3"))
  expect pick(lines, pile, :stop)
    == Picking { found: lines_of("say 1"), left: pile_of("say 2|say 3"), first_missing: 1 }
  expect pick(lines, pile, :skip)
    == Picking { found: lines_of("say 1|say 2"), left: pile_of("say 3"), first_missing: 1 }
}
