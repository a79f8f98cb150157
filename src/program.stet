// A program is a list of lines whose nesting makes sense. A line's position, from 0, is its *row*.
import ./syntax { Statement }

pub data Line { statement: Statement, depth: Size }

pub table NestingProblem | message: Str {
  too_deep               | "is nested too far: only a loop or a choice can hold lines, one level further in"
  empty_block            | "needs at least one line nested under it"
  else_without_if        | "needs an `if` block just before it, at the same level"
}

pub data BadNesting { row: Size, problem: NestingProblem }

// `block_ends` has, for each line, the first later row that isn't nested under it.
pub type Program { pub readonly lines: List<Line>, pub readonly block_ends: List<Size> }
  claim @block_ends.size == @lines.size
  claim every row, end in @block_ends { row < end <= @lines.size }
  claim is_nested_in_its_blocks(@lines)

// Whether no line is deeper than the number of loops and choices above it.
pub spec fn is_nested_in_its_blocks(lines: [Line]) -> Bool {
  every row, line in lines {
    line.depth <= lines[..row].count(above => above.statement.opens_block())
  }
}

pub fn Program.new(lines: [Line]) -> Program {
  claim if succeeds { result.lines == lines }

  for row in 0..lines.size {
    if nesting_problem(lines, row) is some(problem) { fail BadNesting { row, problem } }
  }

  Program { lines, block_ends: List.filled_by(lines.size, row => block_end(lines, row)) }
}

pub spec fn Program.has_while_at(self, row: Size) -> Bool {
  row < @lines.size and @lines[row].statement is :loop_while(_)
}

// Whether this is a `while` that can't end once it goes round, since nothing in it affects its
// test.
pub fn Program.has_fixed_test_at(self, row: Size) -> Bool {
  :loop_while(condition) = @lines[row].statement else return false
  not @lines[row + 1..@block_ends[row]].any(line => line.statement.affects(condition))
}

pub fn block_end(lines: [Line], row: Size) -> Size {
  require row < lines.size
  claim row < result <= lines.size

  var end = row + 1
  while end < lines.size and lines[end].depth > lines[row].depth { end += 1 }
  end
}

fn nesting_problem(lines: [Line], row: Size) -> NestingProblem? {
  line = lines[row]
  if line.depth > deepest_after(lines[..row]) { return :too_deep }
  if line.statement.is_else() and not ends_with_if(lines[..row], line.depth) {
    return :else_without_if
  }

  if line.statement.opens_block() and block_end(lines, row) == row + 1 { return :empty_block }
  none
}

// Returns how deep a line can be if it comes after these.
fn deepest_after(lines: [Line]) -> Int {
  last = lines.last() else return 0
  if last.statement.opens_block() { last.depth + 1 } else { last.depth }
}

fn ends_with_if(lines: [Line], depth: Size) -> Bool {
  head = lines.last_where(line => line.depth <= depth) else return false
  head.depth == depth and head.statement is :when(_) | :otherwise_when(_)
}
