// A puzzle, which can only be made from a solution that passes its examples, and a start that
// doesn't.
import ./judge { Example, Trial }
import ./picking { IfMissing, Picking }
import ./program { Line, Program }
import ./syntax { Statement }

// This is well under a student's allowance, so that a slower arrangement can still win.
pub const max_author_steps = judge.max_steps / 10

pub type Puzzle {
  pub readonly title: Text,
  pub readonly goal: Text,
  pub readonly solution: List<Line>,
  pub readonly decoys: List<Statement>,
  pub readonly examples: List<Example>,
  pub readonly start: List<Line> = [],  // The program that a student begins with.
}
  claim program.is_nested_in_its_blocks(@solution)
  claim @can_start_with(@start)

pub type Flaw =
  | nothing_expected
  | decoy_in_solution(decoy: Size)
  | fails_example(example: Size, Trial)

pub fn Puzzle.new(
  title: Str,
  goal: Str,
  solution: Program,
  decoys: [Statement],
  examples: [Example],
) -> Puzzle {
  // An empty program would win such a puzzle.
  if examples.all(example => example.expected.is_empty()) { fail Flaw.nothing_expected }

  for at, decoy in decoys {
    if solution.lines.any(line => line.statement == decoy) { fail Flaw.decoy_in_solution(at) }
  }

  for at, example in examples {
    trial = judge.try_example(solution, example, max_author_steps)
    if not trial.has_passed() { fail Flaw.fails_example(at, trial) }
  }

  Puzzle { title, goal, solution: solution.lines, decoys, examples }
}

pub type BadStart = unknown_line(row: Size) | extra_copy(row: Size) | too_deep(row: Size) | passes

pub fn Puzzle.with_start(take self, start: [Line]) -> Puzzle {
  claim succeeds == (old self).can_start_with(start)
  claim if succeeds { result.start == start }

  // Only the first fault is named, so the lines after one that's too deep don't matter.
  deepest = @deepest_level()
  too_deep = start.find_where(line => line.depth > deepest)
  checked = if too_deep is some(row) { start[..=row] } else { start }
  if @pick(checked, :stop).first_missing is some(row) {
    is_known = @statements().has(start[row].statement)
    fail if is_known { BadStart.extra_copy(row) } else { BadStart.unknown_line(row) }
  }

  if too_deep is some(row) { fail BadStart.too_deep(row) }
  if not start.is_empty() and judge.is_winner(start, @examples) { fail BadStart.passes }
  Puzzle { ..self, start }
}

// Returns the solution's statements, without their nesting.
pub fn Puzzle.author_order(self) -> List<Statement> { @solution.map(line => line.statement) }

// Returns all that a student is dealt: the solution's statements, and then the decoys.
pub fn Puzzle.statements(self) -> List<Statement> { @author_order() + @decoys }

// Picks a program's lines from the puzzle's own.
pub fn Puzzle.pick(self, lines: [Line], if_missing: IfMissing) -> Picking {
  claim @can_make(result.found) and (result.first_missing is none) == @can_make(lines)
  claim if result.first_missing is some(row) {
    row < lines.size and result.found.size < lines.size
  } else {
    result.found == lines
  }

  picking.pick(lines, @statements(), if_missing)
}

// No program can go deeper than this, with every loop and choice inside the one before it.
pub fn Puzzle.deepest_level(self) -> Size {
  claim every line in @solution { line.depth <= result }

  @solution.count(line => line.statement.opens_block())
    + @decoys.count(decoy => decoy.opens_block())
}

// How many of the solution's lines and the decoys read like this.
pub spec fn Puzzle.copies(self, statement: Statement) -> Int {
  @solution.count(line => line.statement == statement) + @decoys.count(decoy => decoy == statement)
}

// Whether these lines could be picked from the solution's and the decoys, using each at most once.
pub spec fn Puzzle.can_make(self, lines: [Line]) -> Bool {
  every statement: Statement {
    lines.count(line => line.statement == statement) <= @copies(statement)
  }
}

pub spec fn Puzzle.is_won_by(self, lines: [Line]) -> Bool {
  @can_make(lines) and judge.wins(lines, @examples)
}

pub spec fn Puzzle.is_won_by_any(self, programs: [List<Line>]) -> Bool {
  any lines in programs { @is_won_by(lines) }
}

pub spec fn Puzzle.allows_nesting(self, lines: [Line]) -> Bool {
  every line in lines { line.depth <= @deepest_level() }
}

// Whether a student could arrange these lines, and would still have to change them to win.
pub spec fn Puzzle.can_start_with(self, lines: [Line]) -> Bool {
  @can_make(lines)
    and @allows_nesting(lines)
    and (lines.is_empty() or not judge.wins(lines, @examples))
}
