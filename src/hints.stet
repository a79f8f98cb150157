// A hint brings the board one step closer to the author's solution. It moves at most one line, and
// never one in the longest run that's already in the author's order.
part proofs/hints

import ./board { Board }
import ./longest_run { Match, is_longest_run, is_run, longest_size }
import ./program { Line }
import ./puzzle { Puzzle }
import ./syntax { Statement }

pub type Help =
  | put_back(row: Size)
  | moved(from: Size, to: Size)
  | placed(row: Size)
  | should_nest(row: Size, depth: Size)  // The line is in the run, so the student has to shift it.
  | matches_author

// The rows in `run` are from before the move.
pub data Hint { run: List<Match>, help: Help }

spec fn without(lines: [Line], row: Int) -> [Line] {
  if 0 <= row < lines.size { lines[..row] + lines[row + 1..] } else { lines }
}

// Whether the help touched no line of the run, and every other line kept its order and its depth.
spec fn leaves_run_alone(help: Help, run: [Match], before: [Line], after: [Line]) -> Bool {
  match help {
    :put_back(row) => after == without(before, row) and every pair in run { pair.row != row }
    :moved(from, to) => without(after, to) == without(before, from)
      and every pair in run { pair.row != from }
    :placed(row) => without(after, row) == before
    :should_nest(_, _) | :matches_author => after == before
  }
}

// Whether the hint's run is a longest one, and the hint left it alone.
pub spec fn is_fair(hint: Hint, before: [Line], after: [Line], solution: [Line]) -> Bool {
  is_longest_run(hint.run, statements(before), statements(solution))
    and leaves_run_alone(hint.help, hint.run, before, after)
}

spec fn statements(lines: [Line]) -> [Statement] { lines.map(line => line.statement) }

// How many lines are outside the longest run, in the student's program and in the author's.
spec fn distance(lines: [Line], solution: [Line]) -> Int {
  claim result >= 0

  lines.size + solution.size - 2 * longest_size(statements(lines), statements(solution))
}

// Whether the help got the order closer to the author's, or else the order is right already.
spec fn is_progress(help: Help, before: [Line], after: [Line], solution: [Line]) -> Bool {
  match help {
    :put_back(_) | :moved(_, _) | :placed(_) =>
      distance(after, solution) < distance(before, solution)
    :should_nest(row, depth) => statements(after) == statements(solution)
      and row < after.size
      and after[row].depth != depth
      and solution[row].depth == depth
    :matches_author => after == solution
  }
}

// Returns what `give` would do, for claims, which can't call a function that edits.
pub fn given(board: Board, puzzle: Puzzle) -> (Hint, Board) {
  proved require board.has_lines_of(puzzle)

  var after = copy board
  hint = give(edit after, puzzle)
  (hint, after)
}

pub fn give(edit board: Board, puzzle: Puzzle) -> Hint {
  proved require board.has_lines_of(puzzle)
  claim terminates
  claim is_fair(result, (old board).lines, board.lines, puzzle.solution)
  claim every statement: Statement { board.copies(statement) == (old board).copies(statement) }
  claim if puzzle.allows_nesting((old board).lines) { puzzle.allows_nesting(board.lines) }
  claim is_progress(result.help, (old board).lines, board.lines, puzzle.solution)

  // The lines that are marked afterward are those of the run, nested as they were.
  claim result.kept_rows().size == result.run.size
  claim every at, row in result.kept_rows() {
    0 <= row < board.lines.size and board.lines[row] == (old board).lines[result.run[at].row]
  }

  run = longest_run.find(board.order(), puzzle.author_order())
  Hint { help: help_around(run, edit board, puzzle.solution), run }
}

fn help_around(run: [Match], edit board: Board, solution: [Line]) -> Help {
  proved require every statement: Statement {
    board.copies(statement) >= solution.count(line => line.statement == statement)
  }

  proved require is_run(run, statements(board.lines), statements(solution))
  proved require run.size == longest_size(statements(board.lines), statements(solution))
  claim leaves_run_alone(result, run, (old board).lines, board.lines)
  claim is_progress(result, (old board).lines, board.lines, solution)

  spec (mine, authors) = (statements(board.lines), statements(solution))
  proof longest_run.is_in_order(run, mine, authors)
  if first_stray(run, board.lines.size) is some(stray) {
    return move_stray(stray, run, edit board, solution)
  }

  // The whole program is in the run, so the first place that's missing is also the row for it.
  proof longest_run.has_every_row(run, mine, authors)
  missing = run.find_where(pair => pair.place != pair.row) else run.size
  if solution.get(missing) is some(wanted) {
    proof longest_run.lacks_a_copy(run, mine, authors, missing, mine.size, authors.size)
    prove mine.count_of(wanted.statement)
      == board.lines.count(line => line.statement == wanted.statement)
    prove authors.count_of(wanted.statement)
      == solution.count(line => line.statement == wanted.statement)
    prove board.copies(wanted.statement) >= authors.count_of(wanted.statement)
    board.place(find_spare(board, wanted), missing, wanted.depth)
    proof longest_run.grows_by_insertion(run, mine, authors, Match { row: missing, place: missing })
    prove statements(board.lines) == mine[..missing] + [authors[missing]] + mine[missing..]
    return :placed(missing)
  }

  prove mine == authors
  for row, line in board.lines {
    if line.depth != solution[row].depth { return :should_nest(row, solution[row].depth) }
  }

  :matches_author
}

fn find_spare(board: Board, wanted: Line) -> Size {
  proved require board.spares.has(wanted.statement)

  board.spares.find(wanted.statement) else panic("a board has all of its puzzle's lines")
}

// Returns the first row that isn't in the run.
fn first_stray(run: [Match], row_count: Size) -> Size? {
  for row in 0..row_count {
    if run.all(pair => pair.row != row) { return row }
  }

  none
}

// Moves a line to a place that the run lacks, or to the spares if there's no such place for it.
fn move_stray(stray: Size, run: [Match], edit board: Board, solution: [Line]) -> Help {
  proved require is_run(run, statements(board.lines), statements(solution))
  proved require run.size == longest_size(statements(board.lines), statements(solution))
  proved require stray < board.lines.size and every pair in run { pair.row != stray }
  claim leaves_run_alone(result, run, (old board).lines, board.lines)
  claim is_progress(result, (old board).lines, board.lines, solution)

  spec (mine, authors) = (statements(board.lines), statements(solution))
  spec others = mine.without(stray)
  proof longest_run.is_in_order(run, mine, authors)
  proof longest_run.survives_removal(run, mine, authors, stray)
  place = open_place(board.lines[stray], run, solution) else {
    board.put_back(stray)
    prove statements(board.lines) == others
    return :put_back(stray)
  }

  // It goes just after the last line of the run that belongs before it.
  to = match run.last_where(pair => pair.place < place) {
    some(above) => if above.row < stray { above.row + 1 } else { above.row }
    none => 0
  }

  board.move(stray, to)
  board.nest(to, solution[place].depth)
  proof longest_run.grows_by_insertion(longest_run.closed_up(run, stray), others, authors, Match {
    row: to,
    place,
  })

  prove statements(board.lines) == others[..to] + [authors[place]] + others[to..]
  :moved(stray, to)
}

fn open_place(line: Line, run: [Match], solution: [Line]) -> Size? {
  for place, wanted in solution {
    if wanted.statement == line.statement and run.all(pair => pair.place != place) { return place }
  }

  none
}

// Returns the rows that the run is on after the move.
pub fn Hint.kept_rows(self) -> List<Int> {
  @run.map(pair => match @help {
    :put_back(row) => after_removal(pair.row, row)
    :moved(from, to) => after_insertion(after_removal(pair.row, from), to)
    :placed(row) => after_insertion(pair.row, row)
    :should_nest(_, _) | :matches_author => pair.row
  })
}

fn after_removal(row: Int, removed: Int) -> Int {
  if row > removed { row - 1 } else { row }
}

fn after_insertion(row: Int, inserted: Int) -> Int {
  if row >= inserted { row + 1 } else { row }
}
