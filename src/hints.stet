// A hint brings the board one step closer to the author's solution. It moves at most one line, and
// never one in the longest run that's already in the author's order.
import ./board { Board }
import ./longest_run { Match, is_longest_run }
import ./program { Line }
import ./puzzle { Puzzle }
import ./syntax { Statement }

pub type Help =
  | put_back(row: Size)
  | moved(from: Size, to: Size)
  | placed(row: Size)
  | should_nest(row: Size, depth: Size)  // The line is in the run, so the student has to shift it.
  | matches_author

// The rows in `run` are from before the move.
pub data Hint { run: List<Match>, help: Help }

spec fn without(lines: [Line], row: Int) -> [Line] {
  if 0 <= row < lines.size { lines[..row] + lines[row + 1..] } else { lines }
}

// Whether the hint touched no line of its run, and every other line kept its order and its depth.
spec fn leaves_run_alone(hint: Hint, before: [Line], after: [Line]) -> Bool {
  match hint.help {
    :put_back(row) => after == without(before, row) and every pair in hint.run { pair.row != row }
    :moved(from, to) => without(after, to) == without(before, from)
      and every pair in hint.run { pair.row != from }
    :placed(row) => without(after, row) == before
    :should_nest(_, _) | :matches_author => after == before
  }
}

// Whether the hint's run is a longest one, and the hint left it alone.
pub spec fn is_fair(hint: Hint, before: [Line], after: [Line], solution: [Line]) -> Bool {
  is_longest_run(hint.run, before.map(line => line.statement), solution.map(line => line.statement))
    and leaves_run_alone(hint, before, after)
}

// Returns what `give` would do, for claims, which can't call a function that edits.
pub fn given(board: Board, puzzle: Puzzle) -> (Hint, Board) {
  var after = copy board
  hint = give(edit after, puzzle)
  (hint, after)
}

pub fn give(edit board: Board, puzzle: Puzzle) -> Hint {
  claim is_fair(result, (old board).lines, board.lines, puzzle.solution)
  claim every statement: Statement { board.copies(statement) == (old board).copies(statement) }

  // The lines that are marked afterward are those of the run, nested as they were.
  claim result.kept_rows().size == result.run.size
  claim every at, row in result.kept_rows() {
    0 <= row < board.lines.size and board.lines[row] == (old board).lines[result.run[at].row]
  }

  run = longest_run.find(board.order(), puzzle.author_order())
  Hint { help: help_around(run, edit board, puzzle.solution), run }
}

fn help_around(run: [Match], edit board: Board, solution: [Line]) -> Help {
  if first_stray(run, board.lines.size) is some(stray) {
    return move_stray(stray, run, edit board, solution)
  }

  // The whole program is in the run, so the first place that's missing is also the row for it.
  missing = run.find_where(pair => pair.place != pair.row) else run.size
  if solution.get(missing) is some(wanted) {
    spare = board.spares.find(wanted.statement) else panic("a board has all of its puzzle's lines")
    board.place(spare, missing, wanted.depth)
    return :placed(missing)
  }

  for row, line in board.lines {
    if line.depth != solution[row].depth { return :should_nest(row, solution[row].depth) }
  }

  :matches_author
}

// Returns the first row that isn't in the run.
fn first_stray(run: [Match], row_count: Size) -> Size? {
  for row in 0..row_count {
    if run.all(pair => pair.row != row) { return row }
  }

  none
}

// Moves a line to a place that the run lacks, or to the spares if there's no such place for it.
fn move_stray(stray: Size, run: [Match], edit board: Board, solution: [Line]) -> Help {
  place = open_place(board.lines[stray], run, solution) else {
    board.put_back(stray)
    return :put_back(stray)
  }

  // It goes just after the last line of the run that belongs before it.
  to = match run.last_where(pair => pair.place < place) {
    some(above) => if above.row < stray { above.row + 1 } else { above.row }
    none => 0
  }

  board.move(stray, to)
  board.nest(to, solution[place].depth)
  :moved(stray, to)
}

fn open_place(line: Line, run: [Match], solution: [Line]) -> Size? {
  for place, wanted in solution {
    if wanted.statement == line.statement and run.all(pair => pair.place != place) { return place }
  }

  none
}

// Returns the rows that the run is on after the move.
pub fn Hint.kept_rows(self) -> List<Int> {
  @run.map(pair => match @help {
    :put_back(row) => after_removal(pair.row, row)
    :moved(from, to) => after_insertion(after_removal(pair.row, from), to)
    :placed(row) => after_insertion(pair.row, row)
    :should_nest(_, _) | :matches_author => pair.row
  })
}

fn after_removal(row: Int, removed: Int) -> Int {
  if row > removed { row - 1 } else { row }
}

fn after_insertion(row: Int, inserted: Int) -> Int {
  if row >= inserted { row + 1 } else { row }
}
