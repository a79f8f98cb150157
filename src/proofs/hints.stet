// Following hints always leads to the author's solution.
part of hints

// The game never calls this. It's a student who asks for hints and nests lines as they say.
pub fn follow_hints(edit board: Board, puzzle: Puzzle) {
  proved require board.has_lines_of(puzzle)
  claim terminates
  claim board.lines == puzzle.solution

  loop {
    decreases (distance(board.lines, puzzle.solution), misnested(board.lines, puzzle.solution))

    match give(edit board, puzzle).help {
      :should_nest(row, depth) => {
        spec before = board.lines
        board.nest(row, depth)
        prove statements(board.lines) == statements(before)
        proof one_less_misnested(before, board.lines, puzzle.solution, row)
      }
      :matches_author => return
      :put_back(_) | :moved(_, _) | :placed(_) => {}
    }
  }
}

spec fn misnested(lines: [Line], solution: [Line]) -> Int {
  range_list(0, min(lines.size, solution.size))
    .count(row => lines[row].depth != solution[row].depth)
}

proof fn one_less_misnested(before: [Line], after: [Line], solution: [Line], row: Int) {
  require before.size == solution.size, after.size == solution.size, 0 <= row < solution.size
  require before[row].depth != solution[row].depth, after[row].depth == solution[row].depth
  require every at, line in after { at == row or line == before[at] }
  claim misnested(after, solution) < misnested(before, solution)

  count_differs_at(
    range_list(0, solution.size),
    row,
    at => before[at].depth != solution[at].depth,
    at => after[at].depth != solution[at].depth,
  )
}
