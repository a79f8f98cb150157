// The part of a student's work on one puzzle that outlasts a game.
import ./judge
import ./program { Line }
import ./puzzle { Puzzle }
import ./syntax { Statement }

pub data Work {
  lines: List<Line> = [],
  hints_used: Size = 0,
  winner: List<Line>? = none,  // The latest program that won.
}

// What a student has before they change anything.
pub fn Work.untouched(puzzle: Puzzle) -> Work { Work { lines: puzzle.start } }

pub type Status = solved | started | new

pub fn Work.status(self, puzzle: Puzzle) -> Status {
  if @winner is not none { return :solved }
  if @lines == puzzle.start and @hints_used == 0 { :new } else { :started }
}

// Whether a student could have done this work on this puzzle.
pub spec fn Work.fits(self, puzzle: Puzzle) -> Bool {
  puzzle.can_make(@lines)
    and puzzle.allows_nesting(@lines)
    and if @winner is some(lines) { puzzle.is_won_by(lines) }
}

// Returns what's left of saved work under the puzzle as it is today, which may have been edited.
pub fn Work.fitted_to(self, puzzle: Puzzle) -> Work {
  claim result.fits(puzzle)
  claim if @fits(puzzle) { result == self }
  claim result.hints_used == @hints_used
  claim if @winner is some(lines) and puzzle.is_won_by(lines) {
    result.winner == @winner
  } else {
    result.winner is none
  }

  deepest = puzzle.deepest_level()
  kept = lines_still_in(puzzle, @lines)
  Work {
    lines: kept.map(line => Line { ..line, depth: min(line.depth, deepest) }),
    hints_used: @hints_used,
    winner: if @winner is some(lines) and still_wins(puzzle, lines) { @winner } else { none },
  }
}

pub fn Work.has_lost_line_or_tick(self, saved: Work) -> Bool {
  @lines.size < saved.lines.size or (@winner is none and saved.winner is not none)
}

// Drops each line that the puzzle has no copy left for.
fn lines_still_in(puzzle: Puzzle, lines: [Line]) -> List<Line> {
  claim puzzle.can_make(result)
  claim if puzzle.can_make(lines) { result == lines } else { result.size < lines.size }

  var unused = puzzle.author_order() + puzzle.decoys, kept = List<Line>()
  for row, line in lines {
    invariant every statement: Statement {
      kept.count(own => own.statement == statement) + unused.count(spare => spare == statement)
        == puzzle.copies(statement)
    }

    // A line is only dropped if the puzzle really has too few copies of it.
    invariant kept == lines[..row] or (kept.size < row and not puzzle.can_make(lines))

    _ = unused.remove(unused.find(line.statement) else continue)
    kept.push(line)
  }

  kept
}

fn still_wins(puzzle: Puzzle, lines: [Line]) -> Bool {
  claim result == puzzle.is_won_by(lines)

  lines_still_in(puzzle, lines).size == lines.size and judge.is_winner(lines, puzzle.examples)
}
