// The part of a student's work on one puzzle that outlasts a game.
import json { Json }
import ./judge
import ./program { Line }
import ./puzzle { Puzzle }

pub data Work {
  lines: List<Line> = [],
  hints_used: Size = 0,

  // Every different program that has won under the puzzle's title, whichever puzzle had it then.
  winners: List<List<Line>> = [],

  // Whether one of those wins the puzzle. What's saved only serves to tell that a tick has gone.
  has_tick: Bool = false,
}

pub Work is Json {
  version = 2

  fn upgrade(take old: WorkV1) -> Work {
    claim result.lines == old.lines and result.hints_used == old.hints_used
    claim result.has_tick == (old.winner is not none)
    claim if old.winner is some(won) { result.winners == [won] } else { result.winners.is_empty() }

    Work {
      lines: old.lines,
      hints_used: old.hints_used,
      winners: if old.winner is some(won) { [won] } else { [] },
      has_tick: old.winner is not none,
    }
  }
}

// Older files have only the latest program that won.
data WorkV1 { lines: List<Line> = [], hints_used: Size = 0, winner: List<Line>? = none }

pub WorkV1 is Json

// What a student has before they change anything.
pub fn Work.untouched(puzzle: Puzzle) -> Work {
  claim result.fits(puzzle)

  Work { lines: puzzle.start }
}

pub type Status = solved | started | new

pub fn Work.status(self, puzzle: Puzzle) -> Status {
  if @has_tick { return :solved }
  if @lines == puzzle.start and @hints_used == 0 { :new } else { :started }
}

// Whether a student could have done this work on this puzzle.
pub spec fn Work.fits(self, puzzle: Puzzle) -> Bool {
  puzzle.can_make(@lines)
    and puzzle.allows_nesting(@lines)
    and @has_tick == puzzle.is_won_by_any(@winners)
}

// Returns what's left of saved work under the puzzle as it is today, which may have been edited.
pub fn Work.fitted_to(self, puzzle: Puzzle) -> Work {
  claim result.fits(puzzle)
  claim if @fits(puzzle) { result == self }
  claim result.hints_used == @hints_used and result.winners == @winners

  deepest = puzzle.deepest_level()
  kept = puzzle.pick(@lines).found
  Work {
    lines: kept.map(line => Line { ..line, depth: min(line.depth, deepest) }),
    hints_used: @hints_used,
    winners: @winners,
    has_tick: any_still_wins(puzzle, @winners),
  }
}

pub fn Work.has_lost_line_or_tick(self, saved: Work) -> Bool {
  @lines.size < saved.lines.size or (saved.has_tick and not @has_tick)
}

// The newest is tried first, since it's the likeliest to win, and the others may run for long.
fn any_still_wins(puzzle: Puzzle, winners: [List<Line>]) -> Bool {
  claim result == puzzle.is_won_by_any(winners)

  for at in reverse 0..winners.size {
    if still_wins(puzzle, winners[at]) { return true }
  }

  false
}

fn still_wins(puzzle: Puzzle, lines: [Line]) -> Bool {
  claim result == puzzle.is_won_by(lines)

  puzzle.pick(lines).first_missing is none and judge.is_winner(lines, puzzle.examples)
}
