// The part of a student's work on one puzzle that outlasts a game.
import json { Json }
import ./judge
import ./program { Line }
import ./puzzle { Puzzle }

// Work on a puzzle as that puzzle is today.
pub data Work {
  lines: List<Line> = [],
  hints_used: Size = 0,

  // Every different program that has won under the puzzle's title, whichever puzzle had it then.
  winners: List<List<Line>> = [],
  has_tick: Bool = false,  // Whether one of those wins today's puzzle.
}

// What a student has before they change anything.
pub fn Work.untouched(puzzle: Puzzle) -> Work {
  claim result.fits(puzzle)

  Work { lines: puzzle.start }
}

pub type Status = solved | started | new

pub fn Work.status(self, puzzle: Puzzle) -> Status {
  if @has_tick { return :solved }
  if @lines == puzzle.start and @hints_used == 0 { :new } else { :started }
}

// Whether a student could have done this work on this puzzle.
pub spec fn Work.fits(self, puzzle: Puzzle) -> Bool {
  puzzle.can_make(@lines)
    and puzzle.allows_nesting(@lines)
    and @has_tick == puzzle.is_won_by_any(@winners)
}

pub fn Work.to_save(take self) -> SavedWork {
  claim result.as_left() == old self

  Work { lines, hints_used, winners, has_tick } = take self
  SavedWork { lines, hints_used, winners, had_tick: has_tick }
}

// Work as a save file has it. Its puzzle may have been edited since.
pub data SavedWork {
  lines: List<Line> = [],
  hints_used: Size = 0,
  winners: List<List<Line>> = [],
  had_tick: Bool = false,  // This earns no tick. It only serves to tell that one has gone.
}

pub SavedWork is Json {
  version = 2
  had_tick as "has_tick"

  fn upgrade(take old: WorkV1) -> SavedWork {
    claim result.lines == old.lines and result.hints_used == old.hints_used
    claim result.had_tick == (old.winner is not none)
    claim if old.winner is some(won) { result.winners == [won] } else { result.winners.is_empty() }

    SavedWork {
      lines: old.lines,
      hints_used: old.hints_used,
      winners: if old.winner is some(won) { [won] } else { [] },
      had_tick: old.winner is not none,
    }
  }
}

// Older files have only the latest program that won.
data WorkV1 { lines: List<Line> = [], hints_used: Size = 0, winner: List<Line>? = none }

pub WorkV1 is Json

// The work as the student left it, under the puzzle as it was then.
pub spec fn SavedWork.as_left(self) -> Work {
  Work { lines: @lines, hints_used: @hints_used, winners: @winners, has_tick: @had_tick }
}

// Returns what's left of saved work under the puzzle as it is today, which may have been edited.
pub fn SavedWork.fitted_to(self, puzzle: Puzzle) -> Work {
  claim result.fits(puzzle)
  claim if @as_left().fits(puzzle) { result == @as_left() }
  claim result.hints_used == @hints_used and result.winners == @winners

  deepest = puzzle.deepest_level()
  kept = puzzle.pick(@lines, :skip).found
  Work {
    lines: kept.map(line => Line { ..line, depth: min(line.depth, deepest) }),
    hints_used: @hints_used,
    winners: @winners,
    has_tick: any_wins_today(puzzle, @winners),
  }
}

pub fn Work.has_lost_line_or_tick(self, saved: SavedWork) -> Bool {
  @lines.size < saved.lines.size or (saved.had_tick and not @has_tick)
}

// Some of these may have won other puzzles of this title. The newest is tried first, since it's the
// likeliest to win, and the others may run for long.
fn any_wins_today(puzzle: Puzzle, winners: [List<Line>]) -> Bool {
  claim result == puzzle.is_won_by_any(winners)

  for at in reverse 0..winners.size {
    if wins_today(puzzle, winners[at]) { return true }
  }

  false
}

fn wins_today(puzzle: Puzzle, lines: [Line]) -> Bool {
  claim result == puzzle.is_won_by(lines)

  puzzle.pick(lines, :stop).first_missing is none and judge.is_winner(lines, puzzle.examples)
}
