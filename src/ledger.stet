// What belongs in the save file. A puzzle's saved work is only replaced when the student changes
// it, so neither editing a puzzle nor playing without it loses anything.
import ./play { Play }
import ./puzzle { Puzzle }
import ./save_format { Saved }
import ./work { Work }

pub type Ledger {
  pub readonly saved: Saved,

  // Each puzzle's work as the game last had it, by title. It's only kept to notice a change, and
  // may be less than what's saved, if the puzzle was edited.
  last_seen: Map<Text, Work>,
}

// `plays` are as they were just resumed from `saved`.
pub fn Ledger.new(take saved: Saved, plays: [Play]) -> Ledger {
  Ledger { saved, last_seen: Map.of(plays, play => (copy play.puzzle.title, play.work())) }
}

fn Ledger.last_seen_on(self, puzzle: Puzzle) -> Work {
  @last_seen.get(puzzle.title) else Work.untouched(puzzle)
}

// Takes in this puzzle's work if it has changed, and returns whether it had.
pub fn Ledger.note(edit self, play: Play) -> Bool {
  claim result == (play.work() != (old self).last_seen_on(play.puzzle))
  claim if result {
    @saved.work_on(play.puzzle).as_left() == play.work()
      and @last_seen_on(play.puzzle) == play.work()
  } else {
    identical(self, old self)
  }

  // No other puzzle's work is touched, whether or not it's offered today.
  claim every other: Text {
    if other != play.puzzle.title { @saved.puzzles.get(other) == (old @saved).puzzles.get(other) }
  }

  (title, work) = (play.puzzle.title, play.work())
  if work == @last_seen_on(play.puzzle) { return false }
  @last_seen[title] = work
  @saved.puzzles[title] = work.to_save()
  true
}
