// What belongs in the save file. A puzzle's saved work is only replaced when the student changes
// it, so neither editing a puzzle nor playing without it loses anything.
import ./play { Play }
import ./save_format { Saved }

// `seen` is each puzzle's work as the game last had it. That may be less than what's saved, if the
// puzzle was edited.
pub type Ledger { pub readonly saved: Saved, seen: Saved }

// `plays` are as they were just resumed from `saved`.
pub fn Ledger.new(take saved: Saved, plays: [Play]) -> Ledger {
  var seen = Saved {}
  for play in plays { seen.puzzles[play.puzzle.title] = play.work() }
  Ledger { saved, seen }
}

// Takes in this puzzle's work if it has changed, and returns whether it had.
pub fn Ledger.note(edit self, play: Play) -> Bool {
  claim result == (play.work() != (old @seen).work_on(play.puzzle))
  claim if result {
    @saved.work_on(play.puzzle) == play.work() and @seen.work_on(play.puzzle) == play.work()
  } else {
    identical(self, old self)
  }

  // No other puzzle's work is touched, whether or not it's offered today.
  claim every other: Text {
    if other != play.puzzle.title { @saved.puzzles.get(other) == (old @saved).puzzles.get(other) }
  }

  (title, work) = (play.puzzle.title, play.work())
  if work == @seen.work_on(play.puzzle) { return false }
  @seen.puzzles[title] = work
  @saved.puzzles[title] = work
  true
}
