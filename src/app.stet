// The whole game's state: the work on each puzzle, and which one is open.
import random
import ./ledger { Ledger }
import ./mouse { Layout }
import ./play { Play }
import ./puzzle { Puzzle }
import ./save_format { Saved }
import ./work { Work }

pub data App {
  plays: List<Play>,
  selected: Size = 0,
  is_playing: Bool = false,
  shows_help: Bool = false,
  shows_goal: Bool = false,
  layout: Layout = Layout {},
  ledger: Ledger,
  is_unsaved: Bool = false,  // Whether the last try at saving failed.
}

pub fn App.new(puzzles: [Puzzle], seed: Int, saved: Saved = Saved {}) -> App {
  require not puzzles.is_empty()

  // A puzzle that has no saved work opens with exactly its start.
  claim result.plays.size == puzzles.size
  claim every at, offered in puzzles {
    if not saved.puzzles.has(offered.title) {
      result.plays[at].work() == Work { lines: offered.start }
        and identical(result.plays[at].puzzle.value, offered)
    }
  }

  // Each one has all that ever won under its title, and a tick if any of those wins it.
  claim every at, offered in puzzles {
    result.plays[at].winners == saved.work_on(offered).winners
      and result.plays[at].is_solved() == offered.is_won_by_any(saved.work_on(offered).winners)
  }

  var rng = random.new(seed), plays = List<Play>()
  for at, offered in puzzles {
    invariant plays.size == at
    invariant every done in 0..at {
      identical(plays[done].puzzle.value, puzzles[done])
        and plays[done].winners == saved.work_on(puzzles[done]).winners
        and if not saved.puzzles.has(puzzles[done].title) {
          plays[done].work() == Work { lines: puzzles[done].start }
        }
    }

    plays.push(Play.new(offered, edit rng, saved.work_on(offered)))
  }

  App {
    selected: plays.find_where(play => not play.is_solved()) else 0,
    ledger: Ledger.new(saved, plays),
    plays,
  }
}

// Brings the ledger up to date, and returns whether there's anything new to save.
pub fn App.note_changes(edit self) -> Bool {
  var has_changed = false
  for play in @plays {
    if @ledger.note(play) { has_changed = true }
  }

  has_changed
}

// Opens the next puzzle that isn't solved, or the menu if there's no other.
pub fn App.open_next(edit self) {
  for ahead in 1..@plays.size {
    next = (@selected + ahead) % @plays.size
    if not @plays[next].is_solved() {
      @selected = next
      return
    }
  }

  @is_playing = false
}
