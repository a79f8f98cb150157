// The whole game's state: the work on each puzzle, and which one is open.
import random
import ./mouse { Layout }
import ./play { Play }
import ./puzzle { Puzzle }

pub data App {
  plays: List<Play>,
  selected: Size = 0,
  is_playing: Bool = false,
  shows_help: Bool = false,
  shows_goal: Bool = false,
  layout: Layout = Layout {},
}

pub fn App.new(puzzles: [Puzzle], seed: Int) -> App {
  require not puzzles.is_empty()

  var rng = random.new(seed)
  App { plays: puzzles.map(offered => Play.new(offered, edit rng)) }
}

// Opens the next puzzle that isn't solved, or the menu if there's no other.
pub fn App.open_next(edit self) {
  for ahead in 1..@plays.size {
    next = (@selected + ahead) % @plays.size
    if not @plays[next].is_solved() {
      @selected = next
      return
    }
  }

  @is_playing = false
}
