// The whole game's state: the work on each puzzle, and which one is open.
import random
import ./play { Play }
import ./puzzle { Puzzle }

pub data App { plays: List<Play>, selected: Size = 0, is_playing: Bool = false }

pub fn App.new(puzzles: [Puzzle], seed: Int) -> App {
  require not puzzles.is_empty()

  var rng = random.new(seed)
  App { plays: puzzles.map(offered => Play.new(offered, edit rng)) }
}
