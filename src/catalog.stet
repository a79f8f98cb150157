// Where puzzles come from.
import ./puzzle { Puzzle }
import ./puzzle_file

const built_in_files = embed "puzzles/"

// Returns the puzzles that come with the game, from the easiest to the hardest.
pub fn built_in() -> List<Puzzle> {
  built_in_files.map(((name, bytes)) => {
    source = bytes.utf8() else panic("{name} isn't UTF-8")
    puzzle_file.parse(source) catch e { panic("{name}: {e.message}") }
  })
}
