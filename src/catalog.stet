// Where puzzles come from.
import io
import ./puzzle { Puzzle }
import ./puzzle_file

const built_in_files = embed "puzzles/"

// Returns the puzzles that come with the game, from the easiest to the hardest.
pub fn built_in() -> List<Puzzle> {
  built_in_files.map(((name, bytes)) => {
    source = bytes.utf8() else panic("{name} isn't UTF-8")
    puzzle_file.parse(source) catch e { panic("{name}: {e.message}") }
  })
}

// An instructor's puzzles, and a line for each file that couldn't be used.
pub type Added {
  pub readonly puzzles: List<Puzzle> = [],
  pub readonly complaints: List<Text> = [],

  // Which puzzle has each title. Saved work goes by title, so no two may share one.
  owners: Map<Text, Text>,
}

pub fn Added.new() -> Added {
  Added { owners: Map.of(built_in(), built => (copy built.title, copy "a built-in puzzle")) }
}

// Reads a file, or each .txt file in a folder.
pub fn Added.load(edit self, path: Path) {
  names = io.list_names(path) catch e {
    if e.reason is :not_folder { return @load_file(path) }
    return @complaints.push("{e.unquoted()}")
  }

  files = names
    .filter(name => name.lower_ascii().ends_with(".txt") and not name.starts_with("."))
    .filter(name => not is_folder("{path}/{name}"))
  if files.is_empty() {
    @complaints.push("{path.display()}: this folder has no .txt files")
  }

  for name in files { @load_file("{path}/{name}") }
}

// What can't be looked at is taken for a file, so that reading it says what's wrong.
pub fn is_folder(path: Path) -> Bool {
  (io.stat(path) catch _ { none })?.kind == :folder
}

fn Added.load_file(edit self, path: Path) {
  source = io.read_text(path) catch e { return @complaints.push("{e.unquoted()}") }
  parsed = puzzle_file.parse(source) catch mistake {
    line: Text = if mistake.line is some(number) { ":{number}" } else { "" }
    return @complaints.push("{path.display()}{line}: {mistake.message}")
  }

  if @owners.get(parsed.title) is some(owner) {
    return @complaints.push("{path.display()}: {owner} already has the title \"{parsed.title}\"")
  }

  @owners[parsed.title] = path.display()
  @puzzles.push(parsed)
}
