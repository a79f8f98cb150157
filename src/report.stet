// An instructor's report on a folder of save files.
import csv
import io
import unicode
import ./catalog
import ./puzzle { Puzzle }
import ./save_format { Saved, Unusable }

const ending = ".save"

// `text` is the CSV, and there's a complaint for each file that couldn't be used.
pub data Report { text: Text = "", complaints: List<Text> = [] }

pub fn on_class(folder: Path, puzzles: [Puzzle]) -> Report {
  claim never uses files except [files.read]

  students = students_in(folder) catch e { return Report { complaints: [e.unquoted()] } }
  if students.is_empty() {
    return Report { complaints: ["{folder.display()}: this folder has no {ending} files"] }
  }

  var sheet = csv.Writer.for_programs(',', :lf), complaints = List<Text>()
  sheet.write_row(["student", "puzzle", "status", "hints"])
  for student in students {
    name = student + ending
    path: Path = "{folder}/{name}"
    saved = read_save(path) catch e {
      complaints.push(match e {
        Unusable(unusable) => "{path.display()}: {unusable.message}"
        io.Error(failure) => failure.unquoted()
      })

      continue
    }

    for puzzle in puzzles { sheet.write_row(row(student, puzzle, saved)) }
  }

  Report { text: sheet.take_text(), complaints }
}

// They're sorted without the files' ending, which would put "ann b" before "ann".
fn students_in(folder: Path) -> List<Text> {
  io.list_names(folder)
    .filter(name => name.ends_with(ending) and not catalog.is_folder("{folder}/{name}"))
    .map(name => copy name.trim_suffix(ending))
    .sorted_by(student => (sort_key(student), copy student))
}

// Leaves out case and accents, which come after their letters once they're taken apart.
fn sort_key(student: Str) -> List<Char> {
  unicode.nfd(unicode.lower(student)).char_list().filter(char => char is not '\u{300}'..='\u{36f}')
}

// This needs no lock, since a game replaces its file whole.
fn read_save(path: Path) -> Saved {
  // Reading a pipe would wait for ever.
  if io.stat(path) is some(found) and found.kind is not :file { fail io.error(path, :not_file) }
  save_format.decode(io.read(path))
}

fn row(student: Str, puzzle: Puzzle, saved: Saved) -> List<Text> {
  claim (result[2] == "solved") == puzzle.is_won_by_any(saved.work_on(puzzle).winners)
  claim if not saved.puzzles.has(puzzle.title) { result[2] == "new" }

  work = saved.work_on(puzzle).fitted_to(puzzle)
  [student, puzzle.title, work.status(puzzle).name, "{work.hints_used}"]
}
