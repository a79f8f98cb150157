// scrambled [--check | --save FILE | --report FOLDER] [PUZZLES...]
//
// Runs the game on the terminal until the student quits, or reports on a class.
import cli
import io
import screen_io { ScreenIo }
import system
import terminal
import extra/term_ui as ui
import ./app { App }
import ./catalog
import ./puzzle { Puzzle }
import ./report
import ./save_file { Held, Holder }
import ./save_format { Saved, Unusable }
import ./view

// A game of putting shuffled programs back in order.
data Options {
  check: Bool,              // only check the puzzle files, and don't play
  save: cli.File?,          // keep your work in this file
  report: cli.File?,        // print CSV on the .save files in this folder, and don't play
  puzzles: List<cli.File>,  // puzzle files to add, or folders of .txt files
}
  where not (check and puzzles.is_empty()), "--check needs a file or a folder",
    Int(check) + Int(save is not none) + Int(report is not none) <= 1,
    "only one of --save, --report and --check can be used at a time"

Options is cli.Cli {
  save as "--save FILE", report as "--report FOLDER", puzzles as "PUZZLES"
}

// How long the program has to finish after a signal such as SIGTERM.
const time_to_stop = 5s

// Returns why it couldn't.
fn try_to_save(app: App, path: Path) -> Text? {
  save_file.write(path, app.ledger.saved) catch e { return save_file.explain(e.reason) }
  none
}

// Takes over the terminal, runs the view until it ends, and then puts the terminal back.
fn run_on_screen(edit app: App, save: Path?) -> ui.Ending {
  (ending, received) = terminal.full_screen(time_to_stop, screen => with ScreenIo = screen.io() {
    ui.run(edit app, (edit draft, edit provider) => with ui.View = edit provider {
      view.show(edit draft)
      if save is some(path) and draft.note_changes() {
        draft.is_unsaved = try_to_save(draft, path) is not none
      }
    })
  })

  // If a signal stopped the program, it exits by that signal once main has returned.
  if received is some(signal) { Signals.exit_with_signal(signal) }
  ending
}

// Says what's wrong with the save file, and returns the exit code.
fn complain(path: Path, problem: Str) -> u8 {
  io.report(1, "scrambled: {system.unquoted_line("{path.display()}: {problem}")}")
}

fn play(puzzles: [Puzzle], save: Path?) -> u8 {
  var saved = Saved {}
  if save is some(path) {
    saved = save_file.open(path) catch e {
      return match e {
        Unusable(unusable) => complain(path, unusable.message)
        io.Error(failure) => complain(path, save_file.explain(failure.reason))
      }
    }
  }

  var app = App.new(puzzles, Random.below(Int.max_value()), saved)
  exit_code: u8 = match run_on_screen(edit app, save) {
    :quit => 0
    :interrupted => 130  // as a shell reports Ctrl-C
  } catch e {
    io.report(1, "scrambled: can't use the terminal: {e}")
  }

  if save is some(path) and app.is_unsaved and try_to_save(app, path) is some(problem) {
    return complain(path, "your latest work was not saved, since {problem}")
  }

  exit_code
}

fn log_all(complaints: [Text]) {
  for complaint in complaints { Log.line("scrambled: {system.unquoted_line(complaint)}") }
}

fn print_report(folder: Path, puzzles: [Puzzle]) -> u8 {
  made = report.on_class(folder, puzzles)
  log_all(made.complaints)
  io.write_stdout(made.text) catch e {
    return io.report(1, "scrambled: can't print the report: {e}")
  }

  if made.complaints.is_empty() { 0 } else { 1 }
}

fn main() -> u8 {
  options = cli.read<Options>("scrambled") catch e { return cli.report(e) }
  var added = catalog.Added.new()
  for named in options.puzzles { added.load(named.path()) }
  if not added.complaints.is_empty() {
    log_all(added.complaints)
    return 1
  }

  if options.check {
    Console.print("{added.puzzles.size.with_noun("puzzle", "puzzles")} ready to play.")
    return 0
  }

  if options.report is some(folder) {
    covered = if options.puzzles.is_empty() { catalog.built_in() } else { added.puzzles }
    return print_report(folder.path(), covered)
  }

  with Held = Holder.new() {
    play(added.puzzles + catalog.built_in(), options.save?.path())
  }
}
