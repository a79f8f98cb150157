// scrambled [--check] [PUZZLES...]
//
// Runs the game on the terminal until the student quits.
import cli
import io
import screen_io { ScreenIo }
import system
import terminal
import extra/term_ui as ui
import ./app { App }
import ./catalog
import ./view

// A game of putting shuffled programs back in order.
data Options {
  check: Bool,              // only check the puzzle files, and don't play
  puzzles: List<cli.File>,  // puzzle files to add, or folders of .txt files
} where not (check and puzzles.is_empty()), "--check needs a file or a folder"

Options is cli.Cli { puzzles as "PUZZLES" }

// How long the program has to finish after a signal such as SIGTERM.
const time_to_stop = 5s

// Takes over the terminal, runs the view until it ends, and then puts the terminal back.
fn run_on_screen(edit app: App) -> ui.Ending {
  (ending, received) = terminal.full_screen(time_to_stop, screen => with ScreenIo = screen.io() {
    ui.run(edit app, (edit draft, edit provider) => with ui.View = edit provider {
      view.show(edit draft)
    })
  })

  // If a signal stopped the program, it exits by that signal once main has returned.
  if received is some(signal) { Signals.exit_with_signal(signal) }
  ending
}

fn main() -> u8 {
  options = cli.read<Options>("scrambled") catch e { return cli.report(e) }
  var added = catalog.Added.new()
  for named in options.puzzles { added.load(named.path()) }
  if not added.complaints.is_empty() {
    for complaint in added.complaints { Log.line("scrambled: {system.unquoted_line(complaint)}") }
    return 1
  }

  if options.check {
    Console.print("{added.puzzles.size.with_noun("puzzle", "puzzles")} ready to play.")
    return 0
  }

  var app = App.new(added.puzzles + catalog.built_in(), Random.below(Int.max_value()))
  ending = run_on_screen(edit app) catch e {
    return io.report(1, "scrambled: can't use the terminal: {e}")
  }

  match ending {
    :quit => 0
    :interrupted => 130  // as a shell reports Ctrl-C
  }
}
