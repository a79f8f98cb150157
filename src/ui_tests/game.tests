// A game that the tests in this folder play by its keys, with no terminal.
import extra/term_ui as ui
import extra/tui { Frame }
import ../app { App }
import ../helpers { countdown_file, lines_of }
import ../play { Play }
import ../program { Line }
import ../puzzle { Puzzle }
import ../puzzle_file
import ../save_format { Saved }
import ../view
import ./keys { down, right, up }

// Columns and rows.
type Window = (Int, Int)

const usual_window: Window = (80, 24)

// This shows all of a drawn puzzle.
pub const large_window: Window = (220, 42)

pub data Game { app: App, session: ui.Session }

// Starts on the menu.
pub fn Game.new(
  puzzles: [Puzzle],
  seed: Int = 1,
  saved: Saved = Saved {},
  window: Window = usual_window,
) -> Game {
  Game { app: App.new(puzzles, seed, saved), session: ui.Session.new(window) }
}

// Starts in the first of these puzzles.
pub fn Game.playing(puzzles: [Puzzle], seed: Int = 1, window: Window = usual_window) -> Game {
  var game = Game.new(puzzles, seed, window: window)
  game.app.is_playing = true
  game
}

// Starts in the puzzle that this file holds, and adds the lines of `source` to the program.
pub fn Game.of_file(
  file: Str,
  source: Str = "",
  seed: Int = 1,
  window: Window = usual_window,
) -> Game {
  var game = Game.playing([puzzle_file.parse(file)], seed, window)
  game.arrange(lines_of(source))
  game
}

pub fn countdown_game(source: Str) -> Game { Game.of_file(countdown_file, source) }

// Starts with any program at all, in a puzzle that has its lines as decoys and one example.
pub fn game_with(source: Str, inputs: Str, window: Window = usual_window) -> Game {
  decoys = source.replace("|", "\n ")
  file = "title: a\ngoal: b\nsolution:\n say -7\ndecoys:\n {decoys}\nexamples: {inputs} -> -7"
  Game.of_file(file, source, window: window)
}

pub fn Game.play(self) -> read Play { @app.plays[@app.selected] }

pub fn Game.frame(edit self) -> Frame {
  @session.render((edit provider) => with ui.View = edit provider { view.show(edit @app) })
}

pub fn Game.highlighted(edit self) -> Text { ui.highlighted_text(@frame()).trim() }

// Returns the screen's text after the keys.
pub fn Game.press(edit self, keys: Str) -> Text {
  @session.send_keys(keys)
  @frame().text()
}

// Moves the selection to the spare that reads like this.
pub fn Game.choose(edit self, text: Str) {
  at = @play().board.spares.find_where(spare => spare.text() == text) else panic("no such spare")
  _ = @press(up.repeat(@play().spare) + down.repeat(at))
  expect @highlighted() == text
}

pub fn Game.arrange(edit self, lines: [Line]) {
  for line in lines {
    @choose(line.statement.text())
    _ = @press("\r" + right.repeat(line.depth))
  }
}

// Lets the time for this many steps of a watch go by, and returns the screen.
pub fn Game.wait(edit self, steps: Size) -> Text {
  for _ in 0..steps {
    @session.advance(600ms)
    _ = @frame()
  }

  @press("")
}
