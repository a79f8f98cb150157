// These tests play the game by its keys, with no terminal.
import extra/tui { Frame }
import ./helpers { countdown_play, lines_of }

const up = "\x1b[A"
const down = "\x1b[B"
const right = "\x1b[C"
const left = "\x1b[D"
const escape = "\x1b"

type Game { app: App, session: ui.Session }

fn Game.new(take app: App) -> Game { Game { app, session: ui.Session.new((80, 24)) } }

// Opens the countdown puzzle with these lines arranged.
fn countdown_game(source: Str) -> Game {
  Game(App { plays: [countdown_play(source)], is_playing: true })
}

fn Game.frame(edit self) -> Frame {
  @session.render((edit provider) => with ui.View = edit provider { show(edit @app) })
}

// Returns the screen's text after the keys.
fn Game.press(edit self, keys: Str) -> Text {
  @session.send_keys(keys)
  @frame().text()
}

fn Game.play(self) -> read Play { @app.plays[@app.selected] }

// Moves the selection to the spare that reads like this.
fn Game.choose(edit self, text: Str) {
  at = @play().board.spares.find_where(spare => spare.text() == text) else panic("no such spare")
  _ = @press(up.repeat(@play().spare) + down.repeat(at))
  expect ui.highlighted_text(@frame()).trim() == text
}

test "a puzzle is opened from the menu, and keeps its lines when it's left" {
  var game = Game(App { plays: [countdown_play("")] })
  expect game.press("").contains("1. Countdown")
  expect game.press("\r\r").contains("Your program")
  expect game.press(each("q", escape)).contains("Scrambled Program Puzzles")
  expect game.play().board.lines.size == 1 and not game.session.has_quit()
  _ = game.press("q")
  expect game.session.has_quit()
}

test "lines are added, nested, dragged and removed by keys" {
  var game = countdown_game("")
  game.choose("say n")
  expect game.press("\r{right}{right}{left}").contains("1 › │   say n")
  game.choose("while n > 0")
  expect game.press(" {up}").contains("1 ↕ while n > 0")
  _ = game.press("\r{down}x")
  expect game.play().board.lines == lines_of("while n > 0")
  _ = game.press("cuu")
  expect game.play().board.lines == lines_of("while n > 0|  say n")
  expect game.press("\t\r{down}").contains("2 ↕ while n > 0")
}

test "a side that doesn't fit scrolls, and says so" {
  var game = countdown_game("")
  game.session.resize((80, 8))
  expect game.press("").contains("↓3 more") and game.press(down.repeat(5)).contains("↑3 more")
  expect ui.highlighted_text(game.frame()).trim() == game.play().board.spares[5].text()
}
