// The menu and a puzzle's screen, and what each key does there.
import extra/term_ui as ui
import extra/tui
import ./app { App }
import ./board_view
import ./examples_view
import ./fitting
import ./goal_view
import ./help_view
import ./message_view
import ./play { Play }
import ./styles
import ./watch_view
import ./work { Status }

// However much there is to say, the panels keep room for four lines and their borders.
const min_panel_rows = 6

// The title and the keys.
const bar_rows = 2

pub fn show(edit app: App) {
  if app.shows_help {
    help_view.show(with_warning(app, ""))
    if is_back_pressed() { app.shows_help = false }
  } else if app.is_playing {
    ui.with_size((columns, rows) => puzzle_screen(edit app, columns, rows))
  } else {
    ui.with_size((columns, rows) => menu(edit app, columns, rows))
  }

  if ui.is_pressed(:char('?')) { app.shows_help = not app.shows_help }
}

// Returns the right end of a title bar.
fn with_warning(app: App, state: Str) -> Text {
  if app.is_unsaved { "{state}  not saved" } else { state }
}

fn menu(edit app: App, columns: Size, rows: Size) {
  solved = app.plays.count(play => play.is_solved())
  styles.title_bar(
    "Scrambled Program Puzzles",
    with_warning(app, "{solved} of {app.plays.size} solved"),
  )
  ui.column(gap: 1, padding: (1, 1), () => {
    ui.text("Put a program's shuffled lines in order, until it gives the right answers.")
    app.selected = ui.list("puzzles", app.plays.size, app.selected, at => {
      play = app.plays[at]
      entry = "{at + 1}. ".pad_start(5) + play.puzzle.title
      menu_entry(entry, play.work().status(play.puzzle), columns)
    })

    // The padding, the gaps, the line above and the chosen puzzle take six rows.
    room = max(rows - bar_rows - 6, 0)
    goal = fitting.cut(app.plays[app.selected].puzzle.goal, columns, room, "…")
    ui.text(goal, style: styles.muted)
  })

  styles.key_bar([("↑↓", "choose"), ("Enter", "play"), ("?", "help"), ("q", "quit")])
  if ui.is_pressed(:enter) { app.is_playing = true }
  if ui.is_pressed(:char('q')) { ui.quit() }
}

fn menu_entry(entry: Str, progress: Status, columns: Size) {
  (note, style) = match progress {
    :solved => (" ✓", styles.good)
    :started => ("  started", tui.Style {})
    :new => return ui.label(entry)
  }

  // A long title is cut, and not the note. The padding and a scrollbar take three columns.
  ui.row(() => {
    ui.label(entry, style: style, width: :at_most(max(columns - 3 - note.char_count(), 0)))
    ui.label(note, style: style)
  })
}

fn puzzle_screen(edit app: App, columns: Size, rows: Size) {
  state = with_warning(app, status(app.plays[app.selected]))
  edit play = app.plays[app.selected]
  styles.title_bar("{app.selected + 1}. {play.puzzle.title}", state)
  if app.shows_goal {
    goal_view.show(play.puzzle)
    if is_back_pressed() { app.shows_goal = false }
    return
  }

  goal = fitting.cut(play.puzzle.goal, columns, rows / 4, fitting.see_more)
  if not goal.is_empty() { styles.paragraph(goal) }
  if ui.is_pressed(:char('g')) { app.shows_goal = true }
  room = rows - bar_rows - fitting.height(goal, columns) - min_panel_rows
  if edit play.watch is some(watch) {
    watch_view.show(edit watch, columns, room)
    if is_back_pressed() { play.watch = none }
    return
  }

  ui.intercept_keys(event => {
    if event is :key(key, :plain) and ends_drag(key, play) { app.layout.grip = none }
    false
  })

  board_view.show(edit play, edit app.layout)
  examples_view.show(play, columns)
  message_view.show(play, columns, room - examples_view.height(play))
  styles.key_bar(puzzle_keys(play))

  handle_editing(edit play)
  if ui.is_pressed(:char('r')) { play.run() }
  if ui.is_pressed(:char('w')) { play.start_watching() }
  if ui.is_pressed(:char('h')) { play.hint() }
  if ui.is_pressed(:char('e')) { play.next_example() }
  if is_back_pressed() {
    if play.is_holding { play.let_go() } else { app.is_playing = false }
  }

  if not play.is_holding and ui.is_pressed(:char('n')) { app.open_next() }
}

// The mouse drags whichever line is selected. So its drag is over at any key that may select
// another line, or go to a screen where the button's release would be missed.
fn ends_drag(key: tui.Key, play: Play) -> Bool {
  match key {
    :char('x' | 'c' | 's' | 'u' | 'h') | :backspace | :delete | :tab => true
    :char('w' | 'g' | '?') => true
    :up | :down | :escape | :char('q' | 'n') => not play.is_holding
    :enter => play.side is :spares
    else => false
  }
}

fn is_back_pressed() -> Bool { ui.is_pressed(:escape) or ui.is_pressed(:char('q')) }

fn status(play: Play) -> Text {
  hints: Text = if play.hints_used > 0 { play.hints_used.with_noun("hint", "hints") } else { "" }
  if play.is_solved() { "{hints}  ✓ solved" } else { hints }
}

fn puzzle_keys(play: Play) -> List<(Str, Str)> {
  if play.is_holding {
    return [("↑↓", "drag"), ("←→", "nest"), ("Enter", "drop"), ("x", "put back")]
  }

  var keys: List<(Str, Str)> = match play.side {
    :spares => [("Enter", "add")]
    :program => [("Enter", "drag"), ("x", "remove")]
  }

  keys.extend([
    ("←→", "nest"),
    ("Tab", "side"),
    ("r", "run"),
    ("w", "watch"),
    ("h", "hint"),
    ("?", "help"),
    ("q", "menu"),
  ])
  keys
}

fn handle_editing(edit play: Play) {
  if ui.is_pressed(:up) { play.go(-1) }
  if ui.is_pressed(:down) { play.go(1) }
  if ui.is_pressed(:left) { play.nest_by(-1) }
  if ui.is_pressed(:right) { play.nest_by(1) }
  if ui.is_pressed(:tab) { play.switch_side() }
  if play.side is :spares and ui.is_pressed(:enter) { play.add_spare() }
  if ui.is_pressed(:enter) or ui.is_pressed(:char(' ')) {
    if play.is_holding { play.let_go() } else { play.pick_up() }
  }

  if ui.is_pressed(:char('x')) or ui.is_pressed(:backspace) or ui.is_pressed(:delete) {
    play.put_back()
  }

  if ui.is_pressed(:char('c')) { play.clear() }
  if ui.is_pressed(:char('s')) { play.start_over() }
  if ui.is_pressed(:char('u')) { play.undo() }
}
