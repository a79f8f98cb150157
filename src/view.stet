// Chooses the screen, and lays out the menu and an open puzzle. A puzzle's keys are in
// commands.stet.
import extra/term_ui as ui
import extra/tui
import ./app { App }
import ./board_view
import ./commands { is_any_pressed }
import ./examples_view
import ./fitting
import ./goal_view
import ./help_view
import ./message_view
import ./mouse { Layout }
import ./play { Play }
import ./styles
import ./watch_view
import ./work { Status }

// However much there is to say, the panels keep room for four lines and their borders.
const min_panel_rows = 6

// The title and the keys.
const bar_rows = 2

pub fn show(edit app: App) {
  if app.shows_help {
    help_view.show(with_warning(app, ""))
    if is_any_pressed(commands.back) or is_any_pressed(commands.help) { app.shows_help = false }
  } else if app.is_playing {
    ui.with_size((columns, rows) => puzzle_screen(edit app, columns, rows))
    commands.handle_keys(edit app)
  } else {
    ui.with_size((columns, rows) => menu(edit app, columns, rows))
  }
}

// Returns the right end of a title bar.
fn with_warning(app: App, state: Str) -> Text {
  if app.is_unsaved { "{state}  not saved" } else { state }
}

fn menu(edit app: App, columns: Size, rows: Size) {
  solved = app.plays.count(play => play.is_solved())
  styles.title_bar(
    "Scrambled Program Puzzles",
    with_warning(app, "{solved} of {app.plays.size} solved"),
  )
  ui.column(gap: 1, padding: (1, 1), () => {
    ui.text("Put a program's shuffled lines in order, until it gives the right answers.")
    app.selected = ui.list("puzzles", app.plays.size, app.selected, at => {
      play = app.plays[at]
      entry = "{at + 1}. ".pad_start(5) + play.puzzle.title
      menu_entry(entry, play.work().status(play.puzzle), columns)
    })

    // The padding, the gaps, the line above and the chosen puzzle take six rows.
    room = max(rows - bar_rows - 6, 0)
    goal = fitting.cut(app.plays[app.selected].puzzle.goal, columns, room, "…")
    ui.text(goal, style: styles.muted)
  })

  styles.key_bar([("↑↓", "choose"), ("Enter", "play"), ("?", "help"), ("q", "quit")])
  if ui.is_pressed(:enter) { app.is_playing = true }
  if is_any_pressed(commands.help) { app.shows_help = true }
  if ui.is_pressed(:char('q')) { ui.quit() }
}

fn menu_entry(entry: Str, progress: Status, columns: Size) {
  (note, style) = match progress {
    :solved => (" ✓", styles.good)
    :started => ("  started", tui.Style {})
    :new => return ui.label(entry)
  }

  // A long title is cut, and not the note. The padding and a scrollbar take three columns.
  ui.row(() => {
    ui.label(entry, style: style, width: :at_most(max(columns - 3 - note.char_count(), 0)))
    ui.label(note, style: style)
  })
}

// Draws the goal's page, a watch or the board, under the puzzle's title.
fn puzzle_screen(edit app: App, columns: Size, rows: Size) {
  state = with_warning(app, status(app.plays[app.selected]))
  edit play = app.plays[app.selected]
  styles.title_bar("{app.selected + 1}. {play.puzzle.title}", state)
  if app.shows_goal { return goal_view.show(play.puzzle) }

  goal = fitting.cut(play.puzzle.goal, columns, rows / 4, fitting.see_more)
  if not goal.is_empty() { styles.paragraph(goal) }
  room = rows - bar_rows - fitting.height(goal, columns) - min_panel_rows
  if edit play.watch is some(watch) {
    watch_view.show(edit watch, columns, room)
  } else {
    board_screen(edit play, edit app.layout, columns, room)
  }
}

// `room` is how many rows there are for what goes under the panels.
fn board_screen(edit play: Play, edit layout: Layout, columns: Size, room: Int) {
  board_view.show(edit play, edit layout)
  examples_view.show(play, columns)
  message_view.show(play, columns, room - examples_view.height(play))
  styles.key_bar(key_reminders(play))
}

fn status(play: Play) -> Text {
  hints: Text = if play.hints_used > 0 { play.hints_used.with_noun("hint", "hints") } else { "" }
  if play.is_solved() { "{hints}  ✓ solved" } else { hints }
}

fn key_reminders(play: Play) -> List<(Str, Str)> {
  if play.is_holding {
    return [("↑↓", "drag"), ("←→", "nest"), ("Enter", "drop"), ("x", "put back")]
  }

  var keys: List<(Str, Str)> = match play.side {
    :spares => [("Enter", "add")]
    :program => [("Enter", "drag"), ("x", "remove")]
  }

  keys.extend([
    ("←→", "nest"),
    ("Tab", "side"),
    ("r", "run"),
    ("w", "watch"),
    ("h", "hint"),
    ("?", "help"),
    ("q", "menu"),
  ])
  keys
}
