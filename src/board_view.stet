// Draws the spare lines and the program side by side.
import extra/term_ui as ui
import extra/tui { Run, Style }
import ./mouse { Layout }
import ./play { Play, Side }
import ./program { Line }
import ./styles

// Returns the first line to show, moving as little as will keep the selected one in sight.
pub fn follow(first: Size, selected: Size, count: Size, height: Size) -> Size {
  require height > 0
  claim if selected < count { result <= selected < result + height }

  min(first.clamp(max(selected - height + 1, 0), selected), max(count - height, 0))
}

pub fn show(edit play: Play, edit layout: Layout) {
  ui.with_size((columns, rows) => panels(edit play, edit layout, columns, max(rows - 2, 1)))
}

// `height` is how many lines a panel has room for.
fn panels(edit play: Play, edit layout: Layout, columns: Size, height: Size) {
  layout.spares_width = columns * 2 / 5
  layout.height = height
  layout.first_spare = follow(layout.first_spare, play.spare, play.board.spares.size, height)
  layout.first_row = follow(layout.first_row, play.row, play.board.lines.size, height)

  ui.row(height: :fill, () => {
    spares_panel(play, layout.first_spare, height, layout.spares_width)
    program_panel(play, layout.first_row, height)
    ui.on_event(event => {
      :mouse(action) = event else return false
      layout.handle(action, edit play)
      true
    })
  })
}

// Adds how many lines are out of sight to a panel's title.
pub fn with_hidden_lines(title: Str, first: Size, count: Size, height: Size) -> Text {
  var text = copy title
  if first > 0 { text.add(" ↑{first} more") }
  if first + height < count { text.add(" ↓{count - first - height} more") }
  text
}

fn border(play: Play, side: Side) -> Style {
  if play.side == side { styles.accent } else { styles.muted }
}

fn highlight(play: Play, side: Side, is_selected: Bool) -> Style? {
  if play.side != side or not is_selected { return none }
  Style {
    reverse: true,
    bold: play.is_holding,
    color: if play.is_holding { :yellow } else { :usual },
  }
}

fn spares_panel(play: Play, first: Size, height: Size, width: Size) {
  spares = play.board.spares
  title = with_hidden_lines("Spare lines", first, spares.size, height)
  ui.panel(title, width: :fixed(width), border_style: border(play, :spares), () => {
    for at in first..min(first + height, spares.size) {
      line = Line { statement: spares[at], depth: 0 }
      styles.code_line([Run { text: " " }], line, highlight(play, :spares, at == play.spare))
    }
  })
}

fn program_panel(play: Play, first: Size, height: Size) {
  lines = play.board.lines
  title = with_hidden_lines("Your program", first, lines.size, height)
  ui.panel(title, width: :fill, border_style: border(play, :program), () => {
    if lines.is_empty() {
      ui.label(" Press Enter to bring a line here.", style: styles.muted)
    }

    for row in first..min(first + height, lines.size) { program_line(play, row) }
  })
}

fn program_line(play: Play, row: Size) {
  (sign, note) = styles.sign_and_note(play.feedback.mark(play.board.lines, row, play.example))
  pointer = if row != play.row { "  " } else if play.is_holding { "↕ " } else { "› " }
  margin = [sign, styles.line_number(row), Run { text: pointer, style: styles.accent }]
  styles.code_line(margin, play.board.lines[row], highlight(play, :program, row == play.row), note)
}
