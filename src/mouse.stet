// Dragging lines with the mouse. Positions count from the top left corner of the board.
import extra/tui { MouseEvent }
import ./play { Play, Side }
import ./styles { indent_width }

// How far a line's text is from the left edge of its panel.
const spare_margin = 2
const program_margin = 8

// Where the lines are on the screen, and where the mouse has hold of one.
pub data Layout {
  spares_width: Size = 0,

  // The first line that each side shows.
  first_spare: Size = 0,
  first_row: Size = 0,

  // How far along its text the line was pressed, while the button is down.
  grip: Int? = none,
}

fn Layout.side_at(self, column: Int) -> Side {
  if column < @spares_width { :spares } else { :program }
}

// The panel's border takes the top row.
fn Layout.line_at(self, side: Side, row: Int) -> Int {
  row - 1 + (if side is :spares { @first_spare } else { @first_row })
}

pub fn Layout.handle(edit self, event: MouseEvent, edit play: Play) {
  side = @side_at(event.column)
  selected = if side is :spares { play.spare } else { play.row }
  match event.act {
    :press(:left) => @press(event, edit play)
    :drag(:left) => @drag(event, edit play)
    :release(_) => if @grip.take() is not none and play.is_holding {
      if side is :spares { play.put_back() } else { play.let_go() }
    }
    :scroll_up if @grip is none => play.select(side, selected - 1)
    :scroll_down if @grip is none => play.select(side, selected + 1)
    else => {}
  }
}

fn Layout.press(edit self, event: MouseEvent, edit play: Play) {
  side = @side_at(event.column)
  at = @line_at(side, event.row)
  text_column: Int? = match side {
    :spares => play.board.spares.get(at).map(_ => spare_margin)
    :program => play.board.lines.get(at)
      .map(line => @spares_width + program_margin + line.depth * indent_width)
  }

  @grip = text_column.map(column => event.column - column)
  if @grip is not none { play.select(side, at) }
}

fn Layout.drag(self, event: MouseEvent, edit play: Play) {
  grip = @grip else return
  if play.side is :spares and @side_at(event.column) is :spares { return }
  if not play.is_holding { play.pick_up() }
  play.drag_to(@line_at(:program, event.row))

  // The text follows the pointer, to the nearest level.
  indent = event.column - grip - @spares_width - program_margin
  depth = (indent + indent_width / 2).floor_div(indent_width)
  play.nest_by(depth - play.board.lines[play.row].depth)
}
