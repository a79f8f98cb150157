// Dragging lines with the mouse. Positions count from the top left corner of the board.
import extra/tui { MouseEvent }
import ./play { Play, Side }
import ./styles { indent_width }

// How far a line's text is from the left edge of its panel.
const spare_margin = 2
const program_margin = 8

// The mouse's hold on the line that it pressed.
pub data Grip {
  offset: Int,                 // How far along its text the line was pressed.
  row: Int,                    // Where the pointer last was.
  is_scrolling: Bool = false,  // Whether it has gone above or below the lines in sight.
}

// Where the lines are on the screen, and where the mouse has hold of one.
pub data Layout {
  spares_width: Size = 0,
  height: Size = 0,  // How many lines a panel has room for.

  // The first line that each side shows.
  first_spare: Size = 0,
  first_row: Size = 0,

  grip: Grip? = none,
}

fn Layout.side_at(self, column: Int) -> Side {
  if column < @spares_width { :spares } else { :program }
}

// The panel's border takes the top row.
fn Layout.line_at(self, side: Side, row: Int) -> Int {
  row - 1 + (if side is :spares { @first_spare } else { @first_row })
}

pub fn Layout.handle(edit self, event: MouseEvent, edit play: Play) {
  side = @side_at(event.column)
  selected = if side is :spares { play.spare } else { play.row }
  match event.act {
    :press(:left) => @press(event, edit play)
    :drag(:left) => @drag(event, edit play)
    :release(_) => if @grip.take() is not none and play.is_holding {
      if side is :spares { play.put_back() } else { play.let_go() }
    }
    :scroll_up if @grip is none => play.select(side, selected - 1)
    :scroll_down if @grip is none => play.select(side, selected + 1)
    else => {}
  }
}

fn Layout.press(edit self, event: MouseEvent, edit play: Play) {
  side = @side_at(event.column)
  at = @line_at(side, event.row)
  text_column: Int? = match side {
    :spares => play.board.spares.get(at).map(_ => spare_margin)
    :program => play.board.lines.get(at)
      .map(line => @spares_width + program_margin + line.depth * indent_width)
  }

  @grip = text_column.map(column => Grip { offset: event.column - column, row: event.row })
  if @grip is not none { play.select(side, at) }
}

fn Layout.drag(edit self, event: MouseEvent, edit play: Play) {
  grip = @grip else return
  if play.side is :spares and @side_at(event.column) is :spares { return }
  is_arriving = play.side is :spares
  if not play.is_holding { play.pick_up() }

  // The program can scroll under the pointer as the messages below it come and go. So the line only
  // changes its place if the pointer goes up or down, or has gone past the panel's edge.
  has_changed_row = is_arriving or event.row != grip.row
  is_scrolling = (has_changed_row or grip.is_scrolling) and not (1 <= event.row <= @height)
  if has_changed_row or is_scrolling { play.drag_to(@line_at(:program, event.row)) }
  @grip = Grip { ..grip, row: event.row, is_scrolling }

  // The text follows the pointer, to the nearest level.
  indent = event.column - grip.offset - @spares_width - program_margin
  depth = (indent + indent_width / 2).floor_div(indent_width)
  play.nest_by(depth - play.board.lines[play.row].depth)
}
