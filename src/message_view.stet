// Writes what goes under a puzzle's examples: the chosen example's counters, a message, and the
// selected line. If they don't all fit, the counters are cut first, since they're also on the
// goal's page, then the selected line, and last what the message quotes. Each keeps at least a row.
import extra/tui
import ./examples_view
import ./feedback { Tone }
import ./fitting
import ./play { Play }
import ./styles

// A line that's wider than this may be cut short by its panel, in a window of 80 columns.
const long_line_width = 28

const advice = "Some lines may be decoys. Press r to run your program on the examples."

// The message, and the selected line if that's spelled out under it.
data Remarks { message: Text, tone: Tone, selection: Text? = none }

// `room` is how many rows there are for all of it.
pub fn show(play: Play, columns: Size, room: Int) {
  inputs = examples_view.long_inputs(play, columns)
  remarks = Remarks.fitted(play, columns, room - Int(inputs is not none))
  if inputs is some(text) {
    fits = fitting.height(text, columns) + remarks.height(columns) <= room
    styles.paragraph(if fits { text } else { fitting.cut(text, columns, 1, fitting.see_more) })
  }

  styles.message_area(remarks.message, remarks.tone)
  if remarks.selection is some(text) { styles.paragraph(text) }
}

fn Remarks.fitted(play: Play, columns: Size, room: Int) -> Remarks {
  selection = long_selection(play)
  (message, tone) = feedback_message(play, columns, room - Int(selection is not none)) else {
    // With no feedback to give, the selected line takes the message's place, or else advice does.
    rows = max(room, styles.message_rows)
    return Remarks {
      message: fitting.cut(selection else advice, columns, rows, "…"),
      tone: :neutral,
    }
  }

  rows = max(room - message_height(message, columns), 1)
  Remarks { message, tone, selection: selection.map(text => fitting.cut(text, columns, rows, "…")) }
}

fn Remarks.height(self, columns: Size) -> Size {
  message_height(@message, columns) + fitting.height(@selection else "", columns)
}

fn feedback_message(play: Play, columns: Size, room: Int) -> (Text, Tone)? {
  full = try play.feedback.message(play.puzzle.examples, play.example)
  if message_height(full.0, columns) <= room { return full }
  play.feedback.message(play.puzzle.examples, play.example, :brief)
}

fn message_height(message: Str, columns: Size) -> Size {
  max(fitting.height(message, columns), styles.message_rows)
}

// Spells out the selected line, if its panel may have cut it short.
fn long_selection(play: Play) -> Text? {
  line = play.selected_line()
  text = line.statement.text()
  width = line.depth * styles.indent_width + tui.display_width(text)
  if width > long_line_width { "Selected: {text}" } else { none }
}
