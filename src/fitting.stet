// Measures and cuts paragraphs, so that a long one can't push the student's lines off the screen.
import extra/tui { Run }

// Ends a text whose rest is on the goal's page.
pub const see_more = "… (g for more)"

// A paragraph has a margin on each side of the window.
fn text_width(columns: Size) -> Size { max(columns - 2, 1) }

fn wrapped(text: Str, width: Size) -> List<Text> {
  tui.wrap([Run { text }], width).map(row => row.map(run => copy run.text).join(""))
}

// Returns how many rows a paragraph takes.
pub fn height(text: Str, columns: Size) -> Size { wrapped(text, text_width(columns)).size }

// Returns the text as it is if it fits, and otherwise as much as does, with the ending after it.
pub fn cut(text: Str, columns: Size, max_rows: Size, ending: Str) -> Text {
  rows = wrapped(text, text_width(columns))
  if rows.size <= max_rows { return text }
  if max_rows == 0 { return "" }

  last = wrapped(rows[max_rows - 1], max(text_width(columns) - tui.display_width(ending), 1))[0]
  (rows[..max_rows - 1] + [last]).map(row => tui.without_line_break(row).trim_end()).join("\n")
    + ending
}

expect height("", 12) == 0 and height("one two", 12) == 1 and height("one two three", 12) == 2

test "a text is cut between words, and only if it doesn't fit" {
  text = "one two three four five six"
  expect cut(text, 12, 3, "…") == text and cut(text, 12, 0, "…") == ""
  expect cut(text, 12, 2, "…") == "one two\nthree…"
  expect cut("x".repeat(30), 12, 1, "… more") == "xxxx… more"
}
