// Reads things back from a screen's text.
import ../helpers { lines_of }
import ../program { Line }

// Returns the words of a text, so that it doesn't matter where it wraps.
pub fn unwrapped(text: Str) -> Text { text.words().list().join(" ") }

pub fn has_row(screen: Str, text: Str) -> Bool { screen.lines().any(row => row.trim() == text) }

// Returns how many lines the panels have room for.
pub fn panel_height(screen: Str) -> Int { screen.lines().count(row => row.contains("││")) }

pub fn spares_on(screen: Str) -> List<Text> {
  cells = screen.lines().filter(row => row.contains("││")).map(row => row.cut_text("││").0)
  cells.map(cell => copy cell.trim_prefix("│").trim()).filter(text => not text.is_empty())
}

// Reads the student's program back from its panel.
pub fn program_on(screen: Str) -> List<Line> {
  var source = ""
  for row in screen.lines() {
    panel = row.cut_text("││").1 else continue
    if panel.contains("Press Enter") { continue }
    margin = panel.chars.list().first_items(7).sum(char => char.utf8_size())
    source.add(
      "|" + panel[margin..].cut_text("←").0.trim_suffix("│").replace("│   ", "  ").trim_end()
    )
  }

  lines_of(source)
}

// Returns the numbers of the lines that are marked ∞.
pub fn endless_marks(screen: Str) -> List<Int> {
  screen.lines().filter_map(row => (try (try row.cut_text("││∞").1).words().first()).to_int())
}
