import ./program { Line }
import ./syntax

// Reads lines that are separated by | and indented by two spaces for each level.
pub fn lines_of(source: Str) -> List<Line> {
  source.split('|').filter(text => not text.is_empty()).map(text => Line {
    statement: syntax.parse(text) catch e { panic("{e.message}") },
    depth: (text.size - text.trim_start().size) / 2,
  })
}
