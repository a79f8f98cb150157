import ./program { Line }
import ./syntax

// Reads lines that are separated by | and indented by two spaces for each level.
pub fn lines_of(source: Str) -> List<Line> {
  source.split('|').filter(text => not text.is_empty()).map(text => Line {
    statement: syntax.parse(text) catch e { panic("{e.message}") },
    depth: (text.size - text.trim_start().size) / 2,
  })
}

// One of its decoys makes a second way to win.
pub const countdown_file = """
  title: Countdown
  goal: Count down from n,
    and then say go.
  solution:
    while n > 0
      say n
      subtract 1 from n
    say "go"
  decoys:
    repeat n times
    add 1 to n
  examples:
    n = 0 -> "go"
    n = 2 -> 2, 1, "go"
  """
