import random
import ./play { Play }
import ./program { Line }
import ./puzzle_file
import ./syntax
import ./work { SavedWork }

// Reads lines that are separated by | and indented by two spaces for each level.
pub fn lines_of(source: Str) -> List<Line> {
  source.split('|').filter(text => not text.is_empty()).map(text => Line {
    statement: syntax.parse(text) catch e { panic("{e.message}") },
    depth: (text.size - text.trim_start().size) / 2,
  })
}

// One of its decoys makes a second way to win.
pub const countdown_file = """
  title: Countdown
  goal: Count down from n,
    and then say go.
  solution:
    while n > 0
      say n
      subtract 1 from n
    say "go"
  decoys:
    repeat n times
    add 1 to n
  examples:
    n = 0 -> "go"
    n = 2 -> 2, 1, "go"
  """

// Deals the countdown puzzle, and arranges these lines.
pub fn countdown_play(source: Str) -> Play {
  var rng = random.new(1)
  var play = Play.new(puzzle_file.parse(countdown_file), edit rng, SavedWork {})
  arrange(edit play, source)
  play
}

pub fn arrange(edit play: Play, source: Str) {
  for line in lines_of(source) {
    play.select(:spares, play.board.spares.find(line.statement) else panic("no such line"))
    play.add_spare()
    play.nest_by(line.depth)
  }
}

// Returns the rows of the loops that a message names, in the order that it names them.
pub fn named_rows(message: Str) -> List<Int> {
  var rows = List<Int>()
  for part in message.split_text("oop on line ").list()[1..] {
    for word in part.words() {
      if word == "or" { continue }
      rows.push((word.trim_chars(ascii_set(",.:")).to_int() else break) - 1)
    }
  }

  rows
}

// Line 1 is the endless loop, but line 3 looks more like one.
pub const tenfold_loops = "while n > 0|  set i to 0|  while i < n|    add 1 to i|  set n to n * 10"

// Its decoy wins too, until there's a second example.
pub const twice_file = """
  title: Twice
  goal: Say twice n.
  solution:
    set m to n * 2
    say m
  decoys:
    set m to n + 2
  examples:
    n = 2 -> 4
  """

pub const stricter_twice_file = twice_file + "\n  n = 5 -> 10"

pub const total_solution = "set t to 0|while n > 0|  add n to t|  subtract 1 from n|say t"
pub const buggy_total = "set t to 0|while n > 0|  add 1 to t|  subtract 1 from n|say t"

// Returns a `start:` section to put after a file, with lines that are written as for `lines_of`.
pub fn start_section(source: Str) -> Text { "\nstart:\n  " + source.replace("|", "\n  ") }

// The start's first line is line 15 of the file.
pub fn fix_file(start: Str = buggy_total) -> Text {
  "title: Fix the total\ngoal: Add up the numbers from 1 to n."
    + "\nsolution:\n  {total_solution.replace("|", "\n  ")}\ndecoys:\n  add 1 to t"
    + "\nexamples:\n  n = 3 -> 6\n  n = 0 -> 0"
    + start_section(start)
}
