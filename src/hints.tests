import random
import ./catalog
import ./helpers { countdown_file, lines_of }
import ./puzzle_file

// Returns the hint for this arrangement of the countdown puzzle, and the program that it leaves.
fn hinted(source: Str) -> (Hint, List<Line>) {
  countdown = puzzle_file.parse(countdown_file)
  var rng = random.new(1), board = Board.deal(countdown, edit rng)
  for row, line in lines_of(source) {
    board.place(board.spares.find(line.statement) else panic("no such line"), row, line.depth)
  }

  hint = give(edit board, countdown)
  (hint, board.lines)
}

test "one line is moved past the run, and not the run past the line" {
  solved = lines_of(`while n > 0|  say n|  subtract 1 from n|say "go"`)
  (down, after_down) = hinted(`say "go"|while n > 0|  say n|  subtract 1 from n`)
  expect down.help == :moved(0, 3) and down.kept_rows() == [0, 1, 2] and after_down == solved

  (up, after_up) = hinted(`while n > 0|  subtract 1 from n|say "go"|say n`)
  expect up.help == :moved(3, 1) and up.kept_rows() == [0, 2, 3] and after_up == solved
}

test "a decoy is put back" {
  (hint, lines) = hinted("while n > 0|  add 1 to n|say n")
  expect hint.help == :put_back(1) and lines == lines_of("while n > 0|say n")
}

test "the first missing line is brought in" {
  expect hinted("").1 == lines_of("while n > 0")
  expect hinted(`while n > 0|say "go"`).1 == lines_of(`while n > 0|  say n|say "go"`)
}

test "nesting is only pointed out" {
  source = `while n > 0|  say n|subtract 1 from n|  say "go"`
  (hint, lines) = hinted(source)
  expect hint.help == :should_nest(2, 1) and lines == lines_of(source)
}

const repeated_lines =
  "title: a\ngoal: b\nsolution:\n say 1\n say 2\n repeat 2 times\n  say 1\n say 2\n"
    + " say 1\ndecoys:\n say 3\n say 3\nexamples: -> 1, 2, 1, 1, 2, 1"

test "from any arrangement, each hint makes progress, and they end at the solution" (seed: Int) {
  var rng = random.new(seed)
  for chosen in catalog.built_in() + [puzzle_file.parse(repeated_lines)] {
    var board = Board.deal(chosen, edit rng)
    for row in 0..rng.below(board.spares.size + 1) { board.place(0, row, rng.below(3)) }

    var followed = copy board
    follow_hints(edit followed, chosen)
    loop {
      before = copy board.lines
      hint = give(edit board, chosen)
      expect hint.kept_rows().map(row => board.lines[row]) == hint.run.map(pair => before[pair.row])
      match hint.help {
        :moved(_, _) | :placed(_) =>
          expect longest_run.find(board.order(), chosen.author_order()).size > hint.run.size
        :put_back(row) => expect chosen.decoys.has(before[row].statement)
        :should_nest(row, depth) => board.nest(row, depth)
        :matches_author => break
      }
    }

    expect board.lines == chosen.solution and board == followed
  }
}
