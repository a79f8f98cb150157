// Puzzles that open with some lines in place, and starting over.
import random
import ../catalog
import ../drawn
import ../helpers { buggy_total, fix_file, lines_of, total_solution }
import ../puzzle_file
import ./game { Game, large_window }
import ./keys { down, left, right, up }
import ./screens { program_on, spares_on }

// Starts on the menu, with Fix the total before the built-in puzzles.
fn fix_game(start: Str = buggy_total) -> Game {
  Game([puzzle_file.parse(fix_file(start))] + catalog.built_in())
}

test "a puzzle opens with its start, which isn't work and can't be undone" {
  var game = fix_game()
  expect not game.press("").contains("started")
  screen = game.press("\r")
  expect program_on(screen) == lines_of(buggy_total) and spares_on(screen) == ["add n to t"]
  expect game.press("u") == screen
  expect game.press("r").contains("Output 1 should be 6, but line 5 said 3.")
  expect not game.press("wqq").contains("started") and not game.app.note_changes()
}

test "a start's lines are ordinary ones, and any change to them is started" {
  (keys, source) = each(
    ("c", ""),
    ("\t{down.repeat(4)}x", "set t to 0|while n > 0|  add 1 to t|  subtract 1 from n"),
    (right, "  " + buggy_total),
    ("\t\r{down}\r", "while n > 0|set t to 0|  add 1 to t|  subtract 1 from n|say t"),
  )

  var game = fix_game()
  expect program_on(game.press("\r{keys}")) == lines_of(source)
  expect game.press("q").contains("1. Fix the total  started")
  expect not game.press("\ruq").contains("started")
}

test "a start that's badly nested or never ends is run like any other program" {
  var outline = fix_game("while n > 0")
  expect spares_on(outline.press("\r")).size == 5
  expect outline.press("r").contains("Line 1 needs at least one line nested under it.")

  var endless = fix_game("set t to 0|while n > 0|  add n to t|say t")
  expect endless.press("\rr").contains("∞  2   while n > 0 ← this loop was stopped")
}

test "s brings back the start as one change, and keeps the tick and the hints" {
  var game = fix_game()
  expect program_on(game.press("\rh"))
    == lines_of("set t to 0|while n > 0|  subtract 1 from n|say t")
  expect program_on(game.press("h")) == lines_of(total_solution)
  expect game.press("r").contains("Solved!")

  screen = game.press(each("s", "ss", "\t s"))
  expect program_on(screen) == lines_of(buggy_total) and spares_on(screen) == ["add n to t"]
  expect screen.lines()[0].contains("2 hints  ✓ solved") and not screen.contains("Solved!")
  expect not game.play().is_holding
  expect program_on(game.press("u")) == lines_of(total_solution)
}

test "s takes started off the menu, and empties a program that has no start" {
  var game = fix_game()
  expect game.press("\r\t{down.repeat(4)}xq").contains("1. Fix the total  started")
  expect not game.press("\rsq").contains("started")
  expect program_on(game.press("{down}\r\r\r")).size == 2
  screen = game.press("s")
  expect screen.contains("2. Pizza night") and program_on(screen).is_empty()
  expect spares_on(screen).size == 5
}

test "s changes nothing if the program is the start, even where lines read the same" (seed: Int) {
  text =
    "title: a\ngoal: b\nsolution:\n say 1\n say 2\n say 1\nexamples: -> 1, 2, 1\nstart:\n say 1"
  var game = Game.of_file(text, seed: seed)
  screen = game.press("r")
  expect game.press("s") == screen and game.press("u") == screen and not game.app.note_changes()
}

test "whatever keys came before, s shows the start and its spares, and running it never wins" {
  keys = "{up},{down},{left},{right},\t,\r,\r, ,x,c,s,u,r,h,h".split(',').map(key => copy key)
  var rng = random.new(each(0..4)), changes = 0
  for _ in 0..15 {
    offered = drawn.with_start(edit rng, drawn.puzzle(edit rng).text)
    all = (offered.author_order() + offered.decoys).map(statement => statement.text()).sorted()
    var game = Game.playing([offered], rng.below(1_000_000), large_window)
    var screen = game.press("")
    for _ in 0..4 {
      expect program_on(screen) == offered.start
      expect (offered.start.map(line => line.statement.text()) + spares_on(screen)).sorted() == all
      expect not game.press("r").contains("Solved!")

      before = game.press(List.filled_by(8, _ => copy keys[rng.below(keys.size)]).join(""))
      screen = game.press("s")
      expect screen.lines()[0] == before.lines()[0]
      if program_on(before) != offered.start {
        expect program_on(game.press("u")) == program_on(before)
        changes += 1
        screen = game.press("s")
      }
    }
  }

  expect changes > 20
}
