// Running a program on the examples, and what's then shown of a win or a failure.
import random
import ../drawn
import ../hints
import ../judge { Example }
import ../machine
import ../plain
import ../program { Line, Program }
import ./game { Game, countdown_game, large_window }
import ./keys { down, left, right, up }
import ./screens { program_on }

test "an arrangement that isn't the author's wins, even with a decoy" {
  var game = countdown_game(`repeat n times|  say n|  subtract 1 from n|say "go"`)
  screen = game.press("r")
  expect screen.contains("Solved!") and screen.contains("✓ n = 0") and screen.contains("✓ n = 2")
  expect game.press("n").contains("1 of 1 solved")
}

test "a failure shows the first wrong output and its line, until the program changes" {
  var game = countdown_game(`while n > 0|  subtract 1 from n|  say n|say "go"`)
  screen = game.press("r")
  expect screen.contains("✓ n = 0") and screen.contains("› ✗ n = 2") and not game.play().is_solved()
  expect screen.contains("Output 1 should be 2, but line 3 said 1.")
  expect screen.contains("say n ← first wrong output")
  expect game.press("e").contains("This example passes")
  expect not game.press(each("x", "u", right)).contains("✗")
}

test "an example gets no tick if the program never ends after the right outputs" {
  text = "title: a\ngoal: b\nsolution:\n say n\ndecoys:\n while n > 0\n add 0 to n"
    + "\nexamples:\n n = 0 -> 0\n n = 1 -> 1"
  var game = Game.of_file(text, "say n|while n > 0|  add 0 to n")
  screen = game.press("r")
  expect screen.contains("✓ n = 0") and screen.contains("✗ n = 1") and not game.play().is_solved()
}

test "an output that a stopped loop was about to say isn't marked as missing" {
  source = "title: a\ngoal: b\nsolution:\n while n > 0\n  say 7\n  subtract 1 from n"
    + "\nexamples: n = 12 -> 7{", 7".repeat(11)}"
  var game = Game.of_file(source, "while n > 0|  say 7")
  screen = game.press(each("r", "w" + right.repeat(30)))
  expect screen.contains("Endless loop on line 1") and not screen.contains("(nothing)")
}

test "a crash is marked on its line" {
  text = "title: a\ngoal: b\nsolution:\n set x to 1\n say x\nexamples: -> 1"
  var game = Game.of_file(text, "say x|set x to 1")
  expect game.press("r").contains("✗  1   say x ← stopped here")
}

test "a program that can't be run says why" {
  var empty = countdown_game(""), flat = countdown_game("while n > 0|say n")
  expect empty.press("r").contains("Your program is empty")
  expect flat.press("r").contains("Line 1 needs at least one line nested under it.")
}

test "a wrong output is brought into sight, however late it or its example comes" {
  sevens = "7, ".repeat(40)
  source = "title: a\ngoal: b\nsolution:\n repeat n times\n  say 7\n if n > 0\n  say 8\nexamples:"
    + "\n n = 0 ->".repeat(5)
    + "\n n = 40 -> {sevens}8"
  var game = Game.of_file(source)
  game.choose("repeat n times")
  _ = game.press("\r")
  game.choose("say 7")
  screen = game.press("\r{right}r")
  expect screen.contains("Given ↑2 more") and screen.contains("Output 41 should be 8")
  expect screen.contains("7, 7, 8") and screen.contains("7, 7, (nothing)")
}

// Returns whether each example has a tick or a cross, or nothing if they aren't marked.
fn ticks_on(screen: Str) -> List<Bool> {
  marked = screen.lines().filter(row => row.contains("✓ a =") or row.contains("✗ a ="))
  marked.map(row => row.contains("✓"))
}

// Returns the model's runs on the examples, or nothing if the lines don't make a program.
fn plain_runs(lines: [Line], examples: [Example]) -> List<plain.Model> {
  attempt = Program.new(lines) catch _ { return [] }
  if lines.is_empty() { return [] }
  examples.map(example => {
    // A loop that repeats itself is stopped early, at a step that machine.tests checks.
    steps = machine.run(attempt, example.inputs, plain.enough_steps).steps
    plain.run(lines, example.inputs.values, steps)
  })
}

// Returns the sentence that should point out the first wrong output, if one was said.
fn wrong_output(model: plain.Model, example: Example) -> Text? {
  for at, output in model.outputs {
    said = "line {output.row + 1} said {output.value}."
    wanted = example.expected.get(at) else return "Output {at + 1} is one too many: {said}"
    if output.value != wanted { return "Output {at + 1} should be {wanted}, but {said}" }
  }

  none
}

test "whatever keys are pressed, the ticks and hints are those for the program on the screen" {
  keys = "{up},{up},{down},{left},{right},\t,\r,\r, ,x,u,u,r,r,r,h".split(',').map(key => copy key)
  var rng = random.new(each(0..4)), wins = 0, wrong_outputs = 0, hints_given = 0
  for _ in 0..15 {
    file = drawn.puzzle(edit rng)
    var game = Game.of_file(file.text, seed: rng.below(1_000_000), window: large_window)
    var has_won = false
    offered = copy game.play().puzzle
    game.arrange(file.solution)
    for _ in 0..30 {
      (key, before) = (keys[rng.below(keys.size)], copy game.play().board)
      runs = plain_runs(before.lines, offered.examples)
      screen = game.press(key)
      lines = program_on(screen)
      expect lines == game.play().board.lines

      passes = List.filled_by(runs.size, at => runs[at].has_passed(offered.examples[at]))
      is_win = not passes.is_empty() and not passes.has(false)
      if key == "r" or (key == "h" and is_win) {
        expect ticks_on(screen) == passes and lines == before.lines
        if is_win { has_won = true }
        wins += Int(is_win)
        if passes.find(false) is some(at)
            and wrong_output(runs[at], offered.examples[at]) is some(message) {
          expect screen.contains(message)
          wrong_outputs += 1
        }
      } else if key == "h" {
        expect game.play().board == hints.given(before, offered).1 and ticks_on(screen).is_empty()
        hints_given += 1
      } else {
        expect ticks_on(screen).is_empty() or (ticks_on(screen) == passes and lines == before.lines)
      }

      expect screen.contains("✓ solved") == has_won
      expect screen.contains("Solved!") == (is_win and not ticks_on(screen).is_empty())
    }
  }

  expect wins > 5 and wrong_outputs > 0 and hints_given > 5
}
