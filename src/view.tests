// These tests play the game by its keys, with no terminal.
import random
import ./drawn
import ./helpers { countdown_file, lines_of }
import ./hints
import ./judge { Example }
import ./machine
import ./plain
import ./program { Line, Program }
import ./puzzle_file
import ./save_format { Saved }
import ./work { Work }
import ./ui_tests/game { Game, countdown_game, large_window }
import ./ui_tests/keys { down, left, right, up }
import ./ui_tests/screens { program_on }

test "a puzzle says that it has changed if a line or the tick went, until the program changes" {
  (lines, winner, has_changed) = each(
    ("say n|say 1", `while n > 0|  say n|  subtract 1 from n|say "go"`, true),
    ("say n", "say n", true),
    ("          say n", `while n > 0|  say n|  subtract 1 from n|say "go"`, false),
  )

  kept = Work { lines: lines_of(lines), winners: [lines_of(winner)], has_tick: true }
  saved = Saved { puzzles: Map.of_pairs([("Countdown", kept)]) }
  var game = Game([puzzle_file.parse(countdown_file)], saved: saved)
  expect game.press("\r{down}").contains("This puzzle has changed since you saved it.")
    == has_changed
  expect not game.press("x").contains("has changed")
}

test "an arrangement that isn't the author's wins, even with a decoy" {
  var game = countdown_game(`repeat n times|  say n|  subtract 1 from n|say "go"`)
  screen = game.press("r")
  expect screen.contains("Solved!") and screen.contains("✓ n = 0") and screen.contains("✓ n = 2")
  expect game.press("n").contains("1 of 1 solved")
}

test "a failure shows the first wrong output and its line, until the program changes" {
  var game = countdown_game(`while n > 0|  subtract 1 from n|  say n|say "go"`)
  screen = game.press("r")
  expect screen.contains("✓ n = 0") and screen.contains("› ✗ n = 2") and not game.play().is_solved()
  expect screen.contains("Output 1 should be 2, but line 3 said 1.")
  expect screen.contains("say n ← first wrong output")
  expect game.press("e").contains("This example passes")
  expect not game.press(each("x", "u", right)).contains("✗")
}

test "an example gets no tick if the program never ends after the right outputs" {
  text = "title: a\ngoal: b\nsolution:\n say n\ndecoys:\n while n > 0\n add 0 to n"
    + "\nexamples:\n n = 0 -> 0\n n = 1 -> 1"
  var game = Game.of_file(text, "say n|while n > 0|  add 0 to n")
  screen = game.press("r")
  expect screen.contains("✓ n = 0") and screen.contains("✗ n = 1") and not game.play().is_solved()
}

test "an output that a stopped loop was about to say isn't marked as missing" {
  source = "title: a\ngoal: b\nsolution:\n while n > 0\n  say 7\n  subtract 1 from n"
    + "\nexamples: n = 12 -> 7{", 7".repeat(11)}"
  var game = Game.of_file(source, "while n > 0|  say 7")
  screen = game.press(each("r", "w" + right.repeat(30)))
  expect screen.contains("Endless loop on line 1") and not screen.contains("(nothing)")
}

test "a crash is marked on its line" {
  text = "title: a\ngoal: b\nsolution:\n set x to 1\n say x\nexamples: -> 1"
  var game = Game.of_file(text, "say x|set x to 1")
  expect game.press("r").contains("✗  1   say x ← stopped here")
}

test "a program that can't be run says why" {
  var empty = countdown_game(""), flat = countdown_game("while n > 0|say n")
  expect empty.press("r").contains("Your program is empty")
  expect flat.press("r").contains("Line 1 needs at least one line nested under it.")
}

test "a wrong output is brought into sight, however late it or its example comes" {
  sevens = "7, ".repeat(40)
  source = "title: a\ngoal: b\nsolution:\n repeat n times\n  say 7\n if n > 0\n  say 8\nexamples:"
    + "\n n = 0 ->".repeat(5)
    + "\n n = 40 -> {sevens}8"
  var game = Game.of_file(source)
  game.choose("repeat n times")
  _ = game.press("\r")
  game.choose("say 7")
  screen = game.press("\r{right}r")
  expect screen.contains("Given ↑2 more") and screen.contains("Output 41 should be 8")
  expect screen.contains("7, 7, 8") and screen.contains("7, 7, (nothing)")
}

// Returns whether each example has a tick or a cross, or nothing if they aren't marked.
fn ticks_on(screen: Str) -> List<Bool> {
  marked = screen.lines().filter(row => row.contains("✓ a =") or row.contains("✗ a ="))
  marked.map(row => row.contains("✓"))
}

// Returns the model's runs on the examples, or nothing if the lines don't make a program.
fn plain_runs(lines: [Line], examples: [Example]) -> List<plain.Model> {
  attempt = Program.new(lines) catch _ { return [] }
  if lines.is_empty() { return [] }
  examples.map(example => {
    // A loop that repeats itself is stopped early, at a step that machine.tests checks.
    steps = machine.run(attempt, example.inputs, plain.enough_steps).steps
    plain.run(lines, example.inputs.values, steps)
  })
}

// Returns the sentence that should point out the first wrong output, if one was said.
fn wrong_output(model: plain.Model, example: Example) -> Text? {
  for at, output in model.outputs {
    said = "line {output.row + 1} said {output.value}."
    wanted = example.expected.get(at) else return "Output {at + 1} is one too many: {said}"
    if output.value != wanted { return "Output {at + 1} should be {wanted}, but {said}" }
  }

  none
}

test "whatever keys are pressed, the ticks and hints are those for the program on the screen" {
  keys = "{up},{up},{down},{left},{right},\t,\r,\r, ,x,u,u,r,r,r,h".split(',').map(key => copy key)
  var rng = random.new(each(0..4)), wins = 0, wrong_outputs = 0, hints_given = 0
  for _ in 0..15 {
    file = drawn.puzzle(edit rng)
    var game = Game.of_file(file.text, seed: rng.below(1_000_000), window: large_window)
    var has_won = false
    offered = copy game.play().puzzle
    game.arrange(file.solution)
    for _ in 0..30 {
      (key, before) = (keys[rng.below(keys.size)], copy game.play().board)
      runs = plain_runs(before.lines, offered.examples)
      screen = game.press(key)
      lines = program_on(screen)
      expect lines == game.play().board.lines

      passes = List.filled_by(runs.size, at => runs[at].has_passed(offered.examples[at]))
      is_win = not passes.is_empty() and not passes.has(false)
      if key == "r" or (key == "h" and is_win) {
        expect ticks_on(screen) == passes and lines == before.lines
        if is_win { has_won = true }
        wins += Int(is_win)
        if passes.find(false) is some(at)
            and wrong_output(runs[at], offered.examples[at]) is some(message) {
          expect screen.contains(message)
          wrong_outputs += 1
        }
      } else if key == "h" {
        expect game.play().board == hints.given(before, offered).1 and ticks_on(screen).is_empty()
        hints_given += 1
      } else {
        expect ticks_on(screen).is_empty() or (ticks_on(screen) == passes and lines == before.lines)
      }

      expect screen.contains("✓ solved") == has_won
      expect screen.contains("Solved!") == (is_win and not ticks_on(screen).is_empty())
    }
  }

  expect wins > 5 and wrong_outputs > 0 and hints_given > 5
}

// What the menu says of each puzzle, and then each one's title bar and program.
type WorkShown = (List<Text>, List<(Text, List<Line>)>)

fn Game.read_back(edit self) -> WorkShown {
  (@app.is_playing, @app.selected) = (false, 0)
  menu = @press("").lines().filter(row => row.contains(". Drawn")).map(row => copy row)
  var puzzles = List<(Text, List<Line>)>()
  for at in 0..@app.plays.size {
    (@app.is_playing, @app.selected) = (true, at)
    screen = @press("")
    expect not screen.contains("has changed")
    puzzles.push((screen.lines()[0], program_on(screen)))
  }

  (menu, puzzles)
}

test "whatever keys are pressed, the next game shows the same programs, ticks and hints" {
  has_starts = each(false, true)
  var keys = "{up},{down},{left},{right},{right},\t,\r,\r, ,x,c,u,r,h,h,h,h,n".split(',')
    .map(key => copy key)
  if has_starts { keys.push("s") }
  var rng = random.new(each(0..4)), ticks = 0, nested = 0
  for _ in 0..5 {
    puzzles = List.filled_by(3, at => {
      text = drawn.puzzle(edit rng).text.replace("Drawn", "Drawn {at}")
      if has_starts { drawn.with_start(edit rng, text) } else { puzzle_file.parse(text) }
    })

    var file = save_format.encode(Saved {}), left_as: WorkShown? = none
    for _ in 0..4 {
      var game = Game(puzzles, rng.below(1_000_000), save_format.decode(file), large_window)
      found = game.read_back()
      expect (left_as is none or left_as == found) and not game.app.note_changes()
      for _ in 0..30 {
        _ = game.press(keys[rng.below(keys.size)])
        if game.app.note_changes() { file = save_format.encode(game.app.ledger.saved) }
      }

      shown = game.read_back()
      ticks += shown.0.count(row => row.contains("✓"))
      nested += shown.1.count(((_, lines)) => lines.any(line => line.depth > 0))
      left_as = shown
    }
  }

  expect ticks > 0 and nested > 5
}

test "whatever was played in between, a puzzle is ticked just if a program that won still wins" {
  keys = "{up},{down},{right},\t,\r, ,x,c,s,u,r,h,h".split(',').map(key => copy key)
  var rng = random.new(each(0..4)), comebacks = 0, shared_ticks = 0
  for _ in 0..4 {
    // They all have one title. The last is the first with another decoy, so they share their wins.
    var texts = List.filled_by(3, _ => drawn.puzzle(edit rng).text)
    texts.push(texts[0].replace("decoys:", "decoys:\n say 77"))
    weeks = texts.map(text => puzzle_file.parse(text))
    var file = save_format.encode(Saved {}), won = List<List<Line>>()
    var earned = List.filled(weeks.size, false), last_week = 0
    for _ in 0..12 {
      week = rng.below(weeks.size)
      var game = Game([weeks[week]], rng.below(1_000_000), save_format.decode(file), large_window)
      is_ticked = game.press("").contains("1. Drawn ✓")
      expect is_ticked or not earned[week]
      expect is_ticked == won.any(lines => plain.wins(lines, weeks[week]))
      comebacks += Int(earned[week] and week != last_week)
      shared_ticks += Int(is_ticked and not earned[week])
      last_week = week

      _ = game.press("\r")
      solves = rng.chance(0.4)
      if solves {
        _ = game.press("c")
        game.arrange(weeks[week].solution)
      }

      for turn in 0..6 {
        screen = game.press(if solves and turn == 0 { "r" } else { keys[rng.below(keys.size)] })
        if game.app.note_changes() { file = save_format.encode(game.app.ledger.saved) }
        if screen.contains("Solved!") {
          expect Program.new(program_on(screen)) succeeds
          won.push(program_on(screen))
          earned[week] = true
        }
      }
    }
  }

  expect comebacks > 5 and shared_ticks > 0
}
