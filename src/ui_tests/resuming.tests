// What a game shows of the work that earlier ones saved. The file itself is in ../saving.tests.
import random
import ../drawn
import ../helpers { countdown_file, lines_of }
import ../plain
import ../program { Line, Program }
import ../puzzle_file
import ../save_format { Saved }
import ../work { SavedWork }
import ./game { Game, large_window }
import ./keys { down, left, right, up }
import ./screens { program_on }

test "a puzzle says that it has changed if a line or the tick went, until the program changes" {
  (lines, winner, has_changed) = each(
    ("say n|say 1", `while n > 0|  say n|  subtract 1 from n|say "go"`, true),
    ("say n", "say n", true),
    ("          say n", `while n > 0|  say n|  subtract 1 from n|say "go"`, false),
  )

  kept = SavedWork { lines: lines_of(lines), winners: [lines_of(winner)], had_tick: true }
  saved = Saved { puzzles: Map.of_pairs([("Countdown", kept)]) }
  var game = Game([puzzle_file.parse(countdown_file)], saved: saved)
  expect game.press("\r{down}").contains("This puzzle has changed since you saved it.")
    == has_changed
  expect not game.press("x").contains("has changed")
}

// What the menu says of each puzzle, and then each one's title bar and program.
type WorkShown = (List<Text>, List<(Text, List<Line>)>)

fn Game.read_back(edit self) -> WorkShown {
  (@app.is_playing, @app.selected) = (false, 0)
  menu = @press("").lines().filter(row => row.contains(". Drawn")).map(row => copy row)
  var puzzles = List<(Text, List<Line>)>()
  for at in 0..@app.plays.size {
    (@app.is_playing, @app.selected) = (true, at)
    screen = @press("")
    expect not screen.contains("has changed")
    puzzles.push((screen.lines()[0], program_on(screen)))
  }

  (menu, puzzles)
}

test "whatever keys are pressed, the next game shows the same programs, ticks and hints" {
  has_starts = each(false, true)
  var keys = "{up},{down},{left},{right},{right},\t,\r,\r, ,x,c,u,r,h,h,h,h,n".split(',')
    .map(key => copy key)
  if has_starts { keys.push("s") }
  var rng = random.new(each(0..4)), ticks = 0, nested = 0
  for _ in 0..5 {
    puzzles = List.filled_by(3, at => {
      text = drawn.puzzle(edit rng).text.replace("Drawn", "Drawn {at}")
      if has_starts { drawn.with_start(edit rng, text) } else { puzzle_file.parse(text) }
    })

    var file = save_format.encode(Saved {}), left_as: WorkShown? = none
    for _ in 0..4 {
      var game = Game(puzzles, rng.below(1_000_000), save_format.decode(file), large_window)
      found = game.read_back()
      expect (left_as is none or left_as == found) and not game.app.note_changes()
      for _ in 0..30 {
        _ = game.press(keys[rng.below(keys.size)])
        if game.app.note_changes() { file = save_format.encode(game.app.ledger.saved) }
      }

      shown = game.read_back()
      ticks += shown.0.count(row => row.contains("✓"))
      nested += shown.1.count(((_, lines)) => lines.any(line => line.depth > 0))
      left_as = shown
    }
  }

  expect ticks > 0 and nested > 5
}

test "whatever was played in between, a puzzle is ticked just if a program that won still wins" {
  keys = "{up},{down},{right},\t,\r, ,x,c,s,u,r,h,h".split(',').map(key => copy key)
  var rng = random.new(each(0..4)), comebacks = 0, shared_ticks = 0
  for _ in 0..4 {
    // They all have one title. The last is the first with another decoy, so they share their wins.
    var texts = List.filled_by(3, _ => drawn.puzzle(edit rng).text)
    texts.push(texts[0].replace("decoys:", "decoys:\n say 77"))
    weeks = texts.map(text => puzzle_file.parse(text))
    var file = save_format.encode(Saved {}), won = List<List<Line>>()
    var earned = List.filled(weeks.size, false), last_week = 0
    for _ in 0..12 {
      week = rng.below(weeks.size)
      var game = Game([weeks[week]], rng.below(1_000_000), save_format.decode(file), large_window)
      is_ticked = game.press("").contains("1. Drawn ✓")
      expect is_ticked or not earned[week]
      expect is_ticked == won.any(lines => plain.wins(lines, weeks[week]))
      comebacks += Int(earned[week] and week != last_week)
      shared_ticks += Int(is_ticked and not earned[week])
      last_week = week

      _ = game.press("\r")
      solves = rng.chance(0.4)
      if solves {
        _ = game.press("c")
        game.arrange(weeks[week].solution)
      }

      for turn in 0..6 {
        screen = game.press(if solves and turn == 0 { "r" } else { keys[rng.below(keys.size)] })
        if game.app.note_changes() { file = save_format.encode(game.app.ledger.saved) }
        if screen.contains("Solved!") {
          expect Program.new(program_on(screen)) succeeds
          won.push(program_on(screen))
          earned[week] = true
        }
      }
    }
  }

  expect comebacks > 5 and shared_ticks > 0
}
