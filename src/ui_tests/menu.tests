// The menu, the help, and going from one screen to another.
import ../catalog
import ../helpers { countdown_file }
import ../puzzle_file
import ../save_format { Saved }
import ../work { SavedWork }
import ./game { Game, countdown_game }
import ./keys { escape }
import ./screens { has_row, unwrapped }

test "a puzzle is opened from the menu, and keeps its lines when it's left" {
  var game = Game([puzzle_file.parse(countdown_file)])
  expect game.press("").contains("1. Countdown")
  expect game.press("\r\r").contains("Your program")
  expect game.press(each("q", escape)).contains("Scrambled Program Puzzles")
  expect game.play().board.lines.size == 1 and not game.session.has_quit()
  _ = game.press("q")
  expect game.session.has_quit()
}

test "the menu says started beside an unsolved puzzle that has a line or a hint" {
  (keys, entry) = each(
    ("", "1. Countdown"),
    ("\r", "1. Countdown  started"),
    ("\rx", "1. Countdown"),
    ("hc", "1. Countdown  started"),
    ("hhhhrc", "1. Countdown ✓"),
  )

  var game = countdown_game("")
  expect has_row(game.press("{keys}q"), entry)
  expect game.highlighted() == entry
}

test "a long title doesn't push its note off the menu" {
  long = puzzle_file.parse(countdown_file.replace("Countdown", "x".repeat(200)))
  var game = Game([long] + catalog.built_in(), window: (80, each(12, 24)))
  expect game.press("\rhq").contains("x…  started") and game.press("\rhhhrq").contains("x… ✓")
}

test "the menu opens on the first puzzle if all are solved" {
  puzzles = catalog.built_in()
  won = Map.of(
    puzzles,
    built => (copy built.title, SavedWork { winners: [built.solution], had_tick: true }),
  )
  var game = Game(puzzles, saved: Saved { puzzles: won })
  expect game.press("").contains("12 of 12 solved")
  expect game.highlighted() == "1. Pizza night ✓"
}

test "n goes on to a puzzle that isn't solved" {
  var game = Game.playing(List.filled(3, puzzle_file.parse(countdown_file)))
  helpers.arrange(edit game.app.plays[1], `while n > 0|  say n|  subtract 1 from n|say "go"`)
  game.app.plays[1].run()
  expect game.press("n").contains("3. Countdown") and game.press("n").contains("1. Countdown")
}

test "the help fits on one screen, and goes back to where it was opened" {
  var game = countdown_game("")
  screen = game.press("?")
  expect screen.contains("switch sides") and screen.contains("isn't equal to")
  expect unwrapped(screen).contains("g read the whole goal")
  expect unwrapped(screen).contains("x c s u remove that line, clear the program, start over, undo")
  expect not screen.contains("┃")  // There's no scrollbar.
  expect game.press(each("q", "?", escape)).contains("Spare lines")
}
