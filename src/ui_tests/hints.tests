// Asking for hints, and doing as they say.
import random
import ../catalog
import ../drawn
import ../helpers { lines_of }
import ./game { Game, countdown_game, large_window }
import ./keys { left, right }

test "a hint marks the run that it left alone, and can be undone" {
  source = `say "go"|while n > 0|say n`
  var game = countdown_game(source)
  screen = game.press("h")
  expect screen.contains("Hint: line 1 has moved to line 3.") and screen.contains("1 hint")
  expect screen.contains("•  1   while n > 0") and screen.contains("•  2   say n")
  _ = game.press("u")
  expect game.play().board.lines == lines_of(source)
}

test "a hint leaves a winning program alone, even if it isn't the author's" {
  source = `repeat n times|  say n|  subtract 1 from n|say "go"`
  var game = countdown_game(source)
  expect game.press("h").contains("Solved!")
  expect game.play().board.lines == lines_of(source) and game.play().hints_used == 0
}

test "doing as the hints say solves every built-in puzzle, from a jumble of all its lines" {
  var game = Game.playing(catalog.built_in())
  while game.app.is_playing {
    _ = game.press("\r".repeat(game.play().board.spares.size))
    while not game.play().is_solved() {
      if game.press("h").contains("should be nested") { _ = game.press(right) }
    }

    _ = game.press("n")
  }

  expect game.press("").contains("12 of 12 solved")
}

// Returns the row that a hint on the screen says to nest, and the depth.
fn advised_nesting(screen: Str) -> (Int, Int)? {
  (number, some(advice)) = (try screen.cut_text("Hint: line ").1).cut(' ') else return none
  row = (try number.to_int()) - 1
  if advice.starts_with("shouldn't be nested") { return (row, 0) }
  (row, try (try advice.strip_prefix("should be nested ")).cut(' ').0.to_int())
}

test "doing as the hints on the screen say solves a drawn puzzle, from any jumble" {
  var rng = random.new(each(0..4)), nestings = 0
  for _ in 0..25 {
    file = drawn.puzzle(edit rng)
    var game = Game.of_file(file.text, seed: rng.below(1_000_000), window: large_window)
    line_count = game.play().board.spares.size
    for _ in 0..rng.below(line_count + 1) { _ = game.press("\r" + right.repeat(rng.below(3))) }

    // No line needs more than one hint for its place and one for its nesting.
    for _ in 0..=2 * line_count {
      screen = game.press("h")
      if screen.contains("Solved!") { break }
      (row, depth) = advised_nesting(screen) else continue
      levels = depth - game.play().board.lines[row].depth
      _ = game.press(if levels > 0 { right.repeat(levels) } else { left.repeat(-levels) })
      expect levels != 0 and game.play().board.lines[row] == file.solution[row]
      nestings += 1
    }

    expect game.play().is_solved()
  }

  expect nestings > 5
}
