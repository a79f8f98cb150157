// Watching a program run. A run that will be stopped is in endless_loops.tests.
import ./game { countdown_game, game_with }
import ./keys { left, right }

test "a program can be watched, paused, and stepped both ways" {
  var game = countdown_game("while n > 0|  say n|  subtract 1 from n")
  expect game.press("ew").contains("Step 1: line 1 runs next.")
  game.session.advance(600ms)
  expect game.press("").contains("2 › │   say n")
  expect game.press(right + right).contains("n = 1")
  game.session.advance(5s)
  screen = game.press(left)
  expect screen.contains("Step 3")
    and screen.contains("n = 2")
    and screen.contains("It has said    2")
  expect game.press(right.repeat(20)).contains(`Output 3 should be "go", but it never came.`)
  expect game.press(left.repeat(20)).contains("Step 1:")
  expect game.press("q").contains("Spare lines")
}

test "Space pauses a watched program, and watching it pass earns no tick" {
  var game = countdown_game(`say "go"`)
  _ = game.press("w ")
  game.session.advance(5s)
  expect game.press("").contains("Step 1:") and game.press(" ").contains("Space pause")
  game.session.advance(600ms)
  expect game.press("").contains("This example passes") and not game.play().is_solved()
}

test "watching a long run that ends never pauses" {
  var game = game_with("while n > 0|  say n|  subtract 1 from n", "n = 30")
  _ = game.press("w")
  expect game.wait(90).contains("Step 91:") and game.wait(1).contains("Output 1 should be")
}

test "a watch waits while the goal's page is open" {
  var game = countdown_game(`say "go"`)
  expect game.press("wg").contains("Given n = 2, it should say:")
  _ = game.wait(3)
  expect game.press("q").contains("Step 1:") and game.wait(1).contains("This example passes")
}
