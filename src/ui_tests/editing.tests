// Arranging lines by the keys.
import random
import ../drawn
import ../helpers { lines_of }
import ./game { Game, countdown_game, large_window }
import ./keys { down, left, right, up }

test "lines are added, nested, dragged and removed by keys" {
  var game = countdown_game("")
  game.choose("say n")
  expect game.press("\r{right}{right}{left}").contains("1 › │   say n")
  game.choose("while n > 0")
  expect game.press(" {up}").contains("1 ↕ while n > 0")
  _ = game.press("\r{down}x")
  expect game.play().board.lines == lines_of("while n > 0")
  _ = game.press("cuu")
  expect game.play().board.lines == lines_of("while n > 0|  say n")
  expect game.press("\t\r{down}").contains("2 ↕ while n > 0")
}

test "a side that doesn't fit scrolls, and says so" {
  var game = countdown_game("")
  game.session.resize((80, 13))
  expect game.press("").contains("↓3 more") and game.press(down.repeat(5)).contains("↑3 more")
  expect game.highlighted() == game.play().board.spares[5].text()
}

test "the keys fit in 80 columns" {
  var game = countdown_game("say n")
  expect game.press(each("", "\t")).contains("? help  q menu")
}

test "a drawn puzzle is accepted, and can be solved by keys from the lines that are dealt" {
  var rng = random.new(each(0..4)), deepest = 0, with_twins = 0
  for _ in 0..25 {
    file = drawn.puzzle(edit rng)
    var game = Game.of_file(file.text, seed: rng.below(1_000_000), window: large_window)
    game.arrange(file.solution)
    expect game.play().board.lines == file.solution and game.press("r").contains("Solved!")
    for line in file.solution { deepest = max(deepest, line.depth) }
    order = game.play().board.order()
    with_twins += Int(order.any(one => order.count(other => other == one) > 1))
  }

  expect deepest >= 3 and with_twins > 0
}

test "a solution can be nested under all of its puzzle's loops and choices" {
  source = "repeat 1 times|  if 1 = 1|    repeat 1 times|      if 1 = 1|        say 1"
  text = "title: a\ngoal: b\nsolution:\n {source.replace("|", "\n ")}\nexamples: -> 1"
  var game = Game.of_file(text, source)
  expect game.press("r").contains("Solved!")
}
