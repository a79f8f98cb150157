// Which loops are named and marked when a run is stopped, by `r` and by a watch.
import random
import ../counters { Counters }
import ../drawn
import ../helpers { lines_of, named_rows, tenfold_loops }
import ../judge
import ../machine
import ../program { Program }
import ./game { Game, countdown_game, game_with, large_window }
import ./keys { left, right }
import ./keys { right }
import ./screens { endless_marks, unwrapped }

test "an endless loop is stopped and pointed out" {
  var game = countdown_game("while n > 0|  " + each("say n", "add 1 to n") + `|say "go"`)
  expect game.press("r").contains("∞  1   while n > 0 ← this loop was stopped")
}

// As in `tenfold_loops`, line 1 is the endless loop, but line 3 looks more like one.
const squaring_loops =
  "while n > 0|  set i to 0|  while i < 4|    add 1 to i|    set n to n * n|    add 1 to n"

test "when the blame is a guess, the other loop is named and marked too" {
  var game = game_with(each(tenfold_loops, squaring_loops), "n = 1")
  screen = game.press("r")
  expect endless_marks(screen) == [1, 3] and screen.contains("while n > 0 ← or this loop")
  expect screen.contains("The loop on line 3 seems endless")
  expect unwrapped(screen).contains(". It may instead be the loop on line 1. Enter add")
}

test "a loop that can't end, or is the only while, is named and marked alone" {
  (source, line) = each(
    ("set i to 0|while i < 3|  add 1 to i|  while n > 0|    add 2 to i", 4),
    ("repeat 2 times|  while n > 0|    set n to n * 2", 2),
    ("while n > 0|  while n < 3|    set n to n * 1", 2),
  )

  var game = game_with(source, "n = 1")
  screen = game.press("r")
  expect endless_marks(screen) == [line] and screen.contains("oop on line {line}")
  expect not screen.contains("instead")
}

test "a repeat that takes too long is marked, but not as endless" {
  text = "title: a\ngoal: b\nsolution:\n say 1\ndecoys:\n repeat 999999 times\nexamples: -> 1"
  var game = Game.of_file(text, "repeat 999999 times|  say 1")
  expect game.press("r").contains("✗  1   repeat 999999 times ← too many steps")
}

const power_loops =
  "set x to 1|repeat n times|  set x to x * 2|  while x >= 1000000007|    add x to x|say x"

const slow_loops = "repeat 2 times|  repeat n * n times|    subtract 1 from t|  while t > 0"
  + "|    add 1 to t|say t"

test "an endless while inside a repeat is named and marked, by r and by a watch" {
  (source, inputs, said, mark) = each(
    (
      power_loops,
      "n = 31",
      "Line 5 makes a number that's too large.",
      "✗  5   │   │   add x to x ← stopped here",
    ),
    (
      slow_loops,
      "n = 600, t = 400000",
      "The loop on line 1 takes too many steps, so the program was stopped.",
      "✗  1   repeat 2 times ← too many steps",
    ),
  )

  var game = game_with(source, inputs)
  screen = game.press("r")
  expect unwrapped(screen).contains("{said} The loop on line 4 may be endless. Enter add")
  expect endless_marks(screen) == [4] and screen.contains(mark) and not screen.contains("┃")

  _ = game.press("w")
  expect not game.wait(48).contains("∞")
  watched = game.wait(20)
  expect watched.contains("Step 50:") and endless_marks(watched) == [4]
  expect unwrapped(watched).contains(". The loop on line 4 may be endless. Space play")
}

test "a while whose own test makes too large a number is still named and marked" {
  source = power_loops.replace("x >= 1000000007", "x * 2 >= 2000000014")
  var game = game_with(source, "n = 31", window: (100, 24))
  screen = game.press("r")
  expect screen.contains("∞  4   │   while x * 2 >= 2000000014 ← stopped here")
  expect unwrapped(screen)
    .contains("Line 4 makes a number that's too large. The loop on line 4 may be endless.")
}

test "a while that has ended isn't named when a number gets too large" {
  var game =
    game_with("while n > 0|  subtract 1 from n|repeat 100 times|  add x to x", "n = 2, x = 1")
  screen = game.press("r")
  expect unwrapped(screen).contains("Line 4 makes a number that's too large. Enter add")
  expect not screen.contains("∞")
  _ = game.press("w")
  expect game.wait(52).contains("Step 53:")
}

test "watching an endless loop pauses at step 50, and points it out" {
  var game = game_with("while n > 0|  say n|  add 1 to n", "n = 3")
  _ = game.press("w")
  expect not game.wait(48).contains("∞")
  screen = game.wait(20)
  expect screen.contains("Step 50: line 2 runs next.") and screen.contains("n = 19")
  expect screen.contains("This run will be stopped.") and screen.contains("Space play")
  expect unwrapped(screen).contains("The loop on line 1 seems endless.")
  expect endless_marks(screen) == [1] and screen.contains("← will be stopped")
  expect game.press(right).contains("Step 51:") and game.press(left).contains("Step 50:")
  _ = game.press(" ")
  expect game.wait(60).contains("Step 110:")
}

// Returns each marked line's sign, number and note, as in "∞ 4 may be endless".
fn marks_on(screen: Str) -> List<Text> {
  screen.lines().filter_map(row => {
    panel = (try row.cut_text("││").1).trim_suffix("│")
    if panel.starts_with(" ") { return none }
    unwrapped("{panel.words().list()[..2].join(" ")} {panel.cut_text("←").1 else ""}")
  })
}

// The `repeat` does most of the growing, so no `while` after it is blamed.
const early_growth = "repeat 2 times|  repeat 40 times|    add x to x"

test "where no loop is blamed, each while under way may be endless, and the crash is marked" {
  var game = game_with("{early_growth}|  while x > 0|    while x > 1|      add x to x", "x = 1")
  screen = game.press("r")
  expect unwrapped(screen)
    .contains("Line 6 makes a number that's too large. The loop on line 4 or 5 may be endless.")
  expect marks_on(screen) == ["∞ 4 may be endless", "∞ 5 may be endless", "✗ 6 stopped here"]
}

test "a watch says that the blamed loop will be stopped, and at its end that it was" {
  var game = game_with("while x > 0|  while x > 1|    add x to x", "x = 2")
  warned = game.press("w" + right.repeat(49))
  expect warned.contains("Step 50:")
  expect marks_on(warned) == ["∞ 1 or this loop", "∞ 2 will be stopped", "┃ 3"]
  expect marks_on(game.press(right.repeat(100)))
    == ["∞ 1 or this loop", "∞ 2 this loop was stopped", "┃ 3"]
}

test "a while whose own test crashes says stopped here after r, but not in a watch" {
  var game = game_with("{early_growth}|  while x * 4 > 0|    add x to x", "x = 1")
  expect marks_on(game.press("r")) == ["∞ 4 stopped here"]
  warned = game.press("w" + right.repeat(49))
  expect warned.contains("Step 50:") and marks_on(warned) == ["∞ 4 may be endless"]
  ended = game.press(right.repeat(100))
  expect not ended.contains("runs next") and marks_on(ended) == ["∞ 4 may be endless"]
}

test "a watch doesn't warn of any other crash inside a while, and only r marks it" {
  message = "Line 2 divides by zero (n = 0, m = 60)."
  var game = game_with("while n > -1|  set m to 60 / n|  subtract 1 from n", "n = 20")
  _ = game.press("w")
  late = game.wait(52)
  expect late.contains("Step 53:") and not late.contains("stopped") and marks_on(late).is_empty()
  ended = game.wait(20)
  expect ended.contains(message) and marks_on(ended).is_empty()
  screen = game.press("qr")
  expect screen.contains(message) and marks_on(screen) == ["✗ 2 stopped here"]
}

// Returns the margins of the loops that are marked, and the rows of those that are named.
fn loops_pointed_out(screen: Str) -> (List<Text>, List<Int>) {
  marked = screen.lines().filter(row => row.contains("││∞") or row.contains("← too many steps"))
  margins = marked.filter_map(row => (try row.cut_text("││").1).words().list()[..2].join(" "))
  (margins, named_rows(unwrapped(screen)))
}

test "a watch pauses just when r would stop a longer run, and points out the same loops" {
  set_time_limit(120s)
  var rng = random.new(each(0..4)), pauses = 0, early_stops = 0, long_runs = 0
  for turn in 0..44 {
    source = match rng.below(8) {
      _ if turn >= 40 => drawn.with_late_loop(edit rng, judge.max_steps)
      0 => drawn.with_wrong_way_loop(edit rng)
      1 => "repeat {rng.below(60).pow(5)} times{drawn.block(edit rng, 2, 1)}"
      2 => "while c != 1{drawn.block(edit rng, 2, 1)}|  set c to c * c"
      else => drawn.block(edit rng, 3)
    }

    if lines_of(source).size > 25 { continue }
    inputs = Counters { values: drawn.inputs(edit rng) }
    var game = game_with(source, inputs.text(), large_window)
    by_r = loops_pointed_out(game.press("r"))
    is_stopped = not by_r.0.is_empty()
    is_long = machine.run(Program.new(lines_of(source)), inputs, 50).steps == 50

    _ = game.press("w")
    screen = game.wait(52)
    expect screen.contains("Space play") == (is_stopped and is_long)
    expect screen.contains("Step 50:") == (is_stopped and is_long)
    expect screen.contains("This run will be stopped.") == (is_stopped and is_long)
    expect loops_pointed_out(screen) == by_r
    pauses += Int(is_stopped and is_long)
    early_stops += Int(is_stopped and not is_long)
    long_runs += Int(is_long and not is_stopped)
  }

  expect pauses > 3 and early_stops > 0 and long_runs > 0
}
