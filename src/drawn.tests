// Draws random puzzles, and random programs as text for `lines_of`. They use every statement,
// operator and comparison.
import random { Rng }
import ./helpers { lines_of }
import ./plain
import ./program { Line }
import ./puzzle as puzzles { Puzzle }
import ./puzzle_file
import ./syntax { Comparison, Operator }

pub fn pick(edit rng: Rng, choices: [Str]) -> Text { choices[rng.below(choices.size)] }

// Returns the text that starts a line at this depth.
pub fn indent(depth: Size) -> Text { "|" + "  ".repeat(depth) }

pub fn inputs(edit rng: Rng) -> Map<Text, Int> {
  Map.of_pairs([("a", rng.below(4)), ("b", rng.below(7) - 3), ("c", rng.below(12))])
}

// `d` isn't an input, so it may have no value yet.
fn counter(edit rng: Rng) -> Text {
  if rng.chance(0.01) { "d" } else { pick(edit rng, ["a", "b", "c"]) }
}

fn operand(edit rng: Rng) -> Text {
  match rng.below(100) {
    0 => pick(edit rng, ["9223372036854775807", "-9223372036854775808"])
    1..=50 => counter(edit rng)
    else => pick(edit rng, ["-3", "-1", "0", "1", "1", "2", "2", "3", "5", "11"])
  }
}

fn value(edit rng: Rng) -> Text {
  left = operand(edit rng)
  if rng.chance(0.5) { return left }
  operator = Operator.all[rng.below(Operator.all.size)]
  "{left} {operator.symbol} {operand(edit rng)}"
}

fn condition(edit rng: Rng) -> Text {
  comparison = Comparison.all[rng.below(Comparison.all.size)]
  left = counter(edit rng)
  "{left} {comparison.symbol} {value(edit rng)}"
}

pub fn simple_line(edit rng: Rng) -> Text {
  name = counter(edit rng)
  match rng.below(8) {
    0 | 1 => "set {name} to {value(edit rng)}"
    2 | 3 => "add {value(edit rng)} to {name}"
    4 => "subtract {value(edit rng)} from {name}"
    5 | 6 => "say {value(edit rng)}"
    else => `say "hi"`
  }
}

// Returns the heads of a loop, or of all the branches of a choice.
pub fn heads(edit rng: Rng) -> List<Text> {
  match rng.below(3) {
    0 => ["repeat {value(edit rng)} times"]
    1 => ["while {condition(edit rng)}"]
    else => {
      var chain: List<Text> = ["if {condition(edit rng)}"]
      while rng.chance(0.3) { chain.push("else if {condition(edit rng)}") }
      if rng.chance(0.5) { chain.push("else") }
      chain
    }
  }
}

// Returns a block at `depth`, with no line deeper than `deepest`.
pub fn block(edit rng: Rng, deepest: Size, depth: Size = 0) -> Text {
  var source = ""
  for _ in 0..=rng.below(3) {
    if depth == deepest or rng.chance(0.55) {
      source.add(indent(depth) + simple_line(edit rng))
    } else if rng.chance(0.25) {
      // A loop that goes on for a while and then usually ends, which few random tests do.
      name = counter(edit rng)
      source.add("{indent(depth)}set {name} to 0{indent(depth)}while {name} < {rng.below(14)}")
      source.add("{block(edit rng, deepest, depth + 1)}{indent(depth + 1)}add 1 to {name}")
    } else {
      for head in heads(edit rng) {
        source.add(indent(depth) + head + block(edit rng, deepest, depth + 1))
      }
    }
  }

  source
}

// Returns lines that always come to an end, and that keep every counter small.
fn harmless_block(edit rng: Rng, depth: Size) -> Text {
  var source = ""
  for _ in 0..rng.below(3) {
    if depth < 3 and rng.chance(0.4) {
      source.add(
        finite_head(edit rng, depth, 1 + rng.below(5)) + harmless_block(edit rng, depth + 1)
      )
    } else {
      line = pick(edit rng, ["say a", "set a to b mod 3", "set b to 2 - b", "set c to a - 1"])
      source.add(indent(depth) + line)
    }
  }

  source
}

// Returns the start of a loop that goes round this often, and counts its rounds in i0, i1 and so
// on.
fn finite_head(edit rng: Rng, depth: Size, rounds: Int) -> Text {
  head = pick(edit rng, ["repeat {rounds} times", "while i{depth} < {rounds}"])
  "{indent(depth)}set i{depth} to 0{indent(depth)}{head}{indent(depth + 1)}add 1 to i{depth}"
}

// The head of the one endless loop in `with_endless_loop`.
pub const endless_head = "while x != 0"

// Returns a program that reaches one endless loop, where `change` never brings x to 0. Loops that
// do end come before it, after it, inside it and around it, and it may start in a late round of
// those.
pub fn with_endless_loop(edit rng: Rng, change: Str, depth: Size = 0) -> Text {
  var source = harmless_block(edit rng, depth)
  if depth < 4 and rng.chance(0.6) {
    rounds = 1 + rng.below(12)
    source.add(finite_head(edit rng, depth, rounds) + harmless_block(edit rng, depth + 1))
    source.add("{indent(depth + 1)}if i{depth} = {1 + rng.below(rounds)}")
    source.add(with_endless_loop(edit rng, change, depth + 2))
  } else {
    source.add("{indent(depth)}set x to 3{indent(depth)}{endless_head}")
    source.add(harmless_block(edit rng, depth + 1))
    if rng.chance(0.5) {
      source.add(indent(depth + 1) + change)
    } else {
      source.add(finite_head(edit rng, depth + 1, 1 + rng.below(2)) + indent(depth + 2) + change)
    }
  }

  source + harmless_block(edit rng, depth)
}

// Returns a program whose one endless loop lacks the line that would change its test. The finite
// loops before it and inside it may take most of the steps, or do most of the growing.
pub fn with_forgetful_loop(edit rng: Rng, steps: Int) -> Text {
  test = pick(edit rng, ["x != 0", "0 < x", "x + y > 0", "y - x < 9", "1 = 1"])
  growth = pick(edit rng, ["add 1 to top", "set top to top * 3", "set top to top * 10"])
  work = pick(edit rng, ["say x", "add y to big", "set big to big * 2"])
  "|set x to 3|set y to 1|set top to 1|set big to 1"
    + finite_head(edit rng, 0, 1 + rng.below(3))
    + "|  repeat {rng.below(steps / 3)} times|    say 0"
    + "|  while {test}{harmless_block(edit rng, 2)}"
    + "|    set i to 0|    while i < top|      add 1 to i|      {work}|    {growth}"
    + "|  subtract 1 from x"
}

// Returns a program whose one endless loop counts the wrong way. There may be finite loops around
// it, and those inside it may take most of the steps, or do most of the growing.
pub fn with_wrong_way_loop(edit rng: Rng) -> Text {
  var source = "|set x to 3|set top to 1|set big to 2"
  depth = rng.below(3)
  for outer in 0..depth { source.add(finite_head(edit rng, outer, 1 + rng.below(3))) }
  source.add("{indent(depth)}{endless_head}{indent(depth + 1)}add 1 to x")
  growth = pick(edit rng, ["add 1 to top", "set top to top * 3", "set top to top * 10"])
  source.add(indent(depth + 1) + growth)

  deepest = depth + 2 + rng.below(3)
  for inner in depth + 1..deepest {
    head = pick(edit rng, ["while i{inner} < top", "while i{inner} < 4", "repeat top times"])
    source.add("{indent(inner)}set i{inner} to 0{indent(inner)}{head}")
    source.add("{indent(inner + 1)}add 1 to i{inner}")
  }

  source + indent(deepest) + pick(edit rng, ["say x", "set big to big * 2", "set big to big * big"])
}

// Returns a program whose one endless loop is the `while` that tests x. It's inside a `repeat` that
// may have used most of the steps, or done most of the growing, before it starts. There may be
// finite loops around it and inside it, and its own test may be what overflows.
pub fn with_late_loop(edit rng: Rng, steps: Int) -> Text {
  var source = "|set x to 3|set big to 1|repeat {1 + rng.below(3)} times"
    + "|  repeat {rng.below(steps / 2)} times|    set y to 0"
    + "|  repeat {rng.below(60)} times|    set big to big * 2"
  depth = 1 + rng.below(3)
  for outer in 1..depth { source.add(finite_head(edit rng, outer, 1 + rng.below(3))) }
  source.add(indent(depth) + pick(edit rng, [endless_head, "while x * big != 0"]))
  source.add(indent(depth + 1) + "add 1 to x")

  deepest = depth + 1 + rng.below(2)
  for inner in depth + 1..deepest { source.add(finite_head(edit rng, inner, 1 + rng.below(3))) }
  source + indent(deepest) + pick(edit rng, ["say x", "set big to big * 2"])
}

// A puzzle's file, and the solution that's in it.
pub data PuzzleFile { text: Text, solution: List<Line> }

// Returns a puzzle that the game has to accept. Its answers come from the plain model.
pub fn puzzle(edit rng: Rng) -> PuzzleFile {
  loop {
    source = block(edit rng, 4)
    solution = lines_of(source)
    if solution.size > 25 { continue }
    examples = try_examples(edit rng, solution) else continue
    var text = "title: Drawn\ngoal: Guess.\nsolution:{source.replace("|", "\n ")}\ndecoys:"
    for _ in 0..rng.below(4) {
      decoy = if rng.chance(0.5) { simple_line(edit rng) } else { copy heads(edit rng)[0] }
      if solution.all(line => line.statement.text() != decoy) { text.add("\n {decoy}") }
    }

    return PuzzleFile { text: "{text}\nexamples:{examples}", solution }
  }
}

// Returns some of the puzzle's lines, in any order and nested as a student could.
pub fn start(edit rng: Rng, puzzle: Puzzle) -> Text {
  var all = puzzle.statements()
  deepest = all.count(statement => statement.opens_block())
  rng.shuffle(edit all)
  var source = "", depth = 0
  for statement in all[..rng.below(all.size + 1)] {
    source.add(indent(depth) + statement.text())
    depth = rng.below(min(depth + 1, deepest) + 1)
  }

  source
}

// Returns this puzzle with a start that the game accepts.
pub fn with_start(edit rng: Rng, text: Str) -> Puzzle {
  loop {
    section = helpers.start_section(start(edit rng, puzzle_file.parse(text)))
    return puzzle_file.parse(text + section) catch _ { continue }
  }
}

// Returns a puzzle with a start, in which no two lines read the same. Its program may have to
// scroll, and some lines are too long for their panel.
pub fn with_distinct_lines(edit rng: Rng, title: Str) -> Puzzle {
  var solution = "", said = List<Text>()
  for at in 0..3 + rng.below(22) {
    words = "\"{title} {at}{" and so on".repeat(rng.below(2) * rng.below(20))}\""
    solution.add(if at % 4 == 0 { "\n if {at} = {at}\n  say {words}" } else { "\n say {words}" })
    said.push(words)
  }

  with_start(
    edit rng,
    "title: {title}\ngoal: a\nsolution:{solution}\nexamples: -> {said.join(", ")}",
  )
}

// Returns none if the solution doesn't finish on the examples that were drawn, or says nothing.
fn try_examples(edit rng: Rng, solution: [Line]) -> Text? {
  var text = "", says_something = false
  for _ in 0..=rng.below(3) {
    given = inputs(edit rng)
    model = plain.run(solution, given, 300)
    if model.outcome is not :finished { return none }
    if not model.outputs.is_empty() { says_something = true }
    counters = given.map((name, number) => "{name} = {number}").join(", ")
    text.add("\n {counters} -> {model.outputs.map(output => output.value.text()).join(", ")}")
  }

  if says_something { text } else { none }
}

// Returns at least this many bytes of words. Some are wider than a window, and some aren't ASCII.
fn prose(edit rng: Rng, size: Size) -> Text {
  var words = List<Text>(), used = 0
  while used <= size {
    stem = pick(edit rng, ["a", "word", "número", "数える", "well-known", "a\tb"])
    word = "{stem.repeat(if rng.chance(0.02) { 30 } else { 1 })}{words.size}"
    used += word.size + 1
    words.push(word)
  }

  words.join(" ")
}

// Returns a size that's as likely to be a few as to be near the limit.
fn any_size(edit rng: Rng, limit: Size) -> Size { 1 + rng.below(limit >> rng.below(7)) }

// Returns a puzzle whose goal, counters, outputs and words may each be far too long for the screen.
// The first line of its solution says those words.
pub fn wordy_puzzle(edit rng: Rng) -> Text {
  words = "\"{prose(edit rng, any_size(edit rng, 2000))}\""
  var text = "title: Wordy\ngoal: {prose(edit rng, any_size(edit rng, 3000))}"
    + "\nsolution:\n say {words}\n while n > 0\n  say n\n  subtract 1 from n"
    + "\ndecoys:\n while n != 0\n add 1 to n\nexamples:"
  for _ in 0..=rng.below(6) {
    n = any_size(edit rng, 400)
    text.add("\n n = {n}")
    for at in 1..any_size(edit rng, 200) { text.add(", spare{at} = {rng.below(1000)}") }
    text.add(" -> {words}")
    for output in reverse 1..=n { text.add(", {output}") }
  }

  text
}
