import random
import ./drawn
import ./helpers { countdown_file, fix_file, lines_of, start_section }
import ./machine
import ./plain as model

// Returns the complaint about the countdown puzzle after one change to its text.
fn mistake_after(original: Str, replacement: Str) -> Text {
  _ = parse(countdown_file.replace(original, replacement)) catch e {
    return if e.line is some(number) { "{number}: {e.message}" } else { e.message }
  }

  "accepted"
}

test "each part of a file is read" {
  countdown = parse(countdown_file)
  expect countdown.title == "Countdown" and countdown.goal == "Count down from n, and then say go."
  expect countdown.solution == lines_of(`while n > 0|  say n|  subtract 1 from n|say "go"`)
  expect countdown.decoys.map(decoy => decoy.text()) == ["repeat n times", "add 1 to n"]
  expect countdown.examples.map(example => example.inputs.text()) == ["n = 0", "n = 2"]
  expect countdown.examples[1].expected == [:number(2), :number(1), :words(Frozen.of("go"))]
}

test "an editor's habits make no difference" {
  source = each(
    "\u{feff}" + countdown_file.replace("\n", " \r\n"),
    countdown_file.replace("  ", "\t"),
    countdown_file.replace("    say n", "# A comment.\n\n    say n").replace("title:", "Title :"),
  )
  expect parse(source) == parse(countdown_file)
}

test "decoys, inputs and outputs are optional" {
  expect parse("title: a\ngoal: b\nsolution:\n say -1\nexamples: -> -1").decoys.is_empty()
  quiet = "title: a\ngoal: b\nsolution:\n if a > b\n  say 1\nexamples:\n a = 0, b = 0 ->"
  expect parse(quiet + "\n a = 1, b = 0 -> 1").examples.size == 2
  expect parse(quiet) fails Mistake { line: some(7), .. }
}

test "a mistake in the headings is refused" {
  expect mistake_after("title: Countdown", "title:") == "`title:` is missing or empty"
  expect mistake_after("decoys:", "goal:") == "9: `goal:` appears twice"
  expect mistake_after("decoys:", "decoy:").starts_with("9: expected title:, goal:")
  expect mistake_after("solution:", "solution: say 1").starts_with("4: start the solution on")
}

test "a mistake in a line is refused, with its number in the file" {
  expect mistake_after("from n", "to n") == "7: expected `from`, but found `to`"
  expect mistake_after("    subtract", "   subtract").starts_with("7: this line's indentation")
  expect mistake_after("    subtract", "      subtract")
    .starts_with("7: this line is nested too far")
  expect mistake_after("add 1 to n", "say  n") == "11: this decoy is also in the solution"
  expect mistake_after("n = 2 ->", "n = 2, n = 3 ->") == "14: n is given twice"
  expect mistake_after("n = 2 ->", "n = 2") == "14: expected `,` or `->`, but found `2`"
  expect mistake_after(`1, "go"`, "1, go")
    == "14: expected a number or words in quotes, but found `go`"
}

test "a puzzle that its own solution doesn't solve is refused" {
  expect mistake_after("2, 1", "2, 0")
    == "14: the solution fails this example. Output 2 should be 0, but line 2 said 1."
  expect mistake_after("subtract 1", "subtract -1").contains("seems endless")
}

test "the slowest solution that's accepted wins when a student plays it" {
  start = "title: a\ngoal: b\nsolution:\n repeat 49999 times\n  set i to 0\n say 1\n"
  slowest = parse("{start}examples: -> 1")
  expect judge.try_all(Program.new(slowest.solution), slowest.examples).is_win()
  expect parse("{start} set i to 0\nexamples: -> 1") fails Mistake { line: some(8), .. }
}

test "a refusal gives the limit just when the solution's steps ran out" {
  var rng = random.new(5), by_steps = 0, otherwise = 0
  for _ in 0..150 {
    head = drawn.pick(edit rng, ["repeat 2 times", "repeat 60000 times", "while a > 0"])
    source = "|{head}{drawn.block(edit rng, 2, 1)}"
    inputs = Counters { values: drawn.inputs(edit rng) }
    text = "title: a\ngoal: b\nsolution:{source.replace("|", "\n ")}\nexamples: {inputs} -> \"no\""
    message = parse(text).title catch e { e.message }

    // With one more step to spare, a run that needs it takes it.
    ran_out = machine.run(Program.new(lines_of(source)), inputs, 100_001).steps > 100_000
    expect message.starts_with("the solution fails this example.")
    expect message.ends_with(". A solution has to finish in 100,000 steps.") == ran_out
    if ran_out { by_steps += 1 } else { otherwise += 1 }
  }

  expect by_steps > 20 and otherwise > 20
}

test "a damaged file is refused, or gives a puzzle that can be won" (at: u8, cut: u8, extra: Text) {
  before = countdown_file.first_bytes(at)
  after = countdown_file.last_bytes(max(countdown_file.size - at - cut % 8, 0))
  damaged = parse("{before}{extra}{after}") catch _ { return }
  expect judge.try_all(Program.new(damaged.solution), damaged.examples).is_win()
}

test "a start may use decoys, be badly nested, crash, never end or be empty" {
  start = each(
    helpers.buggy_total,
    "while n > 0",
    "set t to 0|  say t",
    "say t",
    "set t to 0|while n > 0|  add n to t|say t",
    "",
  )

  expect parse(fix_file(start)).start == lines_of(start)
}

test "an empty start is the same as none, and a start may come before the solution" {
  expect parse(countdown_file + "\nstart:") == parse(countdown_file)
  expect parse(start_section("say n") + "\n" + countdown_file).start == lines_of("say n")
}

test "a start is written like a solution" {
  expect mistake_after("decoys:", "start: say n\ndecoys:").starts_with("9: start the program on")
  expect mistake_after("decoys:", "start:\n  say n\n say n\ndecoys:")
    .starts_with("11: this line's indentation")
  expect mistake_after("decoys:", "start:\n add 1 from n\ndecoys:")
    == "10: expected `to`, but found `from`"
}

test "a start may have as many copies of a line as the solution or the decoys do" {
  text = "title: a\ngoal: b\nsolution:\n say 1\n say 1\ndecoys:\n say 2\n say 2\nexamples: -> 1, 1"
  all = "say 2|say 1|say 2|say 1"
  expect parse(text + start_section(all)).start == lines_of(all)
  expect parse(text + start_section("{all}|say {each(1, 2)}")) fails Mistake { line: some(15), .. }
}

test "a start that passes is refused, even by a decoy or with more steps than a solution gets" {
  rounds = each(1, 499_999, 500_000)
  text = "title: a\ngoal: b\nsolution:\n say 1\ndecoys:\n repeat {rounds} times\n set i to 0"
    + "\nexamples: -> 1{start_section("repeat {rounds} times|  set i to 0|say 1")}"
  expect (parse(text).title catch e { e.message })
    == if rounds < 500_000 { "the start already passes every example" } else { "a" }
}

// Returns the row of the start that's at fault, and a word of the complaint. It follows README.md's
// words on which starts are refused, with the plain model.
fn plain_fault(start: [Line], offered: Puzzle) -> (Int, Str)? {
  for row, line in start {
    if model.copies(line, offered) == 0 { return (row, "isn't in") }
    if not model.has_copy_for(start, row, offered) { return (row, "copies") }
    if line.depth > model.deepest_level(offered) { return (row, "deeper") }
  }

  _ = Program.new(start) catch _ { return none }
  if model.passes(start, offered.examples) { (0, "passes") } else { none }
}

test "a drawn start is refused at its first faulty line, or if it passes, and is otherwise accepted" {
  var rng = random.new(each(0..4)), outcomes = Set<Text>()
  for _ in 0..150 {
    file = drawn.puzzle(edit rng)
    offered = parse(file.text)
    var source = if rng.chance(0.5) {
      drawn.start(edit rng, offered)
    } else {
      file.solution.map(line => drawn.indent(line.depth) + line.statement.text()).join("")
    }

    if rng.chance(0.5) {
      depth = lines_of(source).last().map(last => last.depth + rng.below(2)) else 0
      own = file.solution[rng.below(file.solution.size)].statement.text()
      source.add(drawn.indent(depth) + if rng.chance(0.8) { own } else { "say 1234" })
    }

    text = file.text + start_section(source.trim_prefix("|"))
    (row, word) = plain_fault(lines_of(source), offered) else {
      expect parse(text).start == lines_of(source)
      outcomes.add("accepted")
      continue
    }

    expect parse(text) fails Mistake { line, message }
      and line == file.text.lines().size + 2 + row
      and message.contains(word)
    outcomes.add(word)
  }

  expect outcomes.size == 5
}
