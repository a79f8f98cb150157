import random
import ./drawn
import ./helpers { lines_of }
import ./plain

fn run_source(source: Str, n: Int = 0, max_steps: Size = 1000) -> Machine {
  run(Program.new(lines_of(source)), Counters { values: Map.of_pairs([("n", n)]) }, max_steps)
}

fn said(source: Str, n: Int = 0) -> Text {
  run_source(source, n).outputs.map(output => output.value.text()).join(" ")
}

test "counters are set, changed and said" {
  expect said(`set a to n * 2|add 5 to a|subtract n from a|say a|say "done"`, 4) == `9 "done"`
  expect run_source("").ending == Ending { cause: :finished }
}

// Returns the numbers that pass a test against 5, of those just below it, at it and just above it.
fn passing(sign: Str) -> Text {
  said("repeat 3 times|  if n {sign} 5|    say n|  add 1 to n", 4)
}

test passing {
  "="  => "5"
  "!=" => "4 6"
  "<"  => "4"
  "<=" => "4 5"
  ">"  => "6"
  ">=" => "5 6"
}

test "each sign does its own arithmetic" {
  expect said("say n + 4|say n - 4|say n * 4|say n / 4|say n mod 4", 11) == "15 7 44 2 3"
}

test "a while loop tests before each round" {
  countdown = "while n > 0|  say n|  subtract 1 from n|say 0"
  expect said(countdown, 3) == "3 2 1 0" and said(countdown, 0) == "0"
}

test "a repeat works out its count once, each time that it starts" {
  expect said("repeat n times|  add 1 to n|say n", 3) == "6"
  expect said("repeat 2 times|  repeat n times|    add 1 to n|say n", 3) == "12"
  expect said("repeat n times|  say 1", each(0, -1)) == ""
}

test "a choice takes only its first branch that fits" {
  choice = "if n < 1|  say 1|else if n < 2|  say 2|else|  say 3|say 9"
  expect said(choice, 0) == "1 9" and said(choice, 1) == "2 9" and said(choice, 2) == "3 9"
}

test "an else belongs to the if at its own level" {
  expect said("if n > 0|  if n > 5|    say 1|else|  say 2", 3) == ""
  expect said("if n > 0|  if n > 5|    say 1|  else|    say 2", 3) == "2"
  expect said("if n > 0|  repeat n times|    say 1|else|  say 2", 3) == "1 1 1"
}

test "a fault ends the run at its line" {
  expect run_source("say 1|add 1 to total").ending
    == Ending { cause: :crashed(1, :no_value("total")) }
  expect run_source("if 1 / n = 0|  say 1").ending
    == Ending { cause: :crashed(0, :divided_by_zero) }
}

fn blaming(row: Size, reason: Runaway, suspects: [Size]) -> Ending {
  Ending { cause: :endless(row, reason), suspects }
}

test "a loop that comes round to the same counters is stopped after a few rounds" {
  stuck = run_source("say 0|while n > 0|  say n|subtract 1 from n", 3)
  expect stuck.ending == blaming(1, :repeats_itself, [1])
    and stuck.outputs.count(output => output.row == 2) == 9
  expect run_source("while n < 9|  add 1 to n|  set n to n mod 7").ending
    == blaming(0, :repeats_itself, [0])
}

test "a cycle is found, however long it is and however late it starts" {
  (lead_in, length) = (each(0, 9, 100), each(1, 2, 50))
  source = "while 1 = 1|  add 1 to n|  if n = {lead_in + length}|    set n to {lead_in}"
  expect run_source(source).ending == blaming(0, :repeats_itself, [0])
}

test "a loop that starts again with the same counters isn't endless" {
  expect said("repeat 3 times|  set n to 1|  while n > 0|    subtract 1 from n|say n") == "0"
}

test "a loop that counts or doubles for ever is stopped" {
  counting = run_source("while n != 0|  subtract 2 from n", 3)
  expect counting.ending == blaming(0, :out_of_steps, [0]) and counting.steps == 1000
  expect run_source("say 0|while n > 0|  set n to n * 2", 1).ending == blaming(1, :overflowed, [1])
  expect run_source("say n + 1", Int.max_value()).ending
    == Ending { cause: :crashed(0, :too_large) }
}

test "of two nested loops, the endless one is blamed, wherever the steps run out" {
  max_steps = each(500..520)
  outer = "while n > 0|  add 1 to n|  set i to 0|  while i < 3|    add 1 to i"
  expect run_source(outer, 1, max_steps).ending?.cause == :endless(0, :out_of_steps)

  inner = "while n > 0|  set i to 0|  while i < 3|    subtract 1 from i|  subtract 1 from n"
  expect run_source(inner, 1, max_steps).ending == blaming(2, :out_of_steps, [0, 2])

  growing = "while n > 0|  repeat n times|    add 9 to n"
  expect run_source(growing, 1, max_steps).ending == blaming(0, :out_of_steps, [0])
}

test "a loop that doubles for ever is blamed, however long the one around it has run" {
  (outer, suspects): (Str, List<Size>) = each(("repeat 2 times", [3]), ("while n < 2", [0, 3]))
  source = "{outer}|  repeat 100 times|    say n|  while n > 0|    set n to n * 2"
  expect run_source(source, 1).ending == blaming(3, :overflowed, suspects)
}

test "a loop that forgets to count down is blamed, and not a longer and longer one inside it" {
  inner = "  set i to 0|  while i < top|    add 1 to i"
  source = "set top to 1|while n > 0|{inner}|  set top to top * 10"
  expect run_source(source, 3, 1_000_000).ending == blaming(1, :out_of_steps, [1])
}

test "a loop that changes any counter in its test isn't blamed for an endless one inside it" {
  head = each("n < 9", "9 > n", "n + 1 < 9", "9 > 1 + n")
  change = each("add 1 to n", "subtract -1 from n", "if 1 = 1|    set n to 9")
  source = "set i to 0|while {head}|  while i < 3|    subtract 1 from i|  {change}"
  expect run_source(source).ending == blaming(2, :out_of_steps, [1, 2])
}

test "a program may finish on its last step" {
  source = "say 0|repeat 2 times|  say 1|say 2"
  expect run_source(source, max_steps: 7).ending == Ending { cause: :finished }
  expect run_source(source, max_steps: 6).ending == Ending { cause: :too_slow(1) }
}

fn add_random_block(edit rng: random.Rng, edit source: Text, depth: Size) {
  indent = "|" + "  ".repeat(depth)
  simple = ["say n", "add 1 to n", "subtract 2 from n", "set n to n mod 3", `say "hi"`, "say 6 / n"]
  heads = ["if n < 2", "if n mod 2 = 0", "while n > 0", "repeat n times", "repeat 2 times"]
  for _ in 0..=rng.below(3) {
    if depth == 3 or rng.chance(0.6) {
      source.add(indent + simple[rng.below(simple.size)])
      continue
    }

    var chain: List<Str> = [heads[rng.below(heads.size)]]
    if chain[0].starts_with("if") and rng.chance(0.5) { chain.push("else if n > 2") }
    if chain[0].starts_with("if") and rng.chance(0.5) { chain.push("else") }
    for head in chain {
      source.add(indent + head)
      add_random_block(edit rng, edit source, depth + 1)
    }
  }
}

const model_steps = 300

// Returns how the run ended, having checked it against the model.
fn run_beside_model(source: Str, inputs: Map<Text, Int>) -> Ending {
  lines = lines_of(source)
  machine = run(Program.new(lines), Counters { values: inputs }, model_steps)
  ending = machine.ending else panic("every run ends")
  is_cut_short = ending.cause is :endless(_, :repeats_itself)
  model = plain.run(lines, inputs, if is_cut_short { machine.steps } else { model_steps })
  expect machine.outputs == model.outputs and machine.counters.values == model.counters
  expect machine.steps == model.steps
  innermost = model.loops.last()
  whiles = model.whiles_under_way(lines)
  suspects = ending.suspects
  match ending.cause {
    :finished => expect model.outcome == :finished and suspects.is_empty()
    :crashed(row, fault) => {
      expect model.outcome == :crashed(fault) and model.row == row
      expect if fault is :too_large { suspects == whiles } else { suspects.is_empty() }

      // The outermost loop is always busy, so a `while` there would have been blamed.
      expect fault != :too_large
        or model.loops.first_items(1).all(active => lines[active.row].statement is :repeat(_))
    }
    :endless(row, :overflowed) => {
      expect model.outcome == :crashed(:too_large) and model.loops.any(active => active.row == row)
      expect suspects == model.suspects(lines, row)
    }
    :endless(row, :out_of_steps) => {
      expect model.outcome == :out_of_steps and model.loops.any(active => active.row == row)
      expect suspects == model.suspects(lines, row)
    }
    :too_slow(row) => {
      expect suspects == whiles
      expect model.outcome == :out_of_steps and lines[row].statement is :repeat(_) | :loop_while(_)
      expect innermost is none or model.loops.any(active => active.row == row)
      expect innermost is none or lines[row].statement is :repeat(_)
    }
    :endless(row, :repeats_itself) => {
      expect suspects == [row]
      expect innermost is some(stuck) and stuck.row == row and stuck.repetitions() > 0

      // Given far longer, the model still hasn't left that loop, and hasn't crashed.
      later = plain.run(lines, inputs, 10 * model_steps)
      expect later.outcome == :out_of_steps
      expect later.loops.any(active => active.first_step == innermost?.first_step)
    }
  }

  // A loop that repeats itself is caught within a few times the rounds that it took to do so.
  expect model.loops.all(active => active.repetitions() <= 2 * active.seen.size + 8)
  ending
}

test "random programs run as the model says" {
  var rng = random.new(1), endings = List<Ending>()
  for _ in 0..3000 {
    var source = ""
    add_random_block(edit rng, edit source, 0)
    endings.push(run_beside_model(source, Map.of_pairs([("n", rng.below(6))])))
  }

  expect endings.count(ending => ending.cause is :finished) > 1000
  expect endings.count(ending => ending.cause is :endless(_, :repeats_itself)) > 100
}

test "random programs with several counters end as the model says, and in the same loop" {
  var rng = random.new(2), endings = List<Ending>()
  for _ in 0..7000 {
    source = drawn.block(edit rng, 3)
    endings.push(run_beside_model(source, drawn.inputs(edit rng)))
  }

  expect endings.count(ending => ending.cause is :finished) > 4000
  expect endings.count(ending => ending.cause is :crashed(_, _)) > 500
  for reason in Runaway.all {
    expect endings.count(ending => ending.cause is :endless(_, why) and why == reason) > 50
  }
}

test "a loop isn't called endless while any counter is still changing" {
  // The tested counter stays the same for 40 rounds, and so does each of the others in turn.
  moving = each("a", "b", "c")
  start = "set a to 0|set b to 0|set c to 0"
  source = "{start}|while n = 0|  add 1 to {moving}|  if {moving} = 40|    set n to 1"
  expect run_source(source).ending == Ending { cause: :finished }
}

test "a long loop that's run again with the same counters isn't endless" {
  expect run_source("repeat 3 times|  set i to 0|  while i < 12|    add 1 to i").ending
    == Ending { cause: :finished }
}

test "of all the loops in a random program, the endless one is blamed" {
  (change, reason) = each(
    ("say x", Runaway.repeats_itself),
    ("set x to 7 - x", Runaway.repeats_itself),
    ("add 1 to x", Runaway.out_of_steps),
    ("set x to x * 2", Runaway.overflowed),
    ("set x to x * -10", Runaway.overflowed),
    ("set x to x * x", Runaway.overflowed),
  )

  var rng = random.new(3)
  for _ in 0..200 {
    lines = lines_of(drawn.with_endless_loop(edit rng, change))
    endless =
      lines.find_where(line => line.statement.text() == drawn.endless_head) else panic("it's there")
    inputs = Counters { values: drawn.inputs(edit rng) }
    ending = run(Program.new(lines), inputs, 30_000 + rng.below(500)).ending
    expect ending?.cause == :endless(endless, reason)
  }
}

test "a loop that can't end is blamed, however the finite loops share out the work" {
  var rng = random.new(4)
  for _ in 0..300 {
    lines = lines_of(drawn.with_forgetful_loop(edit rng, 10_000))
    endless = lines.find_where(line => line.depth == 1 and line.statement is :loop_while(_))
    inputs = Counters { values: drawn.inputs(edit rng) }
    ending = run(Program.new(lines), inputs, 10_000).ending else panic("every run ends")
    expect ending.cause is :endless(row, _) and row == endless and ending.suspects == [row]
  }
}
