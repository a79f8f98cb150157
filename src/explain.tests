import ./helpers { lines_of }
import ./program { Program }

// Explains how this program fails to count down from 2.
fn explained(source: Str) -> Text {
  inputs = Counters { values: Map.of_pairs([("n", 2)]) }
  example = judge.Example { inputs, expected: [:number(2), :number(1)] }
  failure(judge.try_example(Program.new(lines_of(source)), example, 1000), example.expected)
}

test "only the first wrong output is named" {
  expect explained("say n|say 5|say 6") == "Output 2 should be 1, but line 2 said 5."
  expect explained("say n") == "Output 2 should be 1, but it never came."
  expect explained(`say 2|say 1|say "go"|say 9`) == `Output 3 is one too many: line 3 said "go".`
}

test "a crash names its line" {
  expect explained("say 2|say 1|say x") == "Line 3 uses x before it has a value."
  expect explained("say 2|say 1|say n / 0") == "Line 3 divides by zero (n = 2)."
}

test "a run that was cut short isn't blamed for what it had yet to say" {
  expect explained("say x|say 2|say 1") == "Line 1 uses x before it has a value."
}

test "an endless loop is pointed out, even after a wrong output" {
  expect explained("while n > 0|  say n")
    == "Output 2 should be 1, but line 2 said 2. "
      + "Endless loop on line 1: it comes round to the same counters (n = 2)."
  expect explained("say 2|say 1|while n > 0|  add 1 to n")
    == "The loop on line 3 seems endless: it was still going when it was stopped (n = 501)."
  expect explained("say 2|say 1|while n > 0|  add n to n")
    == "The loop on line 3 seems endless: it went on until a number got too large."
}

test "the other loops are named in line order" {
  (outer, names) = each(
    ("while n > 0|  while n > 1|    repeat 2 times", "1 or 2"),
    ("while n > 0|  while n > 1|    while n != 0", "1, 2 or 3"),
  )

  expect explained("{outer}|      while n > -1|        add n to n")
    == "The loop on line 4 seems endless: it went on until a number got too large. "
      + "It may instead be the loop on line {names}."
}

test "a brief message shortens all that it quotes" {
  long = "x".repeat(99)
  example = judge.Example { inputs: Counters {}, expected: [:words(Frozen.of(long))] }
  trial = judge.try_example(Program.new(lines_of("say \"y{long}\"|say {long}")), example, 1000)
  expect failure(trial, example.expected, :brief)
    == `Output 1 should be "xxxxxxxxxxxxxx…, but line 1 said "yxxxxxxxxxxxxx…. `
      + "Line 2 uses xxxxxxxxxxxxxxx… before it has a value."
}

test "a repeat always ends, so it isn't called endless" {
  expect explained("say 2|say 1|repeat 9 times|  set n to n * n")
    == "Line 4 makes a number that's too large."
  expect explained("say 2|say 1|repeat 9000 times|  add 1 to n")
    == "The loop on line 3 takes too many steps, so the program was stopped."
}

test "where no while is blamed, all that are under way may be endless, in line order" {
  start = "say 2|say 1|repeat 2 times|  repeat 40 times|    add n to n"
  expect explained("{start}|  while n > 0|    while n > 1|      add n to n")
    == "Line 8 makes a number that's too large. The loop on line 6 or 7 may be endless."
}

test "a while isn't named for any other crash inside it" {
  expect explained("while n > 0|  say n / 0") == "Line 2 divides by zero (n = 2)."
}
