import ./helpers { lines_of }

fn example_for(n: Int, expected: [Int]) -> Example {
  inputs = Counters { values: Map.of_pairs([("n", n)]) }
  Example { inputs, expected: expected.map(number => Value.number(number)) }
}

fn countdown(source: Str) -> Verdict {
  try_all(Program.new(lines_of(source)), [example_for(1, [1]), example_for(3, [3, 2, 1])])
}

test "different programs can win" {
  head = each("while n > 0", "while n != 0", "repeat n times")
  expect countdown("{head}|  say n|  subtract 1 from n").is_win()
}

test "passing some of the examples isn't enough" {
  verdict = countdown("say n")
  expect not verdict.is_win() and verdict.first_failure() == 1
}

test "the first wrong output may be different, missing or extra" {
  expect countdown("say 3|say 7|say 8").trials[1].first_wrong == 1
  expect countdown("say 3|say 2").trials[1].first_wrong == 2
  expect countdown("while n >= 0|  say n|  subtract 1 from n").trials[1].first_wrong == 3
  expect countdown(`say "1"`).trials[0].first_wrong == 0
}

test "the right outputs don't win if the program then crashes or never ends" {
  tail = each("say 1 / n", "while n = 0|  set n to 0")
  verdict = countdown("while n > 0|  say n|  subtract 1 from n|{tail}")
  expect verdict.trials.all(trial => trial.first_wrong is none) and not verdict.is_win()
}

test "only the start of an endless output is kept" {
  trial = countdown("while n > 0|  say n|  add 1 to n").trials[0]
  expect trial.first_wrong == 1 and trial.outputs.size == 101
}

test "a slow program wins if it needs no more than a million steps" {
  wait = "set i to 0|repeat 499994 times|  add 1 to i"
  count = "while n > 0|  say n|  subtract 1 from n"
  expect countdown("{wait}|{count}").is_win()
  expect not countdown("set i to 0|{wait}|{count}").is_win()
}
