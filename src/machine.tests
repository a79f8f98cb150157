import ./helpers { lines_of }

fn start(source: Str, n: Int) -> Machine {
  Machine.new(Program.new(lines_of(source)), Counters { values: Map.of_pairs([("n", n)]) })
}

fn run_source(source: Str, n: Int = 0) -> Machine {
  var machine = start(source, n)
  while machine.ending is none { machine.step() }
  machine
}

fn said(source: Str, n: Int = 0) -> Text {
  run_source(source, n).outputs.map(output => output.value.text()).join(" ")
}

test "counters are set, changed and said" {
  expect said(`set a to n * 2|add 5 to a|subtract n from a|say a|say "done"`, 4) == `9 "done"`
  expect run_source("").ending == :finished
}

test "a while loop tests before each round" {
  countdown = "while n > 0|  say n|  subtract 1 from n|say 0"
  expect said(countdown, 3) == "3 2 1 0" and said(countdown, 0) == "0"
}

test "a repeat works out its count once, each time that it starts" {
  expect said("repeat n times|  add 1 to n|say n", 3) == "6"
  expect said("repeat 2 times|  repeat n times|    add 1 to n|say n", 3) == "12"
  expect said("repeat n times|  say 1", each(0, -1)) == ""
}

test "a choice takes only its first branch that fits" {
  choice = "if n < 1|  say 1|else if n < 2|  say 2|else|  say 3|say 9"
  expect said(choice, 0) == "1 9" and said(choice, 1) == "2 9" and said(choice, 2) == "3 9"
}

test "an else belongs to the if at its own level" {
  expect said("if n > 0|  if n > 5|    say 1|else|  say 2", 3) == ""
  expect said("if n > 0|  if n > 5|    say 1|  else|    say 2", 3) == "2"
  expect said("if n > 0|  repeat n times|    say 1|else|  say 2", 3) == "1 1 1"
}

test "a fault ends the run at its line" {
  expect run_source("say 1|add 1 to total").ending == :crashed(1, :no_value("total"))
  expect run_source("if 1 / n = 0|  say 1").ending == :crashed(0, :divided_by_zero)
}
