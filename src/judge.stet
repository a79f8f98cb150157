// Decides whether an arrangement wins. It's never given the author's solution, only the examples.
import ./counters { Counters }
import ./machine { Ending, Machine, Output, Value }
import ./program { Line, Program }

// How many steps a student's program gets for each example.
pub const max_steps = 1_000_000

// An endless loop may say a great deal. This much beyond what's expected is enough to fill a row.
const extra_outputs_kept = 100

pub data Example { inputs: Counters, expected: List<Value> }

// What a program did on one example.
pub data Trial {
  outputs: List<Output>,
  ending: Ending,
  counters: Counters,  // As they were at the end.

  // The position of the first output that's wrong, one too many, or missing from a finished run.
  first_wrong: Size?,
}

pub fn Trial.new(take ran: Machine, expected: [Value]) -> Trial {
  Trial {
    first_wrong: first_wrong_output(ran, expected),
    ending: ran.ending else panic("only a run that has ended is judged"),
    counters: ran.counters,
    outputs: ran.outputs.first_items(expected.size + extra_outputs_kept),
  }
}

pub fn Trial.has_passed(self) -> Bool { @ending.cause is :finished and @first_wrong is none }

spec fn agree_before(outputs: [Output], expected: [Value], end: Int) -> Bool {
  end <= outputs.size
    and end <= expected.size
    and every at in 0..end { outputs[at].value == expected[at] }
}

spec fn says_exactly(outputs: [Output], expected: [Value]) -> Bool {
  outputs.size == expected.size and agree_before(outputs, expected, expected.size)
}

pub fn first_difference(outputs: [Output], expected: [Value]) -> Size? {
  claim (result is none) == says_exactly(outputs, expected)
  claim if result is some(at) {
    agree_before(outputs, expected, at) and not agree_before(outputs, expected, at + 1)
  }

  for at, value in expected {
    if at == outputs.size or outputs[at].value != value { return at }
  }

  if outputs.size > expected.size { expected.size } else { none }
}

// A run that hasn't reached the program's end isn't blamed for what it had yet to say.
pub fn first_wrong_output(ran: Machine, expected: [Value]) -> Size? {
  claim if ran.has_finished() or not agree_before(ran.outputs, expected, ran.outputs.size) {
    result == first_difference(ran.outputs, expected)
  } else {
    result is none
  }

  at = try first_difference(ran.outputs, expected)
  if at < ran.outputs.size or ran.has_finished() { at } else { none }
}

// Whether a run came to the program's end, and said just what was expected.
spec fn is_right(ran: Machine, expected: [Value]) -> Bool {
  ran.has_finished() and says_exactly(ran.outputs, expected)
}

pub fn try_example(program: Program, example: Example, steps: Size) -> Trial {
  require steps > 0
  claim result.has_passed()
    == is_right(machine.run(program, example.inputs, steps), example.expected)
  claim result.ending == machine.run(program, example.inputs, steps).ending
  claim result.outputs == machine.run(program, example.inputs, steps).outputs
    .first_items(example.expected.size + extra_outputs_kept)
  claim result.first_wrong
    == first_wrong_output(machine.run(program, example.inputs, steps), example.expected)

  // An output is only called missing if the program reached its end without saying it.
  claim if result.first_wrong is some(at) {
    at < result.outputs.size or result.ending.cause is :finished
  }

  Trial.new(machine.run(program, example.inputs, steps), example.expected)
}

// There's a trial for each example.
pub data Verdict { trials: List<Trial> }

pub fn Verdict.first_failure(self) -> Size? {
  claim if result is some(at) {
    at < @trials.size
      and not @trials[at].has_passed()
      and every earlier in 0..at { @trials[earlier].has_passed() }
  }

  @trials.find_where(trial => not trial.has_passed())
}

pub fn Verdict.is_win(self) -> Bool { @first_failure() is none }

pub fn try_all(program: Program, examples: [Example]) -> Verdict {
  // Any program that passes all the examples wins, and no other does.
  claim result.is_win() == every example in examples {
    is_right(machine.run(program, example.inputs, max_steps), example.expected)
  }

  // Each example is shown its own trial.
  claim result.trials.size == examples.size
  claim every at, example in examples {
    identical(result.trials[at], try_example(program, example, max_steps))
  }

  claim terminates

  Verdict { trials: examples.map(example => try_example(program, example, max_steps)) }
}

// Whether these lines make a program, and this is the judge's verdict on it.
pub spec fn is_verdict_on(verdict: Verdict, lines: [Line], examples: [Example]) -> Bool {
  Program.new(lines) returns program and identical(verdict, try_all(program, examples))
}

// Whether these lines make a program that passes every example.
pub spec fn wins(lines: [Line], examples: [Example]) -> Bool {
  Program.new(lines) returns program and try_all(program, examples).is_win()
}

pub fn is_winner(lines: [Line], examples: [Example]) -> Bool {
  claim result == wins(lines, examples)

  attempt = Program.new(lines) catch _ { return false }
  try_all(attempt, examples).is_win()
}
