// A plain model of the language and of winning, written from README.md. It finds blocks by their
// depths and runs them by recursion. It has its own counters, arithmetic and comparisons, and its
// own count of a puzzle's lines, so that no slip in the game's can change both.
import ./counters { Fault }
import ./judge { Example }
import ./machine { Output }
import ./program { Line }
import ./puzzle { Puzzle }
import ./syntax { Condition, Expression, Operand, Statement }

pub type Outcome = finished | crashed(Fault) | out_of_steps

// A loop that's under way. A `while` remembers the counters at every one of its tests.
pub data Loop { row: Size, first_step: Int, tests: Int = 0, seen: Set<List<(Text, Int)>> = Set() }

// How many tests have found counters that an earlier one had.
pub fn Loop.repetitions(self) -> Int { @tests - @seen.size }

pub data Model {
  counters: Map<Text, Int>,
  max_steps: Size,
  outcome: Outcome = :finished,
  outputs: List<Output> = [],
  steps: Size = 0,
  row: Size = 0,           // The line that ran last.
  loops: List<Loop> = [],  // The innermost is last.
}

type OutOfSteps {}

// Returns the state in which the program ended or was cut off.
pub fn run(lines: [Line], inputs: Map<Text, Int>, max_steps: Size) -> Model {
  var model = Model { counters: inputs, max_steps }
  model.run_block(lines, 0, lines.size) catch e {
    model.outcome = match e {
      Fault(fault) => :crashed(fault)
      OutOfSteps(_) => :out_of_steps
    }
  }

  model
}

fn fitted(number: i128) -> Int { Int.of(number) else fail Fault.too_large }

fn rounded_down(left: i128, right: i128) -> i128 {
  if right == 0 { fail Fault.divided_by_zero }
  toward_zero = left / right
  if toward_zero * right != left and (left < 0) != (right < 0) {
    toward_zero - 1
  } else {
    toward_zero
  }
}

fn Model.operand(self, operand: Operand) -> i128 {
  match operand {
    :number(number) => number
    :counter(name) => @counters.get(name) else fail Fault.no_value(name)
  }
}

fn Model.value(self, expression: Expression) -> Int {
  match expression {
    :single(operand) => fitted(@operand(operand))
    :pair(first, operator, second) => {
      (left, right) = (@operand(first), @operand(second))
      fitted(match operator {
        :plus => left + right
        :minus => left - right
        :times => left * right
        :divided => rounded_down(left, right)
        :modulo => left - rounded_down(left, right) * right
      })
    }
  }
}

fn Model.is_true(self, condition: Condition) -> Bool {
  excess = i128(@value(condition.left)) - @value(condition.right)
  sign = condition.comparison.symbol
  if sign == "!=" { return excess != 0 }
  sign.contains(if excess < 0 { "<" } else if excess > 0 { ">" } else { "=" })
}

fn Model.count_step(edit self, row: Size) {
  if @steps == @max_steps { fail OutOfSteps {} }
  @steps += 1
  @row = row
}

fn Model.run_block(edit self, lines: [Line], from: Size, to: Size) {
  var has_chosen = false
  for row in from..to {
    line = lines[row]
    if line.depth > lines[from].depth or (line.statement.is_else() and has_chosen) { continue }
    later = lines[row + 1..to]
    end = row + 1 + (later.find_where(next => next.depth <= line.depth) else later.size)
    @count_step(row)
    match line.statement {
      :set(name, value) => @counters[name] = @value(value)
      :add(amount, name) => @counters[name] = fitted(@operand(:counter(name)) + @value(amount))
      :subtract(amount, name) => @counters[name] = fitted(@operand(:counter(name)) - @value(amount))
      :say(value) => @outputs.push(Output { value: :number(@value(value)), row })
      :say_words(words) => @outputs.push(Output { value: :words(words), row })
      :otherwise => @run_block(lines, row + 1, end)
      :when(condition) | :otherwise_when(condition) => {
        has_chosen = @is_true(condition)
        if has_chosen { @run_block(lines, row + 1, end) }
      }
      :repeat(count) => @run_repeat(count, lines, row, end)
      :loop_while(condition) => @run_while(condition, lines, row, end)
    }
  }
}

fn Model.run_repeat(edit self, count: Expression, lines: [Line], row: Size, end: Size) {
  rounds = @value(count)
  @loops.push(Loop { row, first_step: @steps })
  for _ in 0..rounds {
    @run_block(lines, row + 1, end)
    @count_step(row)
  }

  _ = @loops.pop()
}

fn Model.run_while(edit self, condition: Condition, lines: [Line], row: Size, end: Size) {
  if not @is_true(condition) { return }
  @loops.push(Loop { row, first_step: @steps })
  while @is_true(condition) {
    edit current = @loops[@loops.size - 1]
    current.tests += 1
    _ = current.seen.add(@counters.map((name, value) => (copy name, value)).sorted())
    @run_block(lines, row + 1, end)
    @count_step(row)
  }

  _ = @loops.pop()
}

// Returns their rows, in order.
pub fn Model.whiles_under_way(self, lines: [Line]) -> List<Size> {
  @loops.map(active => active.row).filter(row => lines[row].statement is :loop_while(_)).sorted()
}

// Returns the loops to name when this one is blamed. If it has no line that changes a counter in
// its test, it's the only one, and otherwise they're all the `while`s under way.
pub fn Model.suspects(self, lines: [Line], blamed: Size) -> List<Size> {
  tested = lines[blamed].statement.text()
  for line in lines[blamed + 1..] {
    if line.depth <= lines[blamed].depth { break }
    if line.statement is :set(name, _) | :add(_, name) | :subtract(_, name)
        and tested.words().has(name) {
      return @whiles_under_way(lines)
    }
  }

  [blamed]
}

pub fn Model.has_passed(self, example: Example) -> Bool {
  @outcome is :finished and @outputs.map(output => output.value) == example.expected
}

// The model is too slow for a student's million steps. A drawn solution takes at most 300, and the
// tests' seeds never make a winner that takes more than this.
pub const enough_steps = 3000

// The lines have to be properly nested.
pub fn passes(lines: [Line], examples: [Example]) -> Bool {
  examples.all(example => run(lines, example.inputs.values, enough_steps).has_passed(example))
}

fn dealt(puzzle: Puzzle) -> List<Statement> {
  puzzle.solution.map(line => line.statement) + puzzle.decoys
}

// Returns how many of the puzzle's lines read like this one.
pub fn copies(line: Line, puzzle: Puzzle) -> Size {
  dealt(puzzle).count(statement => statement == line.statement)
}

// Whether the puzzle still has a copy of the line at `row`, once those above it have theirs.
pub fn has_copy_for(lines: [Line], row: Size, puzzle: Puzzle) -> Bool {
  lines[..row].count(above => above.statement == lines[row].statement) < copies(lines[row], puzzle)
}

// A student can nest a line by one level for each of the puzzle's loops and choices.
pub fn deepest_level(puzzle: Puzzle) -> Size {
  dealt(puzzle).count(statement => statement.opens_block())
}

// Whether the puzzle has all of these properly nested lines, and they pass its examples.
pub fn wins(lines: [Line], puzzle: Puzzle) -> Bool {
  for row in 0..lines.size {
    if not has_copy_for(lines, row, puzzle) { return false }
  }

  passes(lines, puzzle.examples)
}
