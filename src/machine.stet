// Runs a program one line at a time. Running a line is a *step*.
import ./counters { Counters, Fault }
import ./program { Program }

pub type Value = number(Int) | words(Frozen<Text>)

pub Value is Shown {
  fn text(self) -> Text {
    match self {
      :number(number) => "{number}"
      :words(words) => "\"{words}\""
    }
  }
}

// A value, and the row that said it.
pub data Output { value: Value, row: Size }

pub type Ending = finished | crashed(row: Size, Fault)

// A loop that's under way. A `repeat` works out its `count` once, as it starts.
data Loop { row: Size, rounds: Int = 0, count: Int? }

pub type Machine {
  pub readonly program: Program,
  pub readonly counters: Counters,
  pub readonly row: Size = 0,  // The line that runs next.
  pub readonly steps: Int = 0,
  pub readonly outputs: List<Output> = [],
  pub readonly ending: Ending?,
  loops: List<Loop> = [],  // The innermost is last.
}

pub fn Machine.new(take program: Program, take inputs: Counters) -> Machine {
  ending: Ending? = if program.lines.is_empty() { :finished } else { none }
  Machine { program, counters: inputs, ending }
}

pub fn Machine.step(edit self) {
  require @ending is none

  @steps += 1
  @run_line() catch fault {
    @ending = :crashed(@row, fault)
    return
  }

  if @row == @program.lines.size { @ending = :finished }
}

fn Machine.run_line(edit self) {
  match @program.lines[@row].statement {
    :set(name, value) => @counters.set(name, value)
    :add(amount, name) => @counters.change(name, :plus, amount)
    :subtract(amount, name) => @counters.change(name, :minus, amount)
    :say(value) => @outputs.push(Output { value: :number(@counters.evaluate(value)), row: @row })
    :say_words(words) => @outputs.push(Output { value: :words(words), row: @row })
    :otherwise => {}
    :when(condition) | :otherwise_when(condition) => {
      if not @counters.satisfy(condition) { return @skip_branch() }
    }
    :repeat(count) => {
      if not @is_looping() {
        @loops.push(Loop { row: @row, count: @counters.evaluate(count) })
      }

      current = @loops[@loops.size - 1]
      return @go_round_if(current.count is some(total) and current.rounds < total)
    }
    :loop_while(condition) => {
      holds = @counters.satisfy(condition)
      if not @is_looping() { @loops.push(Loop { row: @row, count: none }) }
      return @go_round_if(holds)
    }
  }

  @go_on_from(@row + 1)
}

// Whether the current line is a loop that has already started.
fn Machine.is_looping(self) -> Bool { @loops.last()?.row == @row }

fn Machine.go_round_if(edit self, goes_on: Bool) {
  if goes_on {
    @loops[@loops.size - 1].rounds += 1
    @row += 1
  } else {
    _ = @loops.pop()
    @go_on_from(@program.block_ends[@row])
  }
}

// Goes to the next branch of the current choice, or past the choice if there's none.
fn Machine.skip_branch(edit self) {
  end = @program.block_ends[@row]
  has_branch = @program.lines.get(end) is some(next)
    and next.statement.is_else()
    and next.depth == @program.lines[@row].depth
  if has_branch { @row = end } else { @go_on_from(end) }
}

// Goes on after the line or the block that ends before `row`. An `else` there belongs to a choice
// that has been made, so it's skipped, and the end of a loop's block leads back to the loop.
fn Machine.go_on_from(edit self, row: Size) {
  var next = row
  while @program.lines.get(next) is some(line) and line.statement.is_else() {
    if @loop_ending_at(next) is not none { break }
    next = @program.block_ends[next]
  }

  @row = @loop_ending_at(next) else next
}

fn Machine.loop_ending_at(self, row: Size) -> Size? {
  innermost = try @loops.last()
  if @program.block_ends[innermost.row] == row { innermost.row } else { none }
}
