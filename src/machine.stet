// Runs a program one line at a time. Running a line is a *step*.
import ./counters { Counters, Fault }
import ./program { Program }
import ./syntax { Condition, Expression }

pub type Value = number(Int) | words(Frozen<Text>)

pub Value is Shown {
  fn text(self) -> Text {
    match self {
      :number(number) => "{number}"
      :words(words) => "\"{words}\""
    }
  }
}

// A value, and the row that said it.
pub data Output { value: Value, row: Size }

// `suspects` are the rows of all the `while`s that may be endless, in order. There are only any if
// the run was stopped, or a number got too large.
pub data Ending { cause: Cause, suspects: List<Size> = [] }

pub type Cause =
  | finished
  | crashed(row: Size, Fault)
  | endless(blamed: Size, Runaway)  // The loop that's blamed is one of the suspects.
  | too_slow(loop_row: Size)

// Whether the run was stopped for its steps, or for too large a number.
spec fn Cause.is_out_of_hand(self) -> Bool {
  self is :too_slow(_) | :crashed(_, :too_large) | :endless(_, :out_of_steps | :overflowed)
}

// Why a `while` was stopped as endless.
pub type Runaway =
  | repeats_itself  // It came round to the same counters, so it's certainly endless.
  | out_of_steps
  | overflowed  // It made a number that's too large, as doubling for ever soon does.

// Even a loop that's stuck goes round this often, so that the student sees what it keeps doing.
const free_rounds = 8

// A number that overflows has 64 bits. Counters that have gained only this many are still ordinary.
const ordinary_growth = 16

// A loop that's under way. `first_width` is that of the counters when it started.
data Loop { row: Size, first_step: Int, first_width: Int, rounds: Int = 0, kind: LoopKind }

// A `repeat` works out its count once, as it starts. A `while` keeps the counters that an earlier
// round began with.
type LoopKind = counted(Int) | conditional(Counters?)

pub type Machine {
  pub readonly program: Program,
  pub readonly counters: Counters,
  pub readonly row: Size = 0,  // The line that runs next.
  pub readonly steps: Size = 0,
  pub readonly max_steps: Size,
  pub readonly outputs: List<Output> = [],
  pub readonly ending: Ending?,
  loops: List<Loop> = [],  // The innermost is last.
  last_finished_loop: Size? = none,
}
  // No other line can go on for ever, so only a `while` is ever called endless.
  claim if @ending is some(ending) {
    every row in ending.suspects { @program.has_while_at(row) }
  }

  claim if @ending is some(ending) and ending.cause is :endless(blamed, _) {
    ending.suspects.has(blamed)
  }

  claim every active in @loops {
    if active.kind is :conditional(_) { @program.has_while_at(active.row) }
  }

pub fn Machine.new(take program: Program, take inputs: Counters, max_steps: Size) -> Machine {
  require max_steps > 0

  ending: Ending? = if program.lines.is_empty() { Ending { cause: :finished } } else { none }
  Machine { program, counters: inputs, max_steps, ending }
}

pub fn run(program: Program, inputs: Counters, max_steps: Size) -> Machine {
  require max_steps > 0

  // No program can hang the game.
  claim terminates
  claim result.ending is not none and result.steps <= max_steps

  var machine = Machine.new(program, inputs, max_steps)
  while machine.ending is none {
    invariant machine.steps < max_steps or machine.ending is not none
    decreases max_steps - machine.steps

    machine.step()
  }

  machine
}

// Whether it came to the program's end.
pub fn Machine.has_finished(self) -> Bool { @ending is some(ending) and ending.cause is :finished }

pub fn Machine.step(edit self) {
  require @ending is none

  // Unless the blame is certain, no `while` that's under way is left out of it.
  claim if @ending is some(ending) and ending.cause is :endless(blamed, reason) {
    if reason is :repeats_itself or @program.has_fixed_test_at(blamed) {
      ending.suspects == [blamed]
    } else {
      every active in @loops {
        active.kind is :counted(_) or ending.suspects.has(active.row)
      }
    }
  }

  // However a run gets out of hand, an endless `while` that's under way isn't passed over. Either
  // one that can't end is pointed out, or they all are.
  claim if @ending is some(ending) and ending.cause.is_out_of_hand() {
    (any active in @loops {
      ending.suspects.has(active.row) and @program.has_fixed_test_at(active.row)
    })
      or every active in @loops {
        active.kind is :counted(_) or ending.suspects.has(active.row)
      }
  }

  @steps += 1
  @run_line() catch fault {
    @ending = match fault {
      :too_large => @blame_a_while(:overflowed) else @suspecting_all(:crashed(@row, fault))
      :no_value(_) | :divided_by_zero => Ending { cause: :crashed(@row, fault) }
    }

    return
  }

  if @row == @program.lines.size { @ending = Ending { cause: :finished } }
  if @ending is none and @steps == @max_steps {
    @ending = @blame_a_while(:out_of_steps) else @suspecting_all(:too_slow(@slow_loop()))
  }
}

// Blames a `while` for a run that's out of hand, if there's one to blame. One that can't end comes
// first. Otherwise it's the innermost that's busy, since those around it may just be waiting for
// it. That's a guess, so every `while` that's under way is a suspect.
fn Machine.blame_a_while(self, reason: Runaway) -> Ending? {
  if @loops.last_where(active => @program.has_fixed_test_at(active.row)) is some(endless) {
    return certainly_endless(endless.row, reason)
  }

  blamed = try @busy_loops(reason).last_where(active => active.kind is :conditional(_))
  @suspecting_all(:endless(blamed.row, reason))
}

fn certainly_endless(row: Size, reason: Runaway) -> Ending {
  Ending { cause: :endless(row, reason), suspects: [row] }
}

// Suspects every `while` that's under way. Their rows are in order, since each is inside the one
// before.
fn Machine.suspecting_all(self, take cause: Cause) -> Ending {
  whiles = @loops.filter(active => active.kind is :conditional(_))
  Ending { cause, suspects: whiles.map(active => active.row) }
}

fn Machine.slow_loop(self) -> Size {
  @busy_loops(:out_of_steps).last()?.row else @last_finished_loop else @row
}

// A loop that has only just started inside an endless one is innocent, so these are the ones that
// have run for most of the time. Doubling overflows in very little time, so then a loop also counts
// if it did most of the growing.
fn Machine.busy_loops(self, reason: Runaway) -> List<Loop> {
  outermost = @loops.first() else return []
  midpoint = (outermost.first_step + @steps) / 2
  ordinary_width = outermost.first_width + ordinary_growth
  @loops.filter(
    active => active.first_step <= midpoint
      or (reason is :overflowed and active.first_width <= ordinary_width)
  )
}

fn Machine.run_line(edit self) {
  match @program.lines[@row].statement {
    :set(name, value) => @counters.set(name, value)
    :add(amount, name) => @counters.change(name, :plus, amount)
    :subtract(amount, name) => @counters.change(name, :minus, amount)
    :say(value) => @outputs.push(Output { value: :number(@counters.evaluate(value)), row: @row })
    :say_words(words) => @outputs.push(Output { value: :words(words), row: @row })
    :otherwise => {}
    :when(condition) | :otherwise_when(condition) => {
      if not @counters.satisfy(condition) { return @skip_branch() }
    }
    :repeat(count) => return @run_repeat(count)
    :loop_while(condition) => return @run_while(condition)
  }

  @go_on_from(@row + 1)
}

// Whether the current line is a loop that has already started.
fn Machine.is_looping(self) -> Bool { @loops.last()?.row == @row }

fn Machine.start_loop(edit self, take kind: LoopKind) {
  proved require kind is :counted(_) or @program.has_while_at(@row)

  @loops.push(Loop { row: @row, first_step: @steps, first_width: @counters.width(), kind })
}

fn Machine.run_repeat(edit self, count: Expression) {
  if not @is_looping() { @start_loop(:counted(@counters.evaluate(count))) }
  current = @loops[@loops.size - 1]
  @go_round_if(current.kind is :counted(total) and current.rounds < total)
}

fn Machine.run_while(edit self, condition: Condition) {
  proved require @program.has_while_at(@row)

  holds = @counters.satisfy(condition)
  if not @is_looping() { @start_loop(:conditional(none)) }

  edit current = @loops[@loops.size - 1]
  if current.kind is :conditional(some(earlier)) and earlier == @counters {
    @ending = certainly_endless(@row, :repeats_itself)
    return
  }

  // Saving the counters at each power of two finds a cycle of any length (Brent's method).
  is_power_of_two = (current.rounds & (current.rounds - 1)) == 0
  if current.rounds >= free_rounds and is_power_of_two { current.kind = :conditional(@counters) }
  @go_round_if(holds)
}

fn Machine.go_round_if(edit self, goes_on: Bool) {
  if goes_on {
    @loops[@loops.size - 1].rounds += 1
    @row += 1
  } else {
    _ = @loops.pop()
    @last_finished_loop = @row
    @go_on_from(@program.block_ends[@row])
  }
}

// Goes to the next branch of the current choice, or past the choice if there's none.
fn Machine.skip_branch(edit self) {
  end = @program.block_ends[@row]
  has_branch = @program.lines.get(end) is some(next)
    and next.statement.is_else()
    and next.depth == @program.lines[@row].depth
  if has_branch { @row = end } else { @go_on_from(end) }
}

// Goes on after the line or the block that ends before `row`. An `else` there belongs to a choice
// that has been made, so it's skipped, and the end of a loop's block leads back to the loop.
fn Machine.go_on_from(edit self, row: Size) {
  var next = row
  while @program.lines.get(next) is some(line) and line.statement.is_else() {
    decreases @program.lines.size - next

    if @loop_ending_at(next) is not none { break }
    next = @program.block_ends[next]
  }

  @row = @loop_ending_at(next) else next
}

fn Machine.loop_ending_at(self, row: Size) -> Size? {
  innermost = try @loops.last()
  if @program.block_ends[innermost.row] == row { innermost.row } else { none }
}
