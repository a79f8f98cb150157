// A slow run of the student's program on one example, which can also go backward.
import ./explain
import ./judge { Example }
import ./machine { Ending, Machine }
import ./program { Program }

// From this step on, the student is told if the run is going to be stopped.
const warning_step = 50

// How the judge says that a run ends, and the words that warn of it.
pub data Warning { ending: Ending, message: Text }

pub type Watch {
  pub readonly example: Example,
  pub readonly machine: Machine,
  pub is_paused: Bool = false,
  warning: Warning?,
}

pub fn Watch.new(program: Program, example: Example) -> Watch {
  ending = judge.try_example(program, example, judge.max_steps).ending
  Watch {
    example,
    machine: Machine.new(program, example.inputs, judge.max_steps),
    warning: explain.warning(ending).map(message => Warning { ending, message }),
  }
}

// Returns the number of the step that runs next, counting from 1.
pub fn Watch.next_step(self) -> Int { @machine.steps + 1 }

pub fn Watch.due_warning(self) -> read Warning? {
  if @machine.ending is none and @next_step() >= warning_step { @warning } else { none }
}

// Takes a step by itself, and pauses where the warning first shows.
pub fn Watch.play_on(edit self) {
  @step()
  if @next_step() == warning_step and @due_warning() is not none { @is_paused = true }
}

pub fn Watch.step(edit self) {
  if @machine.ending is none { @machine.step() }
}

// A run is the same every time, so this starts again and stops a step sooner.
pub fn Watch.step_back(edit self) {
  steps = @machine.steps - 1
  @machine = Machine.new(@machine.program, @example.inputs, judge.max_steps)
  for _ in 0..steps { @machine.step() }
}
