// A slow run of the student's program on one example, which can also go backward.
import ./judge { Example }
import ./machine { Ending, Machine }
import ./program { Program }

// From this step on, the student is told if the run is going to be stopped.
const warning_step = 50

pub type Watch {
  pub readonly example: Example,
  pub readonly machine: Machine,
  pub is_paused: Bool = false,
  outcome: Ending,  // How the judge says that this run ends.
}

pub fn Watch.new(program: Program, example: Example) -> Watch {
  Watch {
    example,
    machine: Machine.new(program, example.inputs, judge.max_steps),
    outcome: judge.try_example(program, example, judge.max_steps).ending,
  }
}

// Returns the number of the step that runs next, counting from 1.
pub fn Watch.next_step(self) -> Int { @machine.steps + 1 }

// Returns the ending that's still to come, if it's one to warn of by now.
pub fn Watch.warning(self) -> Ending? {
  is_due = @machine.ending is none and @next_step() >= warning_step
  names_a_loop =
    @outcome is :stopped(_, _, _) | :too_slow(_, _) or not @outcome.suspects().is_empty()
  if is_due and names_a_loop { @outcome } else { none }
}

// Takes a step by itself, and pauses where the warning first shows.
pub fn Watch.play_on(edit self) {
  @step()
  if @next_step() == warning_step and @warning() is not none { @is_paused = true }
}

pub fn Watch.step(edit self) {
  if @machine.ending is none { @machine.step() }
}

// A run is the same every time, so this starts again and stops a step sooner.
pub fn Watch.step_back(edit self) {
  steps = @machine.steps - 1
  @machine = Machine.new(@machine.program, @example.inputs, judge.max_steps)
  for _ in 0..steps { @machine.step() }
}
