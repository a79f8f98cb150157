// A slow run of the student's program on one example, which can also go backward.
import ./judge { Example }
import ./machine { Machine }
import ./program { Program }

pub type Watch {
  pub readonly example: Example,
  pub readonly machine: Machine,
  pub is_paused: Bool = false,
}

pub fn Watch.new(program: Program, example: Example) -> Watch {
  Watch { example, machine: Machine.new(program, example.inputs, judge.max_steps) }
}

pub fn Watch.step(edit self) {
  if @machine.ending is none { @machine.step() }
}

// A run is the same every time, so this starts again and stops a step sooner.
pub fn Watch.step_back(edit self) {
  steps = @machine.steps - 1
  @machine = Machine.new(@machine.program, @example.inputs, judge.max_steps)
  for _ in 0..steps { @machine.step() }
}
