// What the game last had to say about the student's program, in words and as marks on its lines.
import ./explain
import ./judge { Example, Trial, Verdict }
import ./program { BadNesting, Line }

pub type Feedback = quiet | empty_program | bad_nesting(BadNesting) | ran(Frozen<Verdict>)

pub type Tone = neutral | good | bad

pub table Mark   | sign: Str | note: Str               | tone: Tone {
  misnested      | "✗"       | "check the nesting"     | :bad
  crashed        | "✗"       | "stopped here"          | :bad
  said_wrong     | "✗"       | "first wrong output"    | :bad
  endless        | "∞"       | "this loop was stopped" | :bad
  inside_endless | "┃"       | ""                      | :bad
}

// `shown` is the position of the example that the student is looking at.
pub fn Feedback.message(self, examples: [Example], shown: Size) -> (Text, Tone)? {
  match self {
    :quiet => none
    :empty_program => ("Your program is empty. Add some of the spare lines first.", :neutral)
    :bad_nesting(bad) => ("Line {bad.row + 1} {bad.problem.message}.", :bad)
    :ran(verdict) if verdict.is_win() =>
      ("Solved! Every example passes. Press n for the next puzzle.", :good)
    :ran(verdict) if verdict.trials[shown].has_passed() =>
      ("This example passes, but another doesn't. Press e to see the next.", :neutral)
    :ran(verdict) => (explain.failure(verdict.trials[shown], examples[shown].expected), :bad)
  }
}

pub fn Feedback.mark(self, lines: [Line], row: Size, shown: Size) -> Mark? {
  match self {
    :quiet | :empty_program => none
    :bad_nesting(bad) => if bad.row == row { :misnested } else { none }
    :ran(verdict) => trial_mark(verdict.trials[shown], lines, row)
  }
}

fn trial_mark(trial: Trial, lines: [Line], row: Size) -> Mark? {
  if trial.first_wrong is some(at) and trial.outputs.get(at)?.row == row { return :said_wrong }

  match trial.ending {
    :crashed(last, _) if last == row => :crashed
    :stopped(head, _) if head == row => :endless
    :stopped(head, _) if head < row < program.block_end(lines, head) => :inside_endless
    else => none
  }
}
