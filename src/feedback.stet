// What the game last had to say about the student's program, in words and as marks on its lines.
import ./explain { Detail }
import ./hints { Hint }
import ./judge { Example, Trial, Verdict }
import ./machine { Ending }
import ./program { BadNesting, Line }

pub type Feedback =
  | quiet
  | puzzle_changed
  | empty_program
  | bad_nesting(BadNesting)
  | ran(Frozen<Verdict>)
  | hinted(Hint)

pub type Tone = neutral | good | bad

pub table Sign   | symbol: Str | tone: Tone {
  in_order       | "•"         | :good
  moved          | "→"         | :neutral
  wrong          | "✗"         | :bad
  suspect        | "∞"         | :bad
  in_blamed_loop | "┃"         | :bad
}

// The sign goes in a line's margin, and the note goes after the line.
pub data Mark { sign: Sign, note: Text = "" }

const misnested = Mark { sign: :wrong, note: "check the nesting" }

// When it is that a run's ending is shown.
pub type Occasion = after_run | during_watch | after_watch

// `shown` is the position of the example that the student is looking at.
pub fn Feedback.message(
  self,
  examples: [Example],
  shown: Size,
  detail: Detail = :full,
) -> (Text, Tone)? {
  match self {
    :quiet => none
    :puzzle_changed => ("This puzzle has changed since you saved it.", :neutral)
    :empty_program => ("Your program is empty. Add some of the spare lines first.", :neutral)
    :bad_nesting(bad) => ("Line {bad.row + 1} {bad.problem.message}.", :bad)
    :ran(verdict) if verdict.is_win() =>
      ("Solved! Every example passes. Press n for the next puzzle.", :good)
    :ran(verdict) if verdict.trials[shown].has_passed() =>
      ("This example passes, but another doesn't. Press e to see the next.", :neutral)
    :ran(verdict) =>
      (explain.failure(verdict.trials[shown], examples[shown].expected, detail), :bad)
    :hinted(hint) => (hint_message(hint), :neutral)
  }
}

fn hint_message(hint: Hint) -> Text {
  help: Text = match hint.help {
    :put_back(row) => "the author didn't use line {row + 1}, so it's back with the spares."
    :moved(from, to) => "line {from + 1} has moved to line {to + 1}."
    :placed(row) => "a spare line has come in as line {row + 1}."
    :should_nest(row, 0) => "line {row + 1} shouldn't be nested. Use ← to move it out."
    :should_nest(row, depth) =>
      "line {row + 1} should be nested {depth.with_noun("level", "levels")} deep. Use ← or →."
    :matches_author => "this is the author's program."
  }

  legend = if hint.run.is_empty() {
    ""
  } else {
    "\nThe lines marked • were already in the author's order."
  }

  "Hint: {help}{legend}"
}

pub fn Feedback.mark(self, lines: [Line], row: Size, shown: Size) -> Mark? {
  match self {
    :quiet | :puzzle_changed | :empty_program => none
    :bad_nesting(bad) => if bad.row == row { misnested } else { none }
    :ran(verdict) => trial_mark(verdict.trials[shown], lines, row)
    :hinted(hint) => hint_mark(hint, row)
  }
}

fn trial_mark(trial: Trial, lines: [Line], row: Size) -> Mark? {
  if trial.first_wrong is some(at) and trial.outputs.get(at)?.row == row {
    return Mark { sign: :wrong, note: "first wrong output" }
  }

  ending_mark(trial.ending, lines, row, :after_run)
}

// A suspect has its sign whatever its note is, even if its own test is what crashed.
pub fn ending_mark(ending: Ending, lines: [Line], row: Size, occasion: Occasion) -> Mark? {
  is_suspect = ending.suspects.has(row)
  note = match ending.cause {
    :crashed(last, _) if last == row and occasion is :after_run => "stopped here"
    :endless(blamed, _) if blamed == row and occasion is :during_watch => "will be stopped"
    :endless(blamed, _) if blamed == row => "this loop was stopped"
    :endless(_, _) if is_suspect => "or this loop"
    _ if is_suspect => "may be endless"
    :too_slow(slow) if slow == row => "too many steps"
    :endless(blamed, _) if blamed < row < program.block_end(lines, blamed) => return Mark {
      sign: :in_blamed_loop,
    }
    else => return none
  }

  Mark { sign: if is_suspect { :suspect } else { :wrong }, note }
}

fn hint_mark(hint: Hint, row: Size) -> Mark? {
  match hint.help {
    :moved(_, to) | :placed(to) if to == row => Mark { sign: :moved, note: "hint" }
    :should_nest(wrong, _) if wrong == row => misnested
    else => if hint.kept_rows().has(row) { Mark { sign: :in_order } } else { none }
  }
}
