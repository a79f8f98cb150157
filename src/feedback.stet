// What the game last had to say about the student's program, in words and as marks on its lines.
import ./explain { Detail }
import ./hints { Hint }
import ./judge { Example, Trial, Verdict }
import ./machine { Ending }
import ./program { BadNesting, Line }

pub type Feedback =
  | quiet
  | puzzle_changed
  | empty_program
  | bad_nesting(BadNesting)
  | ran(Frozen<Verdict>)
  | hinted(Hint)

pub type Tone = neutral | good | bad

pub table Mark    | sign: Str | note: Str               | tone: Tone {
  in_order        | "•"       | ""                      | :good
  moved           | "→"       | "hint"                  | :neutral
  misnested       | "✗"       | "check the nesting"     | :bad
  crashed         | "✗"       | "stopped here"          | :bad
  said_wrong      | "✗"       | "first wrong output"    | :bad
  too_slow        | "✗"       | "too many steps"        | :bad
  endless         | "∞"       | "this loop was stopped" | :bad
  to_be_stopped   | "∞"       | "will be stopped"       | :bad
  maybe_endless   | "∞"       | "or this loop"          | :bad
  suspect         | "∞"       | "may be endless"        | :bad
  crashed_suspect | "∞"       | "stopped here"          | :bad
  inside_endless  | "┃"       | ""                      | :bad
}

// `shown` is the position of the example that the student is looking at.
pub fn Feedback.message(
  self,
  examples: [Example],
  shown: Size,
  detail: Detail = :full,
) -> (Text, Tone)? {
  match self {
    :quiet => none
    :puzzle_changed => ("This puzzle has changed since you saved it.", :neutral)
    :empty_program => ("Your program is empty. Add some of the spare lines first.", :neutral)
    :bad_nesting(bad) => ("Line {bad.row + 1} {bad.problem.message}.", :bad)
    :ran(verdict) if verdict.is_win() =>
      ("Solved! Every example passes. Press n for the next puzzle.", :good)
    :ran(verdict) if verdict.trials[shown].has_passed() =>
      ("This example passes, but another doesn't. Press e to see the next.", :neutral)
    :ran(verdict) =>
      (explain.failure(verdict.trials[shown], examples[shown].expected, detail), :bad)
    :hinted(hint) => (hint_message(hint), :neutral)
  }
}

fn hint_message(hint: Hint) -> Text {
  help: Text = match hint.help {
    :put_back(row) => "the author didn't use line {row + 1}, so it's back with the spares."
    :moved(from, to) => "line {from + 1} has moved to line {to + 1}."
    :placed(row) => "a spare line has come in as line {row + 1}."
    :should_nest(row, 0) => "line {row + 1} shouldn't be nested. Use ← to move it out."
    :should_nest(row, depth) =>
      "line {row + 1} should be nested {depth.with_noun("level", "levels")} deep. Use ← or →."
    :matches_author => "this is the author's program."
  }

  legend = if hint.run.is_empty() {
    ""
  } else {
    "\nThe lines marked • were already in the author's order."
  }

  "Hint: {help}{legend}"
}

pub fn Feedback.mark(self, lines: [Line], row: Size, shown: Size) -> Mark? {
  match self {
    :quiet | :puzzle_changed | :empty_program => none
    :bad_nesting(bad) => if bad.row == row { :misnested } else { none }
    :ran(verdict) => trial_mark(verdict.trials[shown], lines, row)
    :hinted(hint) => hint_mark(hint, row)
  }
}

fn trial_mark(trial: Trial, lines: [Line], row: Size) -> Mark? {
  if trial.first_wrong is some(at) and trial.outputs.get(at)?.row == row { return :said_wrong }

  // A `while`'s own test can make the number that's too large.
  if trial.ending.cause is :crashed(last, _) and last == row {
    return if trial.ending.suspects.has(row) { :crashed_suspect } else { :crashed }
  }

  loop_mark(trial.ending, lines, row)
}

// Marks the loops that an ending blames or suspects.
pub fn loop_mark(ending: Ending, lines: [Line], row: Size) -> Mark? {
  match ending.cause {
    :endless(blamed, _) if blamed == row => :endless
    :endless(_, _) if ending.suspects.has(row) => :maybe_endless
    _ if ending.suspects.has(row) => :suspect
    :too_slow(head) if head == row => :too_slow
    :endless(blamed, _) if blamed < row < program.block_end(lines, blamed) => :inside_endless
    else => none
  }
}

fn hint_mark(hint: Hint, row: Size) -> Mark? {
  match hint.help {
    :moved(_, to) | :placed(to) if to == row => :moved
    :should_nest(wrong, _) if wrong == row => :misnested
    else => if hint.kept_rows().has(row) { :in_order } else { none }
  }
}
