// Puts what went wrong into words for a beginner. People count lines and outputs from 1.
import unicode
import ./counters { Counters }
import ./judge { Trial }
import ./machine { Ending, Value }

// A brief message shortens the values and counters that it quotes, but keeps all of its sentences.
pub type Detail = full | brief

const brief_width = 16

fn Detail.quote(self, text: Str) -> Text {
  if self is :brief { unicode.truncate(text, brief_width) } else { text }
}

// Returns none if the program just finished.
fn bad_ending(ending: Ending, last: Counters, detail: Detail) -> Text? {
  state = if last.values.is_empty() { "" } else { " ({detail.quote(last.text())})" }
  match ending {
    :finished => none
    :crashed(row, :no_value(name), _) =>
      "Line {row + 1} uses {detail.quote(name)} before it has a value."
    :crashed(row, :divided_by_zero, _) => "Line {row + 1} divides by zero{state}."
    :crashed(row, :too_large, suspects) => too_large(row, suspects)
    :stopped(row, :repeats_itself, _) =>
      "Endless loop on line {row + 1}: it comes round to the same counters{state}."
    :stopped(row, :out_of_steps, others) =>
      "The loop on line {row + 1} seems endless: it was still going when it was stopped{state}."
        + other_loops(others)
    :stopped(row, :overflowed, others) =>
      "The loop on line {row + 1} seems endless: it went on until a number got too large."
        + other_loops(others)
    :too_slow(row, suspects) =>
      "The loop on line {row + 1} takes too many steps, so the program was stopped."
        + suspected_loops(suspects)
  }
}

// Says, ahead of time, why a run will be stopped.
pub fn warning(ending: Ending) -> Text {
  reason: Text = match ending {
    :stopped(row, :repeats_itself, _) => "The loop on line {row + 1} is endless."
    :stopped(row, _, others) => "The loop on line {row + 1} seems endless.{other_loops(others)}"
    :too_slow(row, suspects) =>
      "The loop on line {row + 1} takes too many steps.{suspected_loops(suspects)}"
    :crashed(row, :too_large, suspects) => too_large(row, suspects)
    :finished | :crashed(_, _, _) => panic("only a run that will be stopped has a warning")
  }

  "This run will be stopped. {reason}"
}

fn too_large(row: Size, suspects: [Size]) -> Text {
  "Line {row + 1} makes a number that's too large.{suspected_loops(suspects)}"
}

// Returns the sentence that follows a guess, with a space before it.
fn other_loops(rows: [Size]) -> Text {
  numbers = line_numbers(rows) else return ""
  " It may instead be the loop on line {numbers}."
}

// Returns the sentence that follows a message which blames no `while`, with a space before it.
fn suspected_loops(rows: [Size]) -> Text {
  numbers = line_numbers(rows) else return ""
  " The loop on line {numbers} may be endless."
}

// Returns a choice such as "1, 3 or 5", or none if there are no rows.
fn line_numbers(rows: [Size]) -> Text? {
  last = try rows.last()
  earlier = rows[..rows.size - 1].map(row => "{row + 1}").join(", ")
  if earlier.is_empty() { "{last + 1}" } else { "{earlier} or {last + 1}" }
}

fn wrong_output(trial: Trial, expected: [Value], detail: Detail) -> Text? {
  at = try trial.first_wrong
  said = trial.outputs.get(at)
      .map(output => "line {output.row + 1} said {detail.quote(output.value.text())}")
    else "it never came"
  wanted = expected.get(at) else return "Output {at + 1} is one too many: {said}."
  "Output {at + 1} should be {detail.quote(wanted.text())}, but {said}."
}

pub fn failure(trial: Trial, expected: [Value], detail: Detail = :full) -> Text {
  var sentences = List<Text>()
  if wrong_output(trial, expected, detail) is some(sentence) { sentences.push(sentence) }
  if bad_ending(trial.ending, trial.counters, detail) is some(sentence) { sentences.push(sentence) }
  sentences.join(" ")
}
