// Puts what went wrong into words for a beginner. People count lines and outputs from 1.
import unicode
import ./counters { Counters }
import ./judge { Trial }
import ./machine { Ending, Value }

// A brief message shortens the values and counters that it quotes, but keeps all of its sentences.
pub type Detail = full | brief

const brief_width = 16

fn Detail.quote(self, text: Str) -> Text {
  if self is :brief { unicode.truncate(text, brief_width) } else { text }
}

// Returns none if the program just finished.
fn bad_ending(ending: Ending, last: Counters, detail: Detail) -> Text? {
  state = if last.values.is_empty() { "" } else { " ({detail.quote(last.text())})" }
  cause: Text = match ending.cause {
    :finished => return none
    :crashed(row, :no_value(name)) =>
      "Line {row + 1} uses {detail.quote(name)} before it has a value."
    :crashed(row, :divided_by_zero) => "Line {row + 1} divides by zero{state}."
    :crashed(row, :too_large) => too_large(row)
    :endless(row, :repeats_itself) =>
      "Endless loop on line {row + 1}: it comes round to the same counters{state}."
    :endless(row, :out_of_steps) =>
      "The loop on line {row + 1} seems endless: it was still going when it was stopped{state}."
    :endless(row, :overflowed) =>
      "The loop on line {row + 1} seems endless: it went on until a number got too large."
    :too_slow(row) => "The loop on line {row + 1} takes too many steps, so the program was stopped."
  }

  with_suspects(cause, ending)
}

// Says, ahead of time, why a run will be stopped. Only an ending that names a loop has a warning.
pub fn warning(ending: Ending) -> Text? {
  cause: Text = match ending.cause {
    :endless(row, :repeats_itself) => "The loop on line {row + 1} is endless."
    :endless(row, _) => "The loop on line {row + 1} seems endless."
    :too_slow(row) => "The loop on line {row + 1} takes too many steps."
    :crashed(row, :too_large) if not ending.suspects.is_empty() => too_large(row)
    :finished | :crashed(_, _) => return none
  }

  "This run will be stopped. {with_suspects(cause, ending)}"
}

fn too_large(row: Size) -> Text { "Line {row + 1} makes a number that's too large." }

// Follows the sentence about the cause with one that names the suspects, apart from a blamed one.
fn with_suspects(cause: Str, ending: Ending) -> Text {
  if ending.cause is :endless(blamed, _) {
    others = line_numbers(ending.suspects.filter(row => row != blamed)) else return cause
    return "{cause} It may instead be the loop on line {others}."
  }

  all = line_numbers(ending.suspects) else return cause
  "{cause} The loop on line {all} may be endless."
}

// Returns a choice such as "1, 3 or 5", or none if there are no rows.
fn line_numbers(rows: [Size]) -> Text? {
  last = try rows.last()
  earlier = rows[..rows.size - 1].map(row => "{row + 1}").join(", ")
  if earlier.is_empty() { "{last + 1}" } else { "{earlier} or {last + 1}" }
}

fn wrong_output(trial: Trial, expected: [Value], detail: Detail) -> Text? {
  at = try trial.first_wrong
  said = trial.outputs.get(at)
      .map(output => "line {output.row + 1} said {detail.quote(output.value.text())}")
    else "it never came"
  wanted = expected.get(at) else return "Output {at + 1} is one too many: {said}."
  "Output {at + 1} should be {detail.quote(wanted.text())}, but {said}."
}

pub fn failure(trial: Trial, expected: [Value], detail: Detail = :full) -> Text {
  var sentences = List<Text>()
  if wrong_output(trial, expected, detail) is some(sentence) { sentences.push(sentence) }
  if bad_ending(trial.ending, trial.counters, detail) is some(sentence) { sentences.push(sentence) }
  sentences.join(" ")
}
