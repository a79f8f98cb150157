// Draws a puzzle's examples beside what the student's program said on each.
import extra/term_ui as ui
import extra/tui { Run, Style }
import ./board_view
import ./judge { Example, Trial }
import ./machine { Value }
import ./play { Play }
import ./styles

const visible_examples = 4
const given_margin = 5  // For the pointer and the tick.
const elision = "… "

// Returns how many rows the table takes.
pub fn height(play: Play) -> Size { 1 + min(play.puzzle.examples.size, visible_examples) }

fn first_visible(play: Play) -> Size {
  board_view.follow(0, play.example, play.puzzle.examples.size, visible_examples)
}

fn given_heading(play: Play) -> Text {
  count = play.puzzle.examples.size
  board_view.with_hidden_lines("Given", first_visible(play), count, visible_examples)
}

fn given_column_width(play: Play, columns: Size) -> Size {
  var widest = tui.display_width(given_heading(play))
  for example in play.puzzle.examples { widest = max(widest, example.inputs.text().size) }
  min(given_margin + widest + 2, columns / 3)
}

pub fn show(play: Play, columns: Size) {
  examples = play.puzzle.examples
  first = first_visible(play)
  given_width = given_column_width(play, columns)
  values_width = max((columns - given_width) / 2 - 1, 0)
  ui.row(gap: 1, style: styles.muted, () => {
    ui.label(" ".repeat(given_margin) + given_heading(play), width: :fixed(given_width))
    ui.label("It should say", width: :fixed(values_width))
    ui.label("It said", width: :fixed(values_width))
  })

  for at in first..min(first + visible_examples, examples.size) {
    ui.row(gap: 1, () => {
      ui.styled_text(given(play, at), wraps: false, width: :fixed(given_width))
      if play.feedback is :ran(verdict) {
        comparison(examples[at], verdict.trials[at], values_width)
      } else {
        values_cell(examples[at].expected, 0, none, Style {}, values_width)
      }
    })
  }
}

// Spells out the chosen example's counters, if their column has cut them short.
pub fn long_inputs(play: Play, columns: Size) -> Text? {
  inputs = play.puzzle.examples[play.example].inputs.text()
  is_cut = given_margin + inputs.size > given_column_width(play, columns)
  if is_cut { "Given: {inputs}" } else { none }
}

fn given(play: Play, at: Size) -> List<Run> {
  mark = match play.feedback {
    :ran(verdict) if verdict.trials[at].has_passed() => Run { text: "✓ ", style: styles.good }
    :ran(_) => Run { text: "✗ ", style: styles.bad }
    else => Run { text: "  " }
  }

  pointer = Run { text: if at == play.example { " › " } else { "   " }, style: styles.accent }
  [pointer, mark, Run { text: play.puzzle.examples[at].inputs.text() }]
}

// Both cells start at the same output, which is late enough for the first wrong one to show.
fn comparison(example: Example, trial: Trial, width: Size) {
  wrong = trial.first_wrong
  said = trial.outputs.map(output => output.value)
  first = match wrong {
    some(at) => max(first_to_show(example.expected, at, width), first_to_show(said, at, width))
    none => 0
  }

  values_cell(example.expected, first, wrong, styles.wanted, width)
  values_cell(said, first, wrong, styles.wrong, width)
}

fn value_text(values: [Value], at: Size) -> Text { values.get(at)?.text() else "(nothing)" }

// Returns the earliest value to start from, so that the one at `last` fits between two elisions.
pub fn first_to_show(values: [Value], last: Size, width: Size) -> Size {
  var first = last, used = tui.display_width("{elision}{value_text(values, last)}{elision}")
  while first > 0 {
    used += tui.display_width("{values[first - 1]}, ")
    if used > width { break }
    first -= 1
  }

  first
}

pub fn values_cell(values: [Value], first: Size, marked: Size?, mark: Style, width: Size) {
  var runs: List<Run> = [Run { text: if first > 0 { elision } else { "" } }]
  shows_nothing = values.is_empty() or marked == values.size
  for at in first..values.size + Int(shows_nothing) {
    if at > first { runs.push(Run { text: ", ", style: styles.muted }) }
    runs.push(Run {
      text: value_text(values, at),
      style: if marked == at { mark } else { Style {} },
    })
  }

  ui.styled_text(runs, wraps: false, width: :fixed(width))
}
