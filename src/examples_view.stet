// Draws a puzzle's examples beside what the student's program said on each.
import extra/term_ui as ui
import extra/tui { Run, Style }
import ./board_view
import ./judge { Example, Trial }
import ./machine { Value }
import ./play { Play }
import ./styles

const visible_examples = 4
const given_margin = 5  // For the pointer and the tick.
const elision = "… "

pub fn show(play: Play) {
  examples = play.puzzle.examples
  first = board_view.follow(0, play.example, examples.size, visible_examples)
  heading = board_view.with_hidden_lines("Given", first, examples.size, visible_examples)
  var widest = tui.display_width(heading)
  for example in examples { widest = max(widest, example.inputs.text().size) }

  ui.with_size(height: :fit, (columns, _) => {
    given_width = min(given_margin + widest + 2, columns / 3)
    values_width = max((columns - given_width) / 2 - 1, 0)
    ui.row(gap: 1, style: styles.muted, () => {
      ui.label(" ".repeat(given_margin) + heading, width: :fixed(given_width))
      ui.label("It should say", width: :fixed(values_width))
      ui.label("It said", width: :fixed(values_width))
    })

    for at in first..min(first + visible_examples, examples.size) {
      ui.row(gap: 1, () => {
        ui.styled_text(given(play, at), wraps: false, width: :fixed(given_width))
        if play.feedback is :ran(verdict) {
          comparison(examples[at], verdict.trials[at], values_width)
        } else {
          values_cell(examples[at].expected, 0, none, Style {}, values_width)
        }
      })
    }

    inputs = examples[play.example].inputs.text()
    if given_margin + inputs.size > given_width { styles.paragraph("Given: {inputs}") }
  })
}

fn given(play: Play, at: Size) -> List<Run> {
  mark = match play.feedback {
    :ran(verdict) if verdict.trials[at].has_passed() => Run { text: "✓ ", style: styles.good }
    :ran(_) => Run { text: "✗ ", style: styles.bad }
    else => Run { text: "  " }
  }

  pointer = Run { text: if at == play.example { " › " } else { "   " }, style: styles.accent }
  [pointer, mark, Run { text: play.puzzle.examples[at].inputs.text() }]
}

// Both cells start at the same output, which is late enough for the first wrong one to show.
fn comparison(example: Example, trial: Trial, width: Size) {
  wrong = trial.first_wrong
  said = trial.outputs.map(output => output.value)
  first = match wrong {
    some(at) => max(first_to_show(example.expected, at, width), first_to_show(said, at, width))
    none => 0
  }

  values_cell(example.expected, first, wrong, styles.wanted, width)
  values_cell(said, first, wrong, styles.wrong, width)
}

fn value_text(values: [Value], at: Size) -> Text { values.get(at)?.text() else "(nothing)" }

// Returns the earliest value to start from, so that the one at `last` fits between two elisions.
pub fn first_to_show(values: [Value], last: Size, width: Size) -> Size {
  var first = last, used = tui.display_width("{elision}{value_text(values, last)}{elision}")
  while first > 0 {
    used += tui.display_width("{values[first - 1]}, ")
    if used > width { break }
    first -= 1
  }

  first
}

pub fn values_cell(values: [Value], first: Size, marked: Size?, mark: Style, width: Size) {
  var runs: List<Run> = [Run { text: if first > 0 { elision } else { "" } }]
  shows_nothing = values.is_empty() or marked == values.size
  for at in first..values.size + Int(shows_nothing) {
    if at > first { runs.push(Run { text: ", ", style: styles.muted }) }
    runs.push(Run {
      text: value_text(values, at),
      style: if marked == at { mark } else { Style {} },
    })
  }

  ui.styled_text(runs, wraps: false, width: :fixed(width))
}
