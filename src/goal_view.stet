// A page with a puzzle's whole goal and all of its examples. Nothing on it is cut.
import extra/term_ui as ui
import ./judge { Example }
import ./puzzle { Puzzle }
import ./styles

pub fn show(puzzle: Puzzle) {
  ui.scroll_list("goal", 1 + puzzle.examples.size, at => {
    if at == 0 { styles.paragraph(puzzle.goal) } else { example(puzzle.examples[at - 1], at) }
  })

  styles.key_bar([("↑↓", "scroll"), ("q", "back")])
}

fn example(shown: Example, number: Size) {
  given: Text = if shown.inputs.values.is_empty() { "It" } else { "Given {shown.inputs}, it" }
  outputs = shown.expected.map(value => value.text()).join(", ")
  ui.column(padding: (1, 0), () => {
    ui.label("")
    ui.text("Example {number}. {given} should say:", style: styles.accent)
    ui.text(if outputs.is_empty() { "(nothing)" } else { outputs })
  })
}
