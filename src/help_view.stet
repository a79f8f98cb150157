// One screen with all of the keys and all of the language.
import extra/term_ui as ui
import ./styles

const keys: List<(Text, Text)> = [
  ("↑ ↓   Tab", "choose a line, and switch sides"),
  ("Enter", "add a spare line, or pick up and drop one of yours"),
  ("Space", "pick up any line to drag with ↑ ↓. Or use the mouse"),
  ("← →", "nest the line marked › less or more"),
  ("x   c   s   u", "remove that line, clear the program, start over, undo"),
  ("r   h", "run on all the examples, get a hint"),
  ("e   w", "choose an example, watch it run line by line"),
  ("g", "read the whole goal and every example"),
  ("n   q", "go to the next puzzle, go back"),
]

const language: List<(Text, Text)> = [
  ("set x to 5", "gives the counter x a value"),
  ("add 1 to x", "makes it bigger. There's also: subtract 1 from x"),
  (`say x   say "hi"`, "outputs a number, or some words"),
  ("repeat x times", "runs the lines nested under it that many times"),
  ("while x > 0", "runs them again and again, as long as the test is true"),
  ("if x = 0", "runs them once, if the test is true"),
  ("else if x < 0   else", "run only if the tests before them weren't true"),
  ("+ - * / mod", "/ rounds down, and mod is what's left over"),
  ("= != < <= > >=", `compare two numbers. != means "isn't equal to"`),
]

pub fn show(status: Str) {
  styles.title_bar("How to play", status)
  ui.scroll("help", () => {
    section("Keys", keys)
    section("The language", language)
  })

  styles.key_bar([("q", "back")])
}

fn section(title: Str, entries: [(Text, Text)]) {
  ui.panel(
    title,
    border_style: styles.muted,
    () => for (term, meaning) in entries {
      ui.row(() => {
        ui.label(" {term}", style: styles.accent, width: :fixed(23))
        ui.text(meaning, width: :fill)
      })
    },
  )
}
