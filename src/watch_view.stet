// The screen on which a program runs line by line.
import extra/term_ui as ui
import extra/tui { Run, Style }
import ./board_view
import ./examples_view
import ./explain { Detail }
import ./feedback { Mark, Tone }
import ./fitting
import ./judge
import ./machine { Machine, Value }
import ./styles
import ./watch { Watch }

const step_time = 600ms

const output_rows = 2

// `room` is how many rows there are for what goes under the panels.
pub fn show(edit watch: Watch, columns: Size, room: Int) {
  ui.with_size((_, rows) => ui.row(height: :fill, () => {
    counters_panel(watch.machine)
    program_panel(watch, max(rows - 2, 1))
  }))

  outputs(watch)
  fits = output_rows + fitting.height(progress(watch, :full).0, columns) <= room
  (message, tone) = progress(watch, if fits { :full } else { :brief })
  styles.message_area(message, tone)
  pause = if watch.is_paused { "play" } else { "pause" }
  styles.key_bar([("Space", pause), ("→", "step"), ("←", "step back"), ("q", "back to the puzzle")])

  if not watch.is_paused and watch.machine.ending is none and ui.every("step", step_time) {
    watch.play_on()
  }

  if ui.is_pressed(:char(' ')) { watch.is_paused = not watch.is_paused }
  if ui.is_pressed(:right) {
    watch.is_paused = true
    watch.step()
  }

  if ui.is_pressed(:left) {
    watch.is_paused = true
    watch.step_back()
  }
}

fn counters_panel(machine: Machine) {
  ui.panel("Counters", width: :percent(40), padding: (1, 0), border_style: styles.muted, () => {
    for name, value in machine.counters.values { ui.label("{name} = {value}") }
  })
}

fn program_panel(watch: Watch, height: Size) {
  machine = watch.machine
  lines = machine.program.lines
  first = board_view.follow(0, machine.row, lines.size, height)
  title = board_view.with_hidden_lines("Your program, running", first, lines.size, height)
  ui.panel(title, width: :fill, border_style: styles.accent, () => {
    for row in first..min(first + height, lines.size) {
      is_next = row == machine.row
      pointer = Run { text: if is_next { "› " } else { "  " }, style: styles.accent }
      highlight: Style? = if is_next { Style { reverse: true } } else { none }
      (sign, note) = styles.sign_and_note(line_mark(watch, row))
      styles.code_line([sign, styles.line_number(row), pointer], lines[row], highlight, note)
    }
  })
}

fn line_mark(watch: Watch, row: Size) -> Mark? {
  lines = watch.machine.program.lines
  if watch.machine.ending is some(ending) {
    return feedback.ending_mark(ending, lines, row, :after_watch)
  }

  warning = try watch.due_warning()
  feedback.ending_mark(warning.ending, lines, row, :during_watch)
}

fn outputs(watch: Watch) {
  said = watch.machine.outputs.map(output => output.value)
  difference = judge.first_difference(watch.machine.outputs, watch.example.expected)
  wrong = judge.first_wrong_output(watch.machine, watch.example.expected)
  output_row("It should say", watch.example.expected, difference, styles.wanted)
  output_row("It has said", said, wrong, styles.wrong)
}

// Keeps the marked value in sight, or else the last.
fn output_row(title: Str, values: [Value], marked: Size?, mark: Style) {
  ui.row(padding: (1, 0), () => {
    ui.label(title, style: styles.muted, width: :fixed(15))
    ui.with_size(height: :fixed(1), (columns, _) => {
      first = examples_view.first_to_show(values, marked else max(values.size - 1, 0), columns)
      examples_view.values_cell(values, first, marked, mark, columns)
    })
  })
}

fn progress(watch: Watch, detail: Detail) -> (Text, Tone) {
  if watch.machine.ending is none {
    next = "Step {watch.next_step()}: line {watch.machine.row + 1} runs next."
    warning = watch.due_warning() else return (next, :neutral)
    return ("{next} {warning.message}", :bad)
  }

  trial = judge.Trial.new(watch.machine, watch.example.expected)
  if trial.has_passed() { return ("Finished. This example passes.", :good) }
  (explain.failure(trial, watch.example.expected, detail), :bad)
}
