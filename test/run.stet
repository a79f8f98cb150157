// Plays an instructor's puzzle in the built program, PROGRAM, on a terminal of its own. The puzzle
// is far larger than any real one, and the first attempt uses up all of its steps on every example.
// Then it saves work on that puzzle, kills the game, and reports on a large class. Last, it
// mends a long start that uses up all of its steps on every example.
import exec
import io
import net
import settings
import tasks
import extra/tui

// Plays the program's output on `screen`, which is a terminal emulator, until that shows `text`.
fn wait_for(terminal: net.Conn, edit screen: tui.Pane, text: Str) {
  while not screen.frame(0).text().contains(text) {
    output = tasks.limit_waits(10s, () => terminal.next()) catch _ { none }
    _ = screen.push(output else panic("it didn't show {text}, but {screen.frame(0).text()}"))
  }
}

const additions = 300

fn large_puzzle() -> Text {
  var text = "title: Long sum\ngoal: {"Add them up. ".repeat(100)}"
  text.add("\nsolution:\n  while n > 0\n    subtract 1 from n\n")
  for amount in 1..=additions { text.add("  add {amount} to n\n") }
  text.add("  say n\nexamples:\n")
  for n in 1..=10 { text.add("  n = {n} -> {additions * (additions + 1) / 2}\n") }
  text
}

// Its example expects as many outputs as a solution's steps allow.
fn talkative_puzzle() -> Text {
  "title: Sevens\ngoal: {"Say them. ".repeat(10_000)}"
    + "\nsolution:\n  repeat 49999 times\n    say 7\n  say \"enough\""
    + "\nexamples: -> {"7, ".repeat(49_999)}\"enough\""
}

fn on_terminal() -> exec.Start {
  exec.Start {
    input: :terminal,
    output: :terminal,
    rows: 24,
    columns: 80,
    input_permit: exec.any_input(),
  }
}

fn save_and_report() {
  program = settings.text("PROGRAM") else panic("PROGRAM isn't set")
  io.make_folders("class")
  :started(first) =
    exec.start("{program} --save class/ann.save week", on_terminal()) else panic("it didn't start")
  terminal = Exec.stream(first, :input) else panic("it has no terminal")
  var screen = tui.Pane.new(80, 24, 0)
  wait_for(terminal, edit screen, "0 of 14 solved")
  terminal.add("\r{"h".repeat(additions + 3)}r".bytes)
  wait_for(terminal, edit screen, "Solved!")
  second = exec.run("{program} --save class/ann.save")
  if second.code() != 1 or not second.error.contains("in use") { panic("a second game got in") }

  // The folder goes away and comes back, as a memory stick might.
  io.rename("class", "away")
  terminal.add("nh".bytes)
  wait_for(terminal, edit screen, "1 hint  not saved")
  io.rename("away", "class")
  terminal.add("h".bytes)
  wait_for(terminal, edit screen, "2 hints")
  _ = exec.stop(first, :kill, 1s)

  :started(next) = exec.start("{program} --save class/ann.save week", on_terminal())
    else panic("it didn't start again")
  var menu = tui.Pane.new(80, 24, 0)
  wait_for(Exec.stream(next, :input) else panic("it has no terminal"), edit menu, "Sevens  started")

  var rows = "student,puzzle,status,hints\n"
  for number in 0..=500 {
    student: Text = if number == 0 { "ann" } else { "s{number.zero_pad(3)}" }
    if number > 0 {
      io.copy_file("class/ann.save", "class/{student}.save", durable: false)
    }

    rows.add("{student},Long sum,solved,{additions + 3}\n{student},Sevens,started,2\n")
  }

  if exec.output("{program} --report class week") != rows { panic("the report is wrong") }
  _ = take next
}

// The start has all of the solution but the body of its loop, where it has the first addition.
fn play_from_start() {
  var text = large_puzzle() + "start:\n  while n > 0\n    add 1 to n\n"
  for amount in 2..=additions { text.add("  add {amount} to n\n") }
  io.save("started.txt", text + "  say n\n")
  program = settings.text("PROGRAM") else panic("PROGRAM isn't set")
  :started(child) = exec.start("{program} started.txt", on_terminal()) else panic("it didn't start")
  terminal = Exec.stream(child, :input) else panic("it has no terminal")
  var screen = tui.Pane.new(80, 24, 0)
  wait_for(terminal, edit screen, "1. Long sum")
  for (keys, shown) in [
    ("\rr", "The loop on line 1 seems endless"),
    ("hh\x1b[Dr", "Solved!"),
    ("cs", "2   │   add 1 to n"),
    ("uu", "2   │   subtract 1 from n"),
  ] {
    terminal.add(keys.bytes)
    wait_for(terminal, edit screen, shown)
  }

  _ = take child
}

fn main() {
  io.make_folders("week/old.txt")
  io.save("week/large.txt", large_puzzle())
  io.save("week/talkative.txt", talkative_puzzle())
  program = settings.program("PROGRAM") else panic("PROGRAM isn't set")
  :started(child) = exec.start("{program} week", on_terminal()) else panic("it didn't start")
  terminal = Exec.stream(child, :input) else panic("it has no terminal")
  var screen = tui.Pane.new(80, 24, 0)
  wait_for(terminal, edit screen, "1. Long sum")

  // Three hints bring in three lines. Then `add 1 to n` takes the place of the loop's body.
  terminal.add("\rhhh\x1b[C\t\x1b[Axr".bytes)
  wait_for(terminal, edit screen, "The loop on line 1 seems endless")
  wait_for(terminal, edit screen, "… (g for more)")
  terminal.add("w{"\x1b[C".repeat(48)} ".bytes)
  wait_for(terminal, edit screen, "Step 50: line 2 runs next. This run will be stopped.")
  terminal.add("quu{"h".repeat(additions)}r".bytes)
  wait_for(terminal, edit screen, "Solved!")

  // The End key goes to the bottom of the goal's page.
  terminal.add("ng\x1b[B\x1b[F".bytes)
  wait_for(terminal, edit screen, `7, "enough"`)
  terminal.add("qqq".bytes)

  // Read to the end, since it can't end while the terminal's buffer is full.
  while tasks.limit_waits(10s, () => terminal.next()) is not none {}
  if not exec.wait_for_end(child) is :exited(0) { panic("it didn't end cleanly") }
  save_and_report()
  play_from_start()
}
