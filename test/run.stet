// Plays the built program, PROGRAM, on a terminal of its own, with puzzles that are far larger than
// any real one.
import exec
import io
import net
import settings
import system
import tasks
import extra/tui

const up = "\x1b[A"
const down = "\x1b[B"
const right = "\x1b[C"
const left = "\x1b[D"
const end = "\x1b[F"

fn program() -> system.Setting { settings.text("PROGRAM") else panic("PROGRAM isn't set") }

// `screen` is a terminal emulator, on which the game's output is played.
type Game { child: exec.Child, terminal: net.ConnId, screen: tui.Pane }

fn Game.new(command: exec.Command) -> Game {
  on_terminal = exec.Start {
    input: :terminal,
    output: :terminal,
    rows: 24,
    columns: 80,
    input_permit: exec.any_input(),
  }

  :started(child) = exec.start(command, on_terminal) else panic("it didn't start")
  terminal = Exec.stream(child, :input) else panic("it has no terminal")
  Game { child, terminal, screen: tui.Pane.new(80, 24, 0) }
}

fn Game.wait_for(edit self, text: Str) {
  while not @screen.frame(0).text().contains(text) {
    output = tasks.limit_waits(10s, () => @terminal.next()) catch _ { none }
    _ = @screen.push(output else panic("it didn't show {text}, but {@screen.frame(0).text()}"))
  }
}

fn Game.press(edit self, keys: Str, until: Str) {
  @terminal.add(keys.bytes)
  @wait_for(until)
}

fn Game.quit_by(self, keys: Str) {
  @terminal.add(keys.bytes)

  // Read to the end, since it can't end while the terminal's buffer is full.
  while tasks.limit_waits(10s, () => @terminal.next()) is not none {}
  if not exec.wait_for_end(@child) is :exited(0) { panic("it didn't end cleanly") }
}

const additions = 300

fn large_puzzle() -> Text {
  var text = "title: Long sum\ngoal: {"Add them up. ".repeat(100)}"
  text.add("\nsolution:\n  while n > 0\n    subtract 1 from n\n")
  for amount in 1..=additions { text.add("  add {amount} to n\n") }
  text.add("  say n\nexamples:\n")
  for n in 1..=10 { text.add("  n = {n} -> {additions * (additions + 1) / 2}\n") }
  text
}

// Its example expects as many outputs as a solution's steps allow.
fn talkative_puzzle() -> Text {
  "title: Sevens\ngoal: {"Say them. ".repeat(10_000)}"
    + "\nsolution:\n  repeat 49999 times\n    say 7\n  say \"enough\""
    + "\nexamples: -> {"7, ".repeat(49_999)}\"enough\""
}

// The first attempt uses up all of its steps on every example.
fn play_large_puzzles() {
  var game = Game("{program()} week")
  game.wait_for("1. Long sum")

  // Three hints bring in three lines. Then `add 1 to n` takes the place of the loop's body.
  game.press("\rhhh{right}\t{up}xr", until: "The loop on line 1 seems endless")
  game.wait_for("… (g for more)")
  game.press("w{right.repeat(48)} ", until: "Step 50: line 2 runs next. This run will be stopped.")
  game.press("quu{"h".repeat(additions)}r", until: "Solved!")
  game.press("ng{down}{end}", until: `7, "enough"`)
  game.quit_by("qqq")
}

fn save_and_kill() {
  io.make_folders("class")
  var first = Game("{program()} --save class/ann.save week")
  first.wait_for("0 of 14 solved")
  first.press("\r{"h".repeat(additions + 3)}r", until: "Solved!")
  second = exec.run("{program()} --save class/ann.save")
  if second.code() != 1 or not second.error.contains("in use") { panic("a second game got in") }

  // The folder goes away and comes back, as a memory stick might.
  io.rename("class", "away")
  first.press("nh", until: "1 hint  not saved")
  io.rename("away", "class")
  first.press("h", until: "2 hints")
  _ = exec.stop(first.child, :kill, 1s)
}

// The class has copies of the file that `save_and_kill` left. Its owner is playing again.
fn report_on_large_class() {
  var game = Game("{program()} --save class/ann.save week")
  game.wait_for("Sevens  started")

  var rows = "student,puzzle,status,hints\n"
  for number in 0..=500 {
    student: Text = if number == 0 { "ann" } else { "s{number.zero_pad(3)}" }
    if number > 0 {
      io.copy_file("class/ann.save", "class/{student}.save", durable: false)
    }

    rows.add("{student},Long sum,solved,{additions + 3}\n{student},Sevens,started,2\n")
  }

  if exec.output("{program()} --report class week") != rows { panic("the report is wrong") }
  game.quit_by("q")
}

// The start has all of the solution but the body of its loop, where it has the first addition. So
// it uses up all of its steps on every example.
fn mend_long_start() {
  var text = large_puzzle() + "start:\n  while n > 0\n    add 1 to n\n"
  for amount in 2..=additions { text.add("  add {amount} to n\n") }
  io.save("started.txt", text + "  say n\n")

  var game = Game("{program()} started.txt")
  game.wait_for("1. Long sum")
  game.press("\rr", until: "The loop on line 1 seems endless")
  game.press("hh{left}r", until: "Solved!")
  game.press("cs", until: "2   │   add 1 to n")
  game.press("uu", until: "2   │   subtract 1 from n")
  game.quit_by("qq")
}

fn main() {
  io.make_folders("week/old.txt")  // A subfolder is passed over, whatever its name.
  io.save("week/large.txt", large_puzzle())
  io.save("week/talkative.txt", talkative_puzzle())

  play_large_puzzles()
  save_and_kill()
  report_on_large_class()
  mend_long_start()
}
