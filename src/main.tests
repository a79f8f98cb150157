// These tests run the real main on a fake terminal. Time is simulated, so waiting takes no time.
import sockets { FakeSignals }
import system { FakeDisk, FakeEnv, FakeLog, FakeStdin, FakeStdout }
import unix { FakeTerminal }
import ./helpers { countdown_file, fix_file }

with Env = FakeEnv.new(),
  Fs, Disk, FileInfo, FileControl = FakeDisk.new(),
  Log = FakeLog.new(),
  Signals = FakeSignals.new(),
  Stdin = FakeStdin { input: [], stays_open: true },
  Stdout, Console = FakeStdout.new(),
  Terminal = FakeTerminal.new()

test "q quits, and the terminal is put back" {
  // If the q were lost, the program would rightly keep running.
  run_as_written()
  Stdin.after(1s, "\r")
  Stdin.after(2s, "qq")
  expect main() == 0 and Terminal.mode is :normal
  expect Stdout.out.contains("Spare lines")
}

test "Ctrl-C isn't a success" {
  run_as_written()
  Stdin.after(1s, "\x03")
  expect main() == 130
}

test "the terminal is put back after SIGTERM" {
  run_as_written()  // If the signal were lost, the program would rightly keep running.
  Signals.after(1s, :term)
  _ = main()
  expect Terminal.mode is :normal and Signals.exit_signal == :term
}

test "it says so if there's no terminal" {
  Terminal.attached = false
  expect main() == 1 and Log.lines.any(line => line.contains("can't use the terminal"))
}

fn write_file(path: Str, text: Str) { Fs.files[path] = copy text.bytes }

test "an instructor's puzzle comes before the built-in ones" {
  run_as_written()
  write_file("countdown.puzzle", countdown_file)
  Env.arguments = ["countdown.puzzle"]
  Stdin.after(1s, "q")
  expect main() == 0
  (before, after) = Stdout.out.cut_bytes("Countdown")
  expect not before.contains("Pizza") and after?.contains("Pizza") == true
}

test "--check reads a folder's text files, and needs no terminal" {
  Terminal.attached = false
  for name in ["a.txt", "B.TXT"] {
    write_file("week/{name}", countdown_file.replace("Countdown", name))
  }

  for name in ["._a.txt", "notes.md"] { write_file("week/{name}", "not a puzzle") }
  Env.arguments = ["--check", "week"]
  expect main() == 0 and Stdout.out == "2 puzzles ready to play.\n"
}

test "a subfolder is passed over, whatever its name" {
  write_file("week/a.txt", countdown_file)
  write_file("week/{each("old.txt", "OLD.TXT", "old", "0.txt/deeper.txt")}/b.txt", "not a puzzle")
  Env.arguments = ["--check", "week"]
  expect main() == 0 and Stdout.out == "1 puzzle ready to play.\n"
}

test "a subfolder doesn't count as a folder's text file" {
  write_file("week/old.txt/a.txt", countdown_file)
  Env.arguments = ["--check", "week"]
  expect main() == 1 and Log.lines == ["scrambled: week: this folder has no .txt files"]
}

fn counting_file(top: Int) -> Text {
  "title: a\ngoal: b\nsolution:\n while n < {top}\n  add 1 to n\n say n\nexamples: n = 0 -> {top}"
}

test "a solution that counts too far is refused, and the limit is given" {
  write_file("a.txt", counting_file(60_000))
  Env.arguments = ["--check", "a.txt"]
  expect main() == 1 and Log.lines[0].ends_with(". A solution has to finish in 100,000 steps.")
  write_file("a.txt", counting_file(40_000))
  expect main() == 0
}

test "every bad file is reported, and the game doesn't start" {
  write_file("week/a.txt", countdown_file.replace("from n", "to n"))
  write_file("week/b.txt", countdown_file)
  write_file("week/c.txt", "")
  write_file("other/notes.md", "")
  Env.arguments = ["week", "other", "gone.txt"]
  expect main() == 1 and Stdout.out.is_empty()
  expect Log.lines == [
    "scrambled: week/a.txt:7: expected `from`, but found `to`",
    "scrambled: week/c.txt: `title:` is missing or empty",
    "scrambled: other: this folder has no .txt files",
    "scrambled: gone.txt: no such file or folder",
  ]
}

test "a puzzle with a built-in one's title is refused" {
  write_file("a.txt", countdown_file.replace("Countdown", "Liftoff"))
  Env.arguments = if each(true, false) { ["--check", "a.txt"] } else { ["a.txt"] }
  expect main() == 1 and Stdout.out.is_empty()
  expect Log.lines == [`scrambled: a.txt: a built-in puzzle already has the title "Liftoff"`]
}

test "two of an instructor's puzzles with one title are refused" {
  for name in ["a.txt", "week/b.txt"] { write_file(name, countdown_file) }
  Env.arguments = ["--check", "a.txt", "week"]
  expect main() == 1 and Stdout.out.is_empty()
  expect Log.lines == [`scrambled: week/b.txt: a.txt already has the title "Countdown"`]
}

test "--check accepts a start that's badly nested or never ends" {
  write_file("fix.txt", fix_file(each("while n > 0", "set t to 0|while n > 0|  add n to t|say t")))
  Env.arguments = ["--check", "fix.txt"]
  expect main() == 0 and Stdout.out == "1 puzzle ready to play.\n"
}

test "--check refuses a start that a student couldn't arrange, or that passes" {
  (start, complaint) = each(
    ("say n", "15: this line isn't in the solution or the decoys"),
    ("say t|say t", "16: the solution and the decoys have no more copies of this line"),
    (
      "set t to 0|  while n > 0|    say t",
      "17: this line is nested deeper than a student could nest it",
    ),
    (helpers.total_solution, "15: the start already passes every example"),
  )

  write_file("fix.txt", fix_file(start))
  Env.arguments = ["--check", "fix.txt"]
  expect main() == 1 and Log.lines == ["scrambled: fix.txt:{complaint}"]
}
