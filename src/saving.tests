// These tests run whole games, each on a terminal of its own, on one simulated machine.
import tasks
import extra/tui
import server/scenarios {
  CommandResult, HostProcess, becomes_true, read_file_bytes, run_command, set_disk_fault,
  start_command, write_file,
}
import ./helpers { fix_file, lines_of, stricter_twice_file, twice_file }
import ./main
import ./ui_tests/keys { down, home, right, up }
import ./ui_tests/screens { has_row, program_on, spares_on }

const changed = "This puzzle has changed since you saved it."

type Game { process: HostProcess }

fn Game.new(arguments: Str) -> Game {
  game = Game { process: start_command(arguments, has_terminal: true) }
  expect becomes_true(5s, () => game.screen().contains("Scrambled Program Puzzles"))
  game
}

fn Game.screen(self) -> Text {
  var pane = tui.Pane.new(80, 24, 0)
  _ = pane.push(@process.terminal_output().bytes)
  pane.frame(0).text()
}

// Returns the screen's text after the keys.
fn Game.press(self, keys: Str) -> Text {
  @process.type_text(keys)
  scenarios.wait(1s)
  @screen()
}

// Opens the puzzle that has this number on the menu.
fn Game.open(self, number: Int) -> Text { @press("{home}{down.repeat(number - 1)}\r") }

fn Game.spares(self) -> List<Text> { spares_on(@screen()) }

fn Game.add(self, line: Str) {
  at = @spares().find(line) else panic("no such spare")
  _ = @press("{up.repeat(9)}{down.repeat(at)}\r")
}

fn Game.win(self, number: Int, lines: [Str]) {
  _ = @open(number)
  for line in lines { @add(line) }
  expect @press("r").contains("Solved!")
}

// Quits from a puzzle, and returns the exit code.
fn Game.quit(self) -> Int? {
  @process.type_text("qq")
  @process.wait_for_exit(5s)
}

fn scene(f: fn()) {
  scenarios.run(main.main, autostart: false, files: [("twice.txt", twice_file)], f)
}

const pizza: [Str] = ["set bill to pizzas * 8", "add 3 to bill", "say bill"]

fn play_as_ann(file: Str) {
  game = Game("--save {file}")
  game.win(1, pizza)
  _ = game.press("cq")
  _ = game.open(4)
  _ = game.press("h")
  game.add("say n")
  _ = game.press(right)
  expect game.quit() == 0
}

fn play_as_bo(file: Str) {
  first = Game("--save {file} twice.txt")
  first.win(1, ["set m to n + 2", "say m"])
  expect first.quit() == 0
  second = Game("--save {file}")
  second.win(1, pizza)
  expect second.quit() == 0
}

test "programs, ticks and hints are as they were left, but only with --save" with scenarios {
  scene(() => {
    play_as_ann("ann.save")
    game = Game("--save ann.save")
    menu = game.screen()
    expect menu.contains("1 of 12 solved") and has_row(menu, "1. Pizza night ✓")
    expect has_row(menu, "4. Liftoff  started") and has_row(menu, "2. Knock knock")
    expect game.press("\r").lines()[0].trim() == "2. Knock knock"
    _ = game.press("q")
    liftoff = game.open(4)
    expect liftoff.contains("1 › while n > 0") and liftoff.contains("2   │   say n")
    expect game.spares().size == 4 and liftoff.contains("1 hint") and not liftoff.contains(changed)
    expect game.press("u") == liftoff and game.quit() == 0
    expect Game("").screen().contains("0 of 12 solved")
  })
}

test "a second game is refused, and a killed one loses nothing and frees its file" with scenarios {
  scene(() => {
    first = Game("--save ann.save")
    _ = first.open(6)
    for line in ["if score >= 90", `say "gold"`] {
      second = run_command("--save ann.save")
      expect second.exit_code == 1
      expect second.stderr == "scrambled: ann.save: it's in use by another game\n"
      first.add(line)
    }

    first.process.signal(:kill)
    medals = Game("--save ann.save").open(6)
    expect medals.contains("1 › if score >= 90") and medals.contains(`2   say "gold"`)
  })
}

test "work on a puzzle that isn't offered stays in the file" with scenarios {
  scene(() => {
    play_as_bo("bo.save")
    game = Game("--save bo.save twice.txt")
    expect game.screen().contains("2 of 13 solved")
    twice = game.open(1)
    expect twice.contains("1 › set m to n + 2") and twice.contains("2   say m")
  })
}

test "undoing a puzzle's edit brings its tick back, even if its work was changed" with scenarios {
  is_changed = each(false, true)
  scene(() => {
    play_as_bo("bo.save")
    write_file("twice.txt", stricter_twice_file)
    game = Game("--save bo.save twice.txt")
    expect has_row(game.screen(), "1. Twice  started")
    twice = game.open(1)
    expect twice.contains("1 › set m to n + 2") and twice.contains("2   say m")
    expect twice.contains(changed)

    // The hint is on another puzzle, so that the file is written either way.
    _ = game.press(if is_changed { "xunh" } else { "r\t{down}  unh" })
    expect game.quit() == 0
    write_file("twice.txt", twice_file)
    menu = Game("--save bo.save twice.txt").screen()
    expect has_row(menu, "1. Twice ✓")
    expect has_row(menu, "3. Knock knock  started")
  })
}

test "a win by the author's lines outlasts clearing them, and a new example" with scenarios {
  scene(() => {
    game = Game("--save a.save twice.txt")
    game.win(1, ["set m to n * 2", "say m"])
    _ = game.press("c")
    expect game.quit() == 0
    for file in [stricter_twice_file, twice_file] {
      write_file("twice.txt", file)
      again = Game("--save a.save twice.txt")
      expect has_row(again.screen(), "1. Twice ✓") and not again.open(1).contains(changed)
      expect again.quit() == 0
    }
  })
}

test "a line that was taken out of a puzzle takes its tick with it" with scenarios {
  scene(() => {
    play_as_bo("bo.save")
    write_file("twice.txt", twice_file.replace("set m to n + 2", ""))
    game = Game("--save bo.save twice.txt")
    expect has_row(game.screen(), "1. Twice  started")
    twice = game.open(1)
    expect twice.contains("1 › say m") and twice.contains(changed)
    expect game.spares() == ["set m to n * 2"] and not twice.contains("n + 2")
  })
}

test "a file that's damaged, or isn't a save file, is named and left alone" with scenarios {
  scene(() => {
    play_as_bo("bo.save")
    whole = read_file_bytes("bo.save") else panic("it wasn't saved")
    write_file("al.save", whole[..whole.size / 2])
    for (file, why) in [
      ("al.save", "this save file is damaged"),
      ("twice.txt", "this isn't a save file"),
    ] {
      before = read_file_bytes(file)
      refused = run_command("--save {file}")
      expect refused.exit_code == 1 and refused.stderr == "scrambled: {file}: {why}\n"
      expect read_file_bytes(file) == before
    }

    nowhere = run_command("--save gone/a.save")
    expect nowhere.exit_code == 1
    expect nowhere.stderr == "scrambled: gone/a.save: it can't be written: no such file or folder\n"
  })
}

test "no two of --save, --report and --check can be used together" with scenarios {
  pair = each("--check --save ann.save", "--report . --save ann.save", "--check --report .")
  scene(() => {
    expect run_command("{pair} twice.txt").exit_code == 2
    expect read_file_bytes("ann.save") is none
  })
}

fn warns(screen: Str) -> Bool { screen.lines()[0].trim_end().ends_with("not saved") }

test "if saving fails the game goes on, says so, and tries again at the next change"
    with scenarios {
  fault = each(scenarios.DiskFault.full, scenarios.DiskFault.error)
  scene(() => {
    game = Game("--save a.save")
    expect not warns(game.open(1))
    set_disk_fault(fault)
    for keys in ["h", "h", "?", "qg", "qq", "\r"] { expect warns(game.press(keys)) }
    set_disk_fault(:ok)
    expect warns(game.press("n")) and not warns(game.press("h"))
    game.process.signal(:kill)
    again = Game("--save a.save")
    expect has_row(again.screen(), "2. Knock knock  started") and again.open(1).contains("2 hints")
  })
}

test "the last try at saving is made however the game is left" with scenarios {
  (is_mended, way) = (each(true, false), each("q", "Ctrl-C", "hang up"))
  scene(() => {
    game = Game("--save a.save")
    set_disk_fault(:full)
    expect warns(game.press("\rh"))
    if is_mended { set_disk_fault(:ok) }
    match way {
      "q" => game.process.type_text("qq")
      "Ctrl-C" => game.process.type_text("\x03")
      else => game.process.signal(:hup)
    }

    expect game.process.wait_for_exit(5s) == match way {
      "hang up" => 129
      _ if not is_mended => 1
      "q" => 0
      else => 130
    }

    expect game.process.stderr().contains("a.save: your latest work was not saved") == not is_mended
    set_disk_fault(:ok)
    expect Game("--save a.save").open(1).contains("1 hint") == is_mended
  })
}

const twice_rows = """
  student,puzzle,status,hints
  ann,Twice,new,0
  bo,Twice,solved,0
  cy,Twice,started,1

  """

// Fills the folder with three students' files. The last one's game is still running.
fn teach_class() {
  write_file("class/notes.txt", "Bring chalk.")
  play_as_ann("class/ann.save")
  play_as_bo("class/bo.save")
  _ = Game("--save class/cy.save twice.txt").press("\rh")
}

fn class_files() -> List<List<u8>?> {
  ["ann", "bo", "cy"].map(student => read_file_bytes("class/{student}.save"))
}

test "the report has each student's row on each puzzle, as the puzzle is today" with scenarios {
  scene(() => {
    teach_class()
    before = class_files()
    expect run_command("--report class twice.txt") == CommandResult { stdout: twice_rows }
    write_file("twice.txt", stricter_twice_file)
    expect run_command("--report class twice.txt")
      == CommandResult { stdout: twice_rows.replace("solved", "started") }

    built_in = run_command("--report class")
    rows = built_in.stdout.lines()
    expect built_in.exit_code == 0 and rows.size == 37 and rows[36] == "cy,Hailstones,new,0"
    expect rows[1] == "ann,Pizza night,solved,0" and rows[4] == "ann,Liftoff,started,1"
    expect class_files() == before
  })
}

test "a damaged file is named, and the rest of the class is reported" with scenarios {
  scene(() => {
    teach_class()
    [_, some(bo), some(cy)] = class_files() else panic("they weren't saved")
    write_file("class/al.save", bo[..bo.size / 2])
    write_file("class/Lee, Di.save", cy)
    expect run_command("--report class twice.txt") == CommandResult {
      exit_code: 1,
      stdout: twice_rows + "\"Lee, Di\",Twice,started,1\n",
      stderr: "scrambled: class/al.save: this save file is damaged\n",
    }
  })
}

// Runs a game that asks for two hints on the first puzzle and quits, unless it's refused or killed.
fn ask_for_hints() -> HostProcess {
  process = start_command("--save class/a.save twice.txt", has_terminal: true)
  process.type_text("\rhchcqq")
  expect process.wait_for_exit(scenarios.hour) is not none
  process
}

fn reported_hints() -> Int {
  reported = run_command("--report class twice.txt")
  if reported.stderr == "scrambled: class: this folder has no .save files\n" { return 0 }
  expect reported.exit_code == 0
  reported.stdout.trim().cut_last(',').1?.to_int() else panic("there's no count")
}

test "games that race for a file never lose each other's work, or spoil a report" with scenarios {
  is_new = each(true, false)
  scene(() => {
    write_file("class/notes.txt", "")
    var games = List<HostProcess>()
    if not is_new { games.push(ask_for_hints()) }
    simulate(only: [], () => {
      racers = tasks.map_index(4, at => {
        if at > 0 { return some(ask_for_hints()) }
        expect reported_hints() <= reported_hints()
        none
      })

      games.extend(racers.filter_map(racer => racer))
    })

    for game in games {
      is_refused = game.stderr() == "scrambled: class/a.save: it's in use by another game\n"
      expect game.exit_code() == Int(is_refused)
    }

    played = games.count(game => game.exit_code() == 0)
    expect played > Int(not is_new) and reported_hints() == 2 * played
  })
}

// A key that meets a panic is undone, so this goes by the count on the screen.
fn play_until_two_hints() -> HostProcess {
  game = Game { process: start_command("--save class/a.save twice.txt", has_terminal: true) }
  while game.process.exit_code() is none and not game.screen().contains("2 hints") {
    game.process.type_text(if game.screen().contains("Spare lines") { "hc" } else { "\r" })
    scenarios.wait(scenarios.hour)
  }

  game.process.type_text("qq")
  expect game.process.wait_for_exit(scenarios.hour) is not none
  game.process
}

test "whatever befalls a game, its file can be used, and has all its work if it exited with 0"
    with scenarios {
  set_time_limit(120s)
  scene(() => {
    write_file("class/notes.txt", "")
    game = simulate(play_until_two_hints)

    // A killed game's last change may be in the file, and yet not on the disk.
    scenarios.power_loss()
    kept = reported_hints()
    last_screen = Game { process: game }.screen()
    expect kept > 0 or not last_screen.contains("1 hint") or warns(last_screen)
    expect kept == 2 or (kept < 2 and game.exit_code() != 0)
    expect ask_for_hints().exit_code() == 0 and reported_hints() == kept + 2
  })
}

// Plays Fix the total by these keys, and saves in the class's folder.
fn play_fix(student: Str, keys: Str) {
  game = Game("--save class/{student}.save fix.txt")
  _ = game.press("\r{keys}")
  expect game.quit() == 0
}

fn fix_scene(f: fn()) {
  scene(() => {
    write_file("fix.txt", fix_file())
    write_file("class/notes.txt", "")
    f()
  })
}

const fix_rows =
  "student,puzzle,status,hints\nann,Fix the total,new,0\nbo,Fix the total,started,1\n"

test "a student who hasn't worked gets the latest start, and one who has keeps their program"
    with scenarios {
  fix_scene(() => {
    // Ann's hint is on another puzzle, so that her file is written.
    play_fix("ann", each("r", "wqrnh"))
    play_fix("bo", "h")
    expect run_command("--report class fix.txt") == CommandResult { stdout: fix_rows }
    write_file("fix.txt", fix_file("set t to 0"))
    expect run_command("--report class fix.txt") == CommandResult { stdout: fix_rows }

    (ann, bo) = (Game("--save class/ann.save fix.txt"), Game("--save class/bo.save fix.txt"))
    (hers, his) = (ann.open(1), bo.open(1))
    expect hers.contains("1 › set t to 0") and ann.spares().size == 5
    expect his.contains("3   │   subtract 1 from n") and his.contains("4   say t")
    expect bo.spares().size == 2 and not hers.contains(changed) and not his.contains(changed)
    again = bo.press("s")
    expect again.contains("1 › set t to 0") and again.contains("1 hint") and bo.spares().size == 5
  })
}

test "a start that was cleared stays cleared, and is started" with scenarios {
  fix_scene(() => {
    play_fix("cy", "c")
    expect run_command("--report class fix.txt").stdout.ends_with("\ncy,Fix the total,started,0\n")
    game = Game("--save class/cy.save fix.txt")
    expect has_row(game.screen(), "1. Fix the total  started")
    expect not game.open(1).contains(changed) and game.spares().size == 6
  })
}

const week1_file =
  "title: Exercise 1\ngoal: a\nsolution:\n set n to n * 2\n say n\nexamples: n = 2 -> 4"

const week2_file =
  "title: Exercise 1\ngoal: b\nsolution:\n add 5 to k\n say k\nexamples: k = 2 -> 7"

fn ann_in(week: Str) -> Game { Game("--save class/ann.save {week}") }

fn anns_row(week: Str) -> Text { run_command("--report class {week}").stdout.lines()[1] }

// Ann has won the first week's Exercise 1, and added a line to the second week's.
fn weeks_scene(f: fn()) {
  scene(() => {
    write_file("week1/a.txt", week1_file)
    write_file("week2/a.txt", week2_file)
    write_file("class/notes.txt", "")
    first = ann_in("week1")
    first.win(1, ["set n to n * 2", "say n"])
    expect first.quit() == 0
    second = ann_in("week2")
    expect has_row(second.screen(), "1. Exercise 1") and second.open(1).contains(changed)
    second.add("say k")
    expect second.quit() == 0
    f()
  })
}

test "work on next week's puzzle of the same title leaves this week's tick" with scenarios {
  weeks_scene(() => {
    expect anns_row("week1") == "ann,Exercise 1,solved,0"
    expect anns_row("week2") == "ann,Exercise 1,started,0"
    screen = ann_in("week2").open(1)
    expect screen.contains("1 › say k")
      and not screen.contains("✓")
      and not screen.contains(changed)
  })
}

test "two weeks' puzzles of one title both stay solved, while they're unedited" with scenarios {
  weeks_scene(() => {
    second = ann_in("week2")
    _ = second.press("{home}\rc")
    for line in ["add 5 to k", "say k"] { second.add(line) }
    expect second.press("r").contains("Solved!") and second.quit() == 0
    for week in ["week1", "week2"] {
      expect anns_row(week) == "ann,Exercise 1,solved,0"
      game = ann_in(week)
      expect has_row(game.screen(), "1. Exercise 1 ✓") and game.quit() == 0
    }

    write_file("week1/a.txt", week1_file.replace("* 2", "* 3").replace("-> 4", "-> 6"))
    expect anns_row("week1") == "ann,Exercise 1,new,0"
    write_file("week1/a.txt", week1_file)
    expect anns_row("week1") == "ann,Exercise 1,solved,0"
  })
}

const echo_file = "title: Echo\ngoal: a\nsolution:\n repeat 2 times\n  say n\n say 0\n say n"
  + "\nexamples: n = 5 -> 5, 5, 0, 5"

const edited_echo_file = "title: Echo\ngoal: a\nsolution:\n say 0\n say n\nexamples: n = 5 -> 0, 5"

const echo_rows = "student,puzzle,status,hints\nann,Echo,solved,4\n"

// Ann has won Echo with four hints.
fn echo_scene(f: fn()) {
  scene(() => {
    write_file("echo.txt", echo_file)
    write_file("class/notes.txt", "")
    game = ann_in("echo.txt")
    expect game.press("\rhhhhr").contains("Solved!") and game.quit() == 0
    f()
  })
}

test "a puzzle says that it has changed until work on it is saved, and not when it changes back"
    with scenarios {
  echo_scene(() => {
    write_file("echo.txt", edited_echo_file)
    first = ann_in("echo.txt")
    expect has_row(first.screen(), "1. Echo  started")
    edited = first.open(1)
    expect program_on(edited) == lines_of("say n|say 0") and edited.contains(changed)
    expect program_on(first.press("x")) == lines_of("say 0") and first.quit() == 0

    for (file, entry) in [(edited_echo_file, "1. Echo  started"), (echo_file, "1. Echo ✓")] {
      write_file("echo.txt", file)
      game = ann_in("echo.txt")
      expect has_row(game.screen(), entry)
      screen = game.open(1)
      expect program_on(screen) == lines_of("say 0") and not screen.contains(changed)
      expect game.quit() == 0
    }

    expect run_command("--report class echo.txt") == CommandResult { stdout: echo_rows }
  })
}

test "a report passes over an ending in capitals, but not over a hidden file" with scenarios {
  echo_scene(() => {
    write_file("class/BO.SAVE", read_file_bytes("class/ann.save") else panic("it wasn't saved"))
    expect run_command("--report class echo.txt") == CommandResult { stdout: echo_rows }
    write_file("class/._ann.save", "x")
    expect run_command("--report class echo.txt") == CommandResult {
      exit_code: 1,
      stdout: echo_rows,
      stderr: "scrambled: class/._ann.save: this isn't a save file\n",
    }
  })
}
