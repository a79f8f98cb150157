// Lines, goals, examples and messages that are too long for their place on the screen.
import random
import ../drawn
import ../helpers { tenfold_loops }
import ../puzzle_file
import ./game { Game, game_with }
import ./keys { down, escape, right, up }
import ./screens { endless_marks, panel_height, unwrapped }

test "a line that's too long for its panel can still be read" {
  words = `"these words are far too long for the panel of spare lines"`
  source = "title: a\ngoal: b\nsolution:\n say {words}\nexamples: -> {words}"
  var game = Game([puzzle_file.parse(source)])
  expect game.press(each("\r", "\r\r")).contains("say {words}")
}

test "an example's counters can be read, even if they're too long for their column" {
  source = "title: a\ngoal: b\nsolution:\n say width * height\nexamples:"
    + "\n width = 120, height = 450 -> 54000\n width = 120, height = 75 -> 9000"
  var game = Game([puzzle_file.parse(source)])
  expect game.press("\r").contains("height = 450") and game.press("e").contains("height = 75")
}

test "whatever keys are pressed, the chosen line and example can be read in full" {
  keys = "{up},{down},{right},\t,\r,x,r,r,h,e".split(',').map(key => copy key)
  var rng = random.new(each(0..4))
  for _ in 0..25 {
    names = ["a", "b", "c"].map(letter => letter.repeat(1 + rng.below(15)))
    var source = "title: a\ngoal: b\nsolution:\n say 0\ndecoys:"
    for name in names {
      source.add("\n subtract {names[0]} * {name} from {names[1]}")
    }

    source.add("\nexamples:")
    for _ in 0..=rng.below(6) {
      given = names.first_items(1 + rng.below(3)).map(name => "{name} = {rng.below(2000)}")
      source.add("\n {given.join(", ")} -> 0")
    }

    var game = Game.of_file(source, window: (80 + rng.below(20), 24))
    for _ in 0..20 {
      screen = unwrapped(game.press(keys[rng.below(keys.size)]))
      play = game.play()
      expect screen.contains(" {play.selected_line().statement} ")
      expect screen.contains(" {play.puzzle.examples[play.example].inputs} ")
    }
  }
}

const squares = `1, 4, 9, 16, 25, 36, 49, 64, 81, 100, 121, 144, "that is all of them"`

test "g shows all that an example should say, and q goes back to the puzzle as it was" {
  text = "title: a\ngoal: b\nsolution:\n set i to 0\n repeat n times\n  add 1 to i\n  say i * i"
    + "\n say \"that is all of them\"\nexamples: n = 12 -> {squares}"
  var game = Game.of_file(text)
  board = game.press(each("\r", "\rr", "\rh", " "))
  before = copy game.play()
  page = game.press("g")
  expect page.contains("n = 12") and page.contains(squares)
  _ = game.press("{down}{up}xcrh\r")
  expect game.press(each("q", escape)) == board and game.play() == before
  _ = game.press("u".repeat(1 + game.play().hints_used))
  expect game.play().board.lines.is_empty()
}

// The countdown puzzle, with no decoys and three examples, under a goal of this length.
fn file_with_goal(size: Size) -> Text {
  goal = "count down and ".repeat(size).first_bytes(size - 8) + " finally"
  "title: a\ngoal: {goal}\nsolution:\n while n > 0\n  say n\n  subtract 1 from n\n say 0"
    + "\nexamples:\n n = 0 -> 0\n n = 1 -> 1, 0\n n = 2 -> 2, 1, 0"
}

// Returns the rows between the title and the panels.
fn goal_rows(screen: Str) -> List<Text> {
  rows = screen.lines()
  end = rows.find_where(row => row.starts_with("╭")) else panic("the panels are out of sight")
  rows[1..end].map(row => copy row.trim())
}

test "a long goal is cut to a quarter of the window, and the lines stay in sight" {
  var game = Game.of_file(file_with_goal(1200))
  screen = game.press("")
  rows = goal_rows(screen)
  expect rows.size == 6 and rows[5].ends_with("… (g for more)")
  for line in game.play().puzzle.solution { expect screen.contains("│ {line.statement} ") }
  expect game.press("g").contains("finally") and goal_rows(game.press("q")) == rows
  game.session.resize((80, 31))
  expect goal_rows(game.press("")).size == 7
}

test "a goal that fits in a quarter of the window is shown whole" {
  var game = Game.of_file(file_with_goal(each(200, 450)))
  expect goal_rows(game.press("")).join(" ") == game.play().puzzle.goal
}

fn without_spaces(text: Str) -> Text { text.words().list().join("") }

// Returns the rows between the title and the keys, without a scrollbar.
fn page_rows(screen: Str) -> List<Text> {
  rows = screen.lines()
  rows[1..rows.size - 1].map(row => copy row.trim_suffix("┃").trim_suffix("│"))
}

// Scrolls down to the end of the page, and returns all that came into sight.
fn Game.read_page(edit self) -> Text {
  var rows = page_rows(@press("")), text = rows.join("")
  loop {
    next = page_rows(@press(down))
    if next == rows { return without_spaces(text) }
    text.add(next[next.size - 1])
    rows = next
  }
}

test "the whole goal and every example can be read, however long they are" {
  var rng = random.new(each(0..4))
  for _ in 0..8 {
    offered = puzzle_file.parse(drawn.wordy_puzzle(edit rng))
    var game = Game.playing([offered])
    top = game.press("g")
    var parts = List<Text>(), unread = game.read_page()
    parts.push(offered.goal)
    for example in offered.examples {
      parts.push(example.inputs.text())
      parts.push(example.expected.map(value => value.text()).join(", "))
    }

    for part in parts {
      rest = copy unread.cut_text(without_spaces(part)).1
      unread = rest else panic("this can't be read: {part}")
    }

    expect game.press(up.repeat(500)) == top
  }
}

// Opens a wordy puzzle with these lines arranged. WORDS stands for the line that says its words.
fn wordy_game(source: Str, edit rng: random.Rng) -> Game {
  offered = puzzle_file.parse(drawn.wordy_puzzle(edit rng))
  words = offered.solution[0].statement.text()
  var game = Game.playing([offered], rng.below(1_000_000))

  // `Game.arrange` would expect to see each line whole.
  helpers.arrange(edit game.app.plays[0], source.replace("WORDS", words))
  game
}

test "however long the goal and the examples are, the lines and the message stay in sight" {
  keys = "{up},{down},\t,r,r,e,e".split(',').map(key => copy key)
  var rng = random.new(each(0..4)), cut_goals = 0
  for _ in 0..15 {
    var game = wordy_game("while n > 0|  WORDS|  say n", edit rng)
    rows = 24 + rng.below(2) * rng.below(12)
    game.session.resize((80 + rng.below(2) * rng.below(30), rows))
    for _ in 0..12 {
      screen = game.press(keys[rng.below(keys.size)])
      expect panel_height(screen) >= 4 and screen.contains("q menu")
      expect unwrapped(screen).contains("Endless loop on line 1")
        == (game.play().feedback is :ran(_))
    }

    goal = goal_rows(game.press(""))
    is_whole = without_spaces(goal.join("")) == without_spaces(game.play().puzzle.goal)
    expect goal.size <= rows / 4
    expect is_whole or (goal.size == rows / 4 and goal[goal.size - 1].ends_with("… (g for more)"))
    cut_goals += Int(not is_whole)

    watched = game.press("w" + right.repeat(40))
    expect panel_height(watched) >= 4 and unwrapped(watched).contains("Endless loop on line 1")
    expect game.press("qq").contains("1. Wordy")
  }

  expect cut_goals > 0
}

// Returns n = 1, and this many counters that aren't used.
fn many_counters(count: Size) -> Text {
  "n = 1" + List.filled_by(count, at => ", spare{at} = {at}").join("")
}

test "counters are written out in full while there's room" {
  var game = game_with(tenfold_loops, many_counters(15))
  screen = unwrapped(game.press("r"))
  expect screen.contains("Given: {many_counters(15)} The loop")
  expect screen.contains("spare13 = 13, spare14 = 14, i = ")
}

test "a message that would hide the lines cuts its counters, and still names both loops" {
  var game = game_with(tenfold_loops, many_counters(200))
  screen = game.press("r")
  expect unwrapped(screen).contains("… (g for more) The loop on line 3 seems endless")
  expect unwrapped(screen).contains("…). It may instead be the loop on line 1.")
  expect endless_marks(screen) == [1, 3]
}
