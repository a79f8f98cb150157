// Choosing and dragging lines with the mouse.
import random
import extra/tui
import ../catalog
import ../drawn
import ../helpers { fix_file, lines_of, start_section }
import ../program { Line }
import ../syntax { Statement }
import ./game { Game, countdown_game }
import ./keys { down, right }
import ./screens { panel_height, program_on }

// Returns the column and row where this text first appears.
fn Game.locate(edit self, text: Str) -> (Int, Int) {
  screen = @press("")
  for row, line in screen.lines() {
    if line.cut_text(text) is (before, some(_)) { return (before.char_count(), row) }
  }

  panic("it isn't on the screen")
}

fn Game.mouse(edit self, act: tui.MouseAction, at: (Int, Int)) {
  @session.send_event(:mouse(tui.MouseEvent { act, column: at.0, row: at.1, mods: :plain }))
  _ = @frame()
}

// Drags a line by the start of its text, to an offset from some other text.
fn Game.drag(edit self, text: Str, target: Str, columns: Int, rows: Int) {
  (from, (column, row)) = (@locate(text), @locate(target))
  @mouse(:press(:left), from)
  @mouse(:drag(:left), (column + columns, row + rows))
  @mouse(:release(:left), (column + columns, row + rows))
}

test "the mouse drags lines in, up, sideways and out" {
  var game = countdown_game("say n")
  game.drag("subtract 1 from n", "say n", 4, 5)
  game.drag("while n > 0", "say n", 1, 0)
  game.drag("say n", "say n", 2, 0)
  expect game.play().board.lines == lines_of("while n > 0|  say n|  subtract 1 from n")
  game.drag("subtract 1 from n", "say n", 0, 0)
  expect game.play().board.lines == lines_of("while n > 0|  subtract 1 from n|  say n")
  game.drag("say n", "Spare lines", 0, 1)
  expect game.play().board.lines.size == 2 and not game.play().is_holding
  _ = game.press("u")
  expect game.play().board.lines == lines_of("while n > 0|  subtract 1 from n|  say n")
}

test "the mouse drags a start's lines" {
  var game = Game.of_file(fix_file("say t|set t to 0"))
  game.drag("say t", "Spare lines", 0, 1)
  expect program_on(game.press("")) == lines_of("set t to 0")
}

test "a click selects the line under it, even after scrolling" {
  var game = countdown_game(`while n > 0|say n|add 1 to n|subtract 1 from n|say "go"`)
  game.session.resize((80, 13))
  at = game.locate("subtract")
  game.mouse(:press(:left), at)
  game.mouse(:release(:left), at)
  expect game.play().side == :program and game.play().row == 3
}

const counting_coins = "set quarters to 0|set dimes to 0"
  + "|while amount >= 25|  subtract 25 from amount|  add 1 to quarters"
  + "|while amount >= 10|  subtract 10 from amount|  add 1 to dimes"
  + "|say quarters|say dimes|if amount > 0"

const say_pennies = `say "pennies are left over as well"`
const coins_solution = "{counting_coins}|  say amount|  {say_pennies}"

// A puzzle whose thirteen lines only just fit, so that it scrolls as the messages change.
fn coins_file(start: Str) -> Text {
  "title: Coins"
    + "\ngoal: Say how many quarters and dimes make up the amount, and any pennies."
    + "\nsolution:\n {coins_solution.replace("|", "\n ")}{start_section(start)}"
    + "\nexamples:\n amount = 68 -> 2, 1, 8, \"pennies are left over as well\""
    + "\n amount = 10 -> 0, 1\n amount = 0 -> 0, 0\n amount = 25 -> 1, 0"
}

// Drags a line to the right by the start of its text, a column at a time.
fn Game.drag_right(edit self, text: Str, columns: Int) {
  (column, row) = @locate(text)
  @mouse(:press(:left), (column, row))
  for moved in 1..=columns { @mouse(:drag(:left), (column + moved, row)) }
  @mouse(:release(:left), (column + columns, row))
}

test "a line that's nested by mouse as a hint says keeps its place" {
  var game = Game.of_file(coins_file("{counting_coins}|  say amount|{say_pennies}"))
  expect game.press("h").contains("line 13 should be nested 1 level deep")
  game.drag_right(say_pennies, 4)
  expect game.play().board.lines == lines_of(coins_solution) and game.press("r").contains("Solved!")
}

test "a line keeps its place in a sideways drag, even if pressing it scrolls the program" {
  var game = Game.of_file(coins_file("{counting_coins}|{say_pennies}|  say amount"))
  _ = game.press("r")
  game.drag_right(say_pennies, 4)
  expect game.play().board.lines == lines_of("{counting_coins}|  {say_pennies}|  say amount")
}

// Returns the screen row of the program's first line in sight, and that line's position.
fn first_in_sight(screen: Str) -> (Int, Int) {
  row = screen.lines().find_where(line => line.contains("││")) else panic("there are no panels")
  margin = screen.lines()[row].cut_text("││").1 else panic("it was just found")
  number = margin.words().filter_map(word => word.to_int()).first() else panic("it has no lines")
  (row, number - 1)
}

test "a dragged line follows the pointer up and down, and keeps its place as it goes sideways" {
  var rng = random.new(each(0..4)), shifts = 0, scrolls = 0
  for _ in 0..30 {
    offered = drawn.with_distinct_lines(edit rng, "a")
    var game = Game.playing([offered], window: (80, 14 + rng.below(11)))
    for _ in 0..4 {
      keys = drawn.pick(edit rng, ["", "r", "h"])
      var screen = game.press("\t{down.repeat(rng.below(30))}{keys}")
      before = copy game.play().board.lines
      if before.is_empty() { break }
      (top, first) = first_in_sight(screen)
      in_sight = min(panel_height(screen), before.size - first)
      below = if rng.chance(0.5) { in_sight - 1 } else { rng.below(in_sight) }
      var column = 45, row = top + below, place = first + below, has_left_row = false
      pressed = before[place].statement
      game.mouse(:press(:left), (column, row))
      for _ in 0..8 {
        screen = game.press("")
        under = first_in_sight(screen).1 + row - top
        rows = if rng.chance(0.3) { rng.below(5) - 2 } else { 0 }
        (column, row) = (max(column + rng.below(7) - 2, 40), row + rows)
        if rows != 0 { has_left_row = true }
        is_past_edge = not (top <= row < top + panel_height(screen))
        game.mouse(:drag(:left), (column, row))

        lines = game.play().board.lines
        now = lines.find_where(line => line.statement == pressed) else panic("it's still there")
        if rows != 0 {
          expect now == (under + rows).clamp(0, lines.size - 1)
          scrolls += Int(is_past_edge and now != place)
        } else if not (has_left_row and is_past_edge) {
          expect now == place
          shifts += Int(under != place and 0 <= under < lines.size)
        }

        place = now
        expect lines.filter(line => line.statement != pressed)
          == before.filter(line => line.statement != pressed)
      }

      game.mouse(:release(:left), (column, row))
    }
  }

  expect shifts > 10 and scrolls > 3
}

test "each move of the pointer past the panel's edge scrolls the program by a line" {
  var game =
    Game.of_file(coins_file("{counting_coins}|  say amount|{say_pennies}"), window: (80, 18))
  (column, row) = game.locate("set quarters")
  bottom = row + panel_height(game.press(""))
  game.mouse(:press(:left), (column, row))
  for (edge, last) in [(bottom, 12), (row - 1, 0)] {
    game.mouse(:drag(:left), (column, edge))
    var moves = 0
    while game.play().row != last {
      place = game.play().row
      moves += 1
      game.mouse(:drag(:left), (column + moves % 2, edge))
      expect (game.play().row - place).abs() == 1
    }

    expect moves > 3 and game.play().board.lines[last].statement.text() == "set quarters to 0"
  }
}

// Opens Pizza night with its whole solution in place.
fn pizza_game() -> Game {
  var game = Game.playing(catalog.built_in())
  _ = game.press("hhh")
  game
}

test "after x during a drag, the mouse doesn't remove another line" {
  var game = pizza_game()
  (column, row) = game.locate("add 3 to bill")
  game.mouse(:press(:left), (column, row))
  game.mouse(:drag(:left), (10, row))
  _ = game.press("x")
  game.mouse(:drag(:left), (9, row))
  game.mouse(:release(:left), (9, row))
  expect game.play().board.lines == lines_of("set bill to pizzas * 8|say bill")
  _ = game.press("u")
  expect game.play().board.lines == game.play().puzzle.solution
}

test "after c or s during a drag, the mouse doesn't bring in a spare" {
  var game = pizza_game()
  (column, row) = game.locate("add 3 to bill")
  game.mouse(:press(:left), (column, row))
  game.mouse(:drag(:left), (column, row - 1))
  _ = game.press(each("c", "s"))
  game.mouse(:drag(:left), (column, row))
  game.mouse(:release(:left), (column, row))
  expect game.play().board.lines.is_empty()
}

test "a drag goes on after a key that leaves its line selected" {
  var game = pizza_game()
  (column, row) = game.locate("add 3 to bill")
  game.mouse(:press(:left), (column, row))
  game.mouse(:drag(:left), (column, row - 1))
  _ = game.press(each(down, right, "e", "r", "\r", " ", "q", "n", "z"))
  game.mouse(:drag(:left), (column, row + 1))
  game.mouse(:release(:left), (column, row + 1))
  expect game.play().board.lines == lines_of("set bill to pizzas * 8|say bill|add 3 to bill")
}

test "a drag is over after a key that switches sides or leaves the screen, even to come back" {
  var game = pizza_game()
  (column, row) = game.locate("add 3 to bill")
  game.mouse(:press(:left), (column, row))
  game.mouse(:drag(:left), (column, row - 1))
  _ = game.press(each("\t", "gq", "wq", "??"))
  game.mouse(:drag(:left), (column, row + 1))
  game.mouse(:release(:left), (column, row + 1))
  expect game.play().board.lines == lines_of("add 3 to bill|set bill to pizzas * 8|say bill")
}

test "an arrow ends a drag whose line hasn't moved yet, and otherwise drags the line too" {
  (has_moved, source) = each(
    (false, "set bill to pizzas * 8|add 3 to bill|say bill"),
    (true, "add 3 to bill|say bill|set bill to pizzas * 8"),
  )

  var game = pizza_game()
  (column, row) = game.locate("set bill to pizzas * 8")
  game.mouse(:press(:left), (column, row))
  if has_moved { game.mouse(:drag(:left), (column + 1, row)) }
  _ = game.press(down)
  game.mouse(:drag(:left), (column, row + 2))
  game.mouse(:release(:left), (column, row + 2))
  expect game.play().board.lines == lines_of(source)
}

test "the wheel only chooses a line while the button is up" {
  var game = pizza_game()
  at = game.locate("add 3 to bill")
  game.mouse(:press(:left), at)
  pressed = game.press("")
  game.mouse(:scroll_up, at)
  expect game.press("") == pressed and game.highlighted() == "add 3 to bill"
  game.mouse(:release(:left), at)
  game.mouse(:scroll_up, at)
  expect game.highlighted() == "set bill to pizzas * 8"
}

// Returns every puzzle's program, without this line.
fn Game.programs_without(self, left_out: Statement?) -> List<List<Line>> {
  @app.plays.map(play => play.board.lines.filter(line => line.statement != left_out))
}

test "whatever keys come during a drag, the mouse only ever moves the line that it pressed" {
  var rng = random.new(each(0..4)), moves_after_keys = 0
  for _ in 0..10 {
    puzzles = ["a", "b"].map(title => drawn.with_distinct_lines(edit rng, title))
    var game = Game.playing(puzzles)
    for _ in 0..20 {
      if game.session.has_quit() { break }
      while not game.press("").contains("Spare lines") {
        _ = game.press(if game.app.is_playing or game.app.shows_help { "q" } else { "\r" })
      }

      // A press on the title has hold of nothing, even if the last release went to another screen.
      var pressed: Statement? = none, has_had_key = false
      if rng.chance(0.8) {
        board = game.play().board
        (column, count) = if rng.chance(0.5) {
          (5, board.spares.size)
        } else {
          (45, board.lines.size)
        }

        if count == 0 { continue }
        game.mouse(:press(:left), (column, 3 + rng.below(min(count, 4))))
        pressed = game.play().selected_line().statement
      } else {
        game.mouse(:press(:left), (45, 0))
      }

      for turn in 0..=6 {
        if turn < 6 and rng.chance(0.3) {
          events = game.session.active_events()
          event = events[rng.below(events.size)]
          if event is :key(:char('x' | 'c' | 's' | 'u' | 'h'), _) { pressed = none }
          game.session.send_event(event)
          _ = game.frame()
          has_had_key = true
          continue
        }

        (others, all) = (game.programs_without(pressed), game.programs_without(none))
        act: tui.MouseAction = if turn < 6 { :drag(:left) } else { :release(:left) }
        game.mouse(act, (rng.below(60), rng.below(12)))
        expect game.programs_without(pressed) == others
        moves_after_keys += Int(has_had_key and game.programs_without(none) != all)
      }
    }
  }

  expect moves_after_keys > 20
}

test "no keys, mouse or window size can break the game, or lose or double a line" (seed: Int) {
  var rng = random.new(seed), game = countdown_game("")
  actions: List<tui.MouseAction> = [
    :press(:left),
    :drag(:left),
    :drag(:left),
    :release(none),
    :scroll_down,
  ]
  _ = game.frame()
  for _ in 0..40 {
    match rng.below(20) {
      0 => game.session.resize((rng.below(90), rng.below(30)))
      1..=8 => game.mouse(actions[rng.below(actions.size)], (rng.below(60), rng.below(10)))
      else => {
        events = game.session.active_events()
        game.session.send_event(events[rng.below(events.size)])
      }
    }

    _ = game.frame()
    game.app.is_playing = true
    board = game.play().board
    expect (board.order() + board.spares).map(statement => statement.text()).sorted().join("|")
      == `add 1 to n|repeat n times|say "go"|say n|subtract 1 from n|while n > 0`
  }
}
