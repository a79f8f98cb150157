// A student's work on one puzzle, and all that they can do to it. It knows nothing about keys.
import random
import ./board { Board }
import ./feedback { Feedback }
import ./hints
import ./judge
import ./program { Line, Program }
import ./puzzle { Puzzle }
import ./watch { Watch }
import ./work { SavedWork, Work }

pub type Side = spares | program

pub type Play {
  pub readonly puzzle: Frozen<Puzzle>,
  pub readonly board: Board,
  pub readonly side: Side = :spares,

  // The selected line on each side, or 0 if that side is empty.
  pub readonly spare: Size = 0,
  pub readonly row: Size = 0,

  // Whether the line at `row` is being dragged.
  pub readonly is_holding: Bool = false,

  // This is always about the board as it is now.
  pub readonly feedback: Feedback = :quiet,
  pub readonly example: Size = 0,               // The one that the student is looking at.
  pub readonly winners: List<List<Line>> = [],  // All that have won under this title.
  has_tick: Bool = false,
  pub readonly hints_used: Size = 0,
  pub watch: Watch? = none,
  history: List<Frozen<Board>> = [],
}
  // From the deal on, no line is lost or doubled, and undo can't go back to a board where one was.
  claim @board.has_lines_of(@puzzle)
  claim every earlier in @history { earlier.has_lines_of(@puzzle) }

  // Saved work only comes back as deep as its puzzle allows, so no line may be deeper than that.
  claim @puzzle.allows_nesting(@board.lines)
  claim every earlier in @history { @puzzle.allows_nesting(earlier.lines) }

  // Whatever a file says, there's a tick just if a program that won can be made from today's lines
  // and passes today's examples.
  claim @has_tick == @puzzle.is_won_by_any(@winners)

  // The ticks and crosses on the examples are never left over from another program.
  claim if @feedback is :ran(verdict) {
    judge.is_verdict_on(verdict, @board.lines, @puzzle.examples)
  }

  // Only a winning program joins the winners, and none is ever dropped, so no tick is either.
  claim every method {
    identical(@puzzle, old @puzzle)
      and (@winners == old @winners
        or (@winners == old @winners + [@board.lines]
          and judge.wins(@board.lines, @puzzle.examples)))
  }

  // Nothing that's done to the starting program wins, until it has been changed.
  claim every method {
    if (old @board).lines == @puzzle.start { @winners == old @winners }
  }

// Carries on from any saved work, with as much of it as today's puzzle allows.
pub fn Play.new(take puzzle: Puzzle, edit rng: random.Rng, saved: SavedWork) -> Play {
  claim identical(result.puzzle.value, puzzle) and result.work() == saved.fitted_to(puzzle)
  claim result.winners == saved.winners
    and result.is_solved() == puzzle.is_won_by_any(saved.winners)
  claim if saved.as_left().fits(puzzle) {
    result.work() == saved.as_left() and result.feedback is :quiet
  }

  kept = saved.fitted_to(puzzle)
  var play = Play {
    board: Board.deal_with(puzzle, kept.lines, edit rng),
    puzzle: Frozen.of(puzzle),
    feedback: if kept.has_lost_line_or_tick(saved) { :puzzle_changed } else { :quiet },
    winners: kept.winners,
    has_tick: kept.has_tick,
    hints_used: kept.hints_used,
  }

  play.keep_selection_on_a_line()
  play
}

pub fn Play.is_solved(self) -> Bool { @has_tick }

pub fn Play.work(self) -> Work {
  claim result.fits(@puzzle)

  Work { lines: @board.lines, hints_used: @hints_used, winners: @winners, has_tick: @has_tick }
}

// A selection stops at the ends of its list.
fn nearest(position: Int, count: Size) -> Size { position.clamp(0, max(count - 1, 0)) }

// Selects the nearest line on a side, if it has any.
pub fn Play.select(edit self, side: Side, position: Int) {
  @side = side
  @is_holding = false
  match side {
    :spares => @spare = nearest(position, @board.spares.size)
    :program => @row = nearest(position, @board.lines.size)
  }

  @keep_selection_on_a_line()
}

fn Play.keep_selection_on_a_line(edit self) {
  @spare = nearest(@spare, @board.spares.size)
  @row = nearest(@row, @board.lines.size)
  if @board.spares.is_empty() { @side = :program }
  if @board.lines.is_empty() { @side = :spares }
}

pub fn Play.selected_line(self) -> Line {
  match @side {
    :spares => Line { statement: @board.spares[@spare], depth: 0 }
    :program => @board.lines[@row]
  }
}

pub fn Play.switch_side(edit self) {
  match @side {
    :spares => @select(:program, @row)
    :program => @select(:spares, @spare)
  }
}

fn changed(take board: Board, change: fn(edit Board)) -> Board {
  change(edit board)
  board
}

// Each of the student's own moves comes through here. A whole drag is undone as one change.
fn Play.change_board(edit self, take board: Board) {
  proved require board.has_lines_of(@puzzle) and @puzzle.allows_nesting(board.lines)

  if not @is_holding { @remember() }
  if board.lines != @board.lines { @feedback = :quiet }
  @board = board
  @keep_selection_on_a_line()
}

fn Play.remember(edit self) {
  now = Frozen.of(@board)
  if @history.last() != now { @history.push(now) }
}

pub fn Play.undo(edit self) {
  @is_holding = false
  while @history.pop() is some(earlier) {
    if earlier.value == @board { continue }
    @board = earlier.into_owned()
    @feedback = :quiet
    return @keep_selection_on_a_line()
  }
}

// Moves the selection up or down, along with the line if it's held.
pub fn Play.go(edit self, rows: Int) {
  if @is_holding { return @drag_to(@row + rows) }
  @select(@side, rows + (if @side is :spares { @spare } else { @row }))
}

pub fn Play.drag_to(edit self, position: Int) {
  require @is_holding

  (from, to) = (@row, nearest(position, @board.lines.size))
  @change_board(changed(@board, (edit board) => board.move(from, to)))
  @row = to
}

// Adds the selected spare to the end of the program.
pub fn Play.add_spare(edit self) {
  require @side is :spares

  (spare, end) = (@spare, @board.lines.size)
  @change_board(changed(@board, (edit board) => board.place(spare, end, 0)))
  @row = end
}

pub fn Play.pick_up(edit self) {
  @remember()
  @is_holding = true
  if @side is :spares { @add_spare() }
  @side = :program
}

pub fn Play.let_go(edit self) { @is_holding = false }

// Returns the program's selected line to the spares.
pub fn Play.put_back(edit self) {
  if @board.lines.is_empty() { return }
  row = @row
  @change_board(changed(@board, (edit board) => board.put_back(row)))
  @is_holding = false
}

pub fn Play.clear(edit self) {
  @is_holding = false
  @change_board(changed(@board, (edit board) => board.lay_out([])))
}

// Puts the starting program back.
pub fn Play.start_over(edit self) {
  claim @board.lines == @puzzle.start
  claim @winners == old @winners and @hints_used == old @hints_used

  @is_holding = false

  // Laying it out again could reorder the spares, and undo would take that for a change.
  if @board.lines == @puzzle.start { return }
  start = @puzzle.start
  @change_board(changed(@board, (edit board) => board.lay_out(start)))
}

// Nests the program's selected line. This works from either side, so that a line can be nested as
// soon as it's added.
pub fn Play.nest_by(edit self, levels: Int) {
  // Every depth that the solution uses is within reach.
  claim if (old @board).lines.get(old @row) is some(line) {
    depth = line.depth + levels
    if any wanted in @puzzle.solution { 0 <= depth <= wanted.depth } {
      @board.lines == (old @board).lines.with_item_at(old @row, Line { ..line, depth })
    }
  }

  line = @board.lines.get(@row) else return
  (row, depth) = (@row, nearest(line.depth + levels, @puzzle.deepest_level() + 1))
  @change_board(changed(@board, (edit board) => board.nest(row, depth)))
}

pub fn Play.next_example(edit self) { @example = (@example + 1) % @puzzle.examples.size }

// Returns the student's program if it can be run. Otherwise the feedback says why not.
fn Play.runnable_program(edit self) -> Program? {
  @is_holding = false
  if @board.lines.is_empty() {
    @feedback = :empty_program
    return none
  }

  Program.new(@board.lines) catch bad {
    @feedback = :bad_nesting(bad)
    return none
  }
}

spec fn Play.has_winning_program(self) -> Bool {
  not @board.lines.is_empty() and judge.wins(@board.lines, @puzzle.examples)
}

// Runs the program on every example, and turns to the first that it fails.
pub fn Play.run(edit self) {
  claim @board == old @board
  claim @is_solved() == ((old self).is_solved() or @has_winning_program())
  claim if @has_winning_program() { @winners.has(@board.lines) }
  claim if @board.lines == @puzzle.start and @feedback is :ran(verdict) { not verdict.is_win() }
  claim if not @board.lines.is_empty() and Program.new(@board.lines) succeeds {
    @feedback is :ran(_)
  }

  claim if @feedback is :ran(verdict) and verdict.first_failure() is some(failed) {
    @example == failed
  }

  attempt = @runnable_program() else return
  verdict = judge.try_all(attempt, @puzzle.examples)
  if verdict.is_win() {
    @winners.push_unique(@board.lines)
    @has_tick = true
  }

  if verdict.first_failure() is some(failed) { @example = failed }
  @feedback = :ran(Frozen.of(verdict))
}

pub fn Play.start_watching(edit self) {
  attempt = @runnable_program() else return
  @watch = Watch.new(attempt, @puzzle.examples[@example])
}

pub fn Play.hint(edit self) {
  claim if (old self).has_winning_program() {
    @is_solved() and @board == old @board and @hints_used == old @hints_used
  } else {
    @feedback is :hinted(hint)
      and (hint, @board) == hints.given(old @board, @puzzle)
      and hints.is_fair(hint, (old @board).lines, @board.lines, @puzzle.solution)
      and @is_solved() == (old self).is_solved()
      and @hints_used == old @hints_used + 1
  }

  // The arrow keys then nest the line that the hint is about.
  claim if @feedback is :hinted(hint) and hint.help is :should_nest(row, _) { @row == row }

  // A program that works wins as it is, so a hint mustn't take it apart to match the author's.
  @run()
  if @feedback is :ran(verdict) and verdict.is_win() { return }

  @remember()
  hint = hints.give(edit @board, @puzzle)
  @feedback = :hinted(hint)
  if hint.help is :moved(_, row) | :placed(row) | :should_nest(row, _) { @row = row }
  @keep_selection_on_a_line()
  @hints_used += 1
}
