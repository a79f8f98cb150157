// The lines of one puzzle, as the student has arranged them so far.
import random
import ./longest_run
import ./picking
import ./program { Line }
import ./puzzle { Puzzle }
import ./syntax { Statement }

// `lines` is the student's program, and `spares` are the lines that aren't in it.
pub type Board { pub readonly lines: List<Line> = [], pub readonly spares: List<Statement> }
  // No move loses a line or doubles one.
  claim every method {
    every statement: Statement { @copies(statement) == (old self).copies(statement) }
  }

pub spec fn Board.copies(self, statement: Statement) -> Int {
  @lines.count(line => line.statement == statement) + @spares.count(spare => spare == statement)
}

// Whether the board has each of the puzzle's lines as often as the puzzle does, and no other.
pub spec fn Board.has_lines_of(self, dealt: Puzzle) -> Bool {
  every statement: Statement { @copies(statement) == dealt.copies(statement) }
}

// Every line starts as a spare. Their order never gives the solution away, and nor does the order
// of those that the puzzle's start will leave.
pub fn Board.deal(dealt: Puzzle, edit rng: random.Rng) -> Board {
  claim result.lines.is_empty() and result.has_lines_of(dealt)

  order = dealt.author_order()
  missing = left_in_author_order(dealt.start, order)
  var spares = dealt.statements()
  loop {
    invariant is_permutation(spares, dealt.statements())

    rng.shuffle(edit spares)
    shuffled = spares.filter(spare => order.has(spare))
    if gives_away(shuffled, order) { continue }

    // `lay_out` takes the same copies as this does.
    left = picking.pick(dealt.start, shuffled, :skip).left
    if not gives_away(left, missing) { return Board { spares } }
  }
}

fn gives_away(shuffled: [Statement], order: [Statement]) -> Bool {
  shuffled == order and order.any(statement => statement != order[0])
}

// Where lines read the same, the start has the copies that keep most of it in the author's order.
fn left_in_author_order(take start: List<Line>, take order: List<Statement>) -> List<Statement> {
  run = longest_run.find(start.map(line => line.statement), order)
  for pair in reverse run {
    _ = start.remove(pair.row)
    _ = order.remove(pair.place)
  }

  picking.pick(start, order, :skip).left
}

// Deals the puzzle's lines, and makes this program from them.
pub fn Board.deal_with(dealt: Puzzle, lines: [Line], edit rng: random.Rng) -> Board {
  proved require dealt.can_make(lines)
  claim result.lines == lines and result.has_lines_of(dealt)

  var board = Board.deal(dealt, edit rng)
  board.lay_out(lines)
  board
}

// Replaces the program with this one. All of the other lines end up as spares.
pub fn Board.lay_out(edit self, lines: [Line]) {
  proved require every statement: Statement {
    lines.count(line => line.statement == statement) <= @copies(statement)
  }

  claim @lines == lines

  for row in reverse 0..@lines.size { @put_back(row) }
  for row, line in lines {
    spare = @spares.find(line.statement) else panic("the board has all of these lines")
    @place(spare, row, line.depth)
  }
}

pub fn Board.order(self) -> List<Statement> { @lines.map(line => line.statement) }

pub fn Board.place(edit self, spare: Size, row: Size, depth: Size) {
  require spare < @spares.size, row <= @lines.size

  @lines.insert(row, Line { statement: @spares.remove(spare), depth })
}

pub fn Board.put_back(edit self, row: Size) {
  require row < @lines.size

  @spares.push(@lines.remove(row).statement)
}

// `to` is the line's row after the move.
pub fn Board.move(edit self, from: Size, to: Size) {
  require from < @lines.size, to < @lines.size

  line = @lines.remove(from)
  @lines.insert(to, line)
}

pub fn Board.nest(edit self, row: Size, depth: Size) {
  require row < @lines.size

  @lines[row].depth = depth
}
