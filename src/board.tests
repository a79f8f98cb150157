import ./helpers { countdown_file, lines_of }
import ./puzzle_file

fn deal_file(source: Str, seed: Int) -> Board {
  var rng = random.new(seed)
  Board.deal(puzzle_file.parse(source), edit rng)
}

test "a deal has the solution's lines and the decoys" (seed: Int) {
  board = deal_file(countdown_file, seed)
  expect board.lines.is_empty()
  expect board.spares.map(spare => spare.text()).sorted().join("|")
    == `add 1 to n|repeat n times|say "go"|say n|subtract 1 from n|while n > 0`
}

test "a deal is in the author's order only if there's no other" (seed: Int) {
  start = "title: a\ngoal: b\nsolution:\n say 1\n"
  expect deal_file("{start} say 2\nexamples: -> 1, 2", seed).spares[0].text() == "say 2"
  expect deal_file("{start} say 1\nexamples: -> 1, 1", seed).spares.size == 2
}

test "the lines that a start leaves are in the author's order only if there's no other" (
  seed: Int,
) {
  (start, left) = each(
    ("say 1|say 2", "say 1|say 3"),
    ("say 1|say 4|say 1", "say 3|say 2"),
    ("say 3|say 2", "say 1|say 1"),
    ("say 3|say 2|say 1|say 1", ""),
  )

  text = "title: a\ngoal: b\nsolution:\n say 1\n say 2\n say 3\n say 1\ndecoys: say 4"
  dealt = puzzle_file.parse("{text}\nexamples: -> 1, 2, 3, 1{helpers.start_section(start)}")
  var rng = random.new(seed)
  spares = Board.deal_with(dealt, dealt.start, edit rng).spares.map(spare => spare.text())
  expect spares.filter(spare => spare != "say 4").join("|") == left
}

test "a start that's the end of the solution leaves its beginning out of order" (seed: Int) {
  text = "title: a\ngoal: b\nsolution:\n say n\n set n to n * 2\n add 1 to n\n say n"
  dealt = puzzle_file.parse("{text}\nstart:\n add 1 to n\n say n\nexamples: n = 3 -> 3, 7")
  var rng = random.new(seed)
  spares = Board.deal_with(dealt, dealt.start, edit rng).spares.map(spare => spare.text())
  expect spares == ["set n to n * 2", "say n"]
}

test "lines are placed, moved, nested and put back" {
  var board = Board { spares: lines_of("say 1|say 2|say 3").map(line => line.statement) }
  board.place(1, 0, 0)
  board.place(0, 1, 1)
  board.place(0, 0, 0)
  expect board.lines == lines_of("say 3|say 2|  say 1") and board.spares.is_empty()

  board.move(0, 2)
  board.nest(2, 2)
  expect board.lines == lines_of("say 2|  say 1|    say 3")

  board.put_back(1)
  expect board.lines == lines_of("say 2|    say 3") and board.spares[0].text() == "say 1"
}
