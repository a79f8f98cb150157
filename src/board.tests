import ./helpers { countdown_file, lines_of }
import ./puzzle_file

fn deal_file(source: Str, seed: Int) -> Board {
  var rng = random.new(seed)
  Board.deal(puzzle_file.parse(source), edit rng)
}

test "a deal has the solution's lines and the decoys" (seed: Int) {
  board = deal_file(countdown_file, seed)
  expect board.lines.is_empty()
  expect board.spares.map(spare => spare.text()).sorted().join("|")
    == `add 1 to n|repeat n times|say "go"|say n|subtract 1 from n|while n > 0`
}

test "a deal is in the author's order only if there's no other" (seed: Int) {
  start = "title: a\ngoal: b\nsolution:\n say 1\n"
  expect deal_file("{start} say 2\nexamples: -> 1, 2", seed).spares[0].text() == "say 2"
  expect deal_file("{start} say 1\nexamples: -> 1, 1", seed).spares.size == 2
}

test "the lines that a start leaves are in the author's order only if there's no other" (
  seed: Int,
) {
  (start, left) = each(
    ("say 1|say 2", "say 1|say 3"),
    ("say 1|say 4|say 1", "say 3|say 2"),
    ("say 3|say 2", "say 1|say 1"),
    ("say 3|say 2|say 1|say 1", ""),
  )

  text = "title: a\ngoal: b\nsolution:\n say 1\n say 2\n say 3\n say 1\ndecoys: say 4"
  dealt = puzzle_file.parse("{text}\nexamples: -> 1, 2, 3, 1{helpers.start_section(start)}")
  var rng = random.new(seed)
  spares = Board.deal_with(dealt, dealt.start, edit rng).spares.map(spare => spare.text())
  expect spares.filter(spare => spare != "say 4").join("|") == left
}

test "a start that's the end of the solution leaves its beginning out of order" (seed: Int) {
  text = "title: a\ngoal: b\nsolution:\n say n\n set n to n * 2\n add 1 to n\n say n"
  dealt = puzzle_file.parse("{text}\nstart:\n add 1 to n\n say n\nexamples: n = 3 -> 3, 7")
  var rng = random.new(seed)
  spares = Board.deal_with(dealt, dealt.start, edit rng).spares.map(spare => spare.text())
  expect spares == ["set n to n * 2", "say n"]
}

// Returns every way to give each of the start's lines a place in the solution that reads like it. A
// decoy has none.
fn placings(start: [Int], solution: [Int]) -> List<List<Int>> {
  var ways: List<List<Int>> = [[]]
  for number in start.filter(number => solution.has(number)) {
    var longer = List<List<Int>>()
    for way in ways {
      for place, wanted in solution {
        if wanted == number and not way.has(place) { longer.push(way + [place]) }
      }
    }

    ways = longer
  }

  ways
}

// Returns the most places that rise, though they needn't be next to each other.
fn most_in_order(places: [Int], after: Int = -1) -> Int {
  first = places.first() else return 0
  without = most_in_order(places[1..], after)
  if first > after { max(without, 1 + most_in_order(places[1..], first)) } else { without }
}

fn says(numbers: [Int]) -> List<Text> { numbers.map(number => "say {number}") }

test "whichever lines read the same, those that a start leaves aren't dealt in the author's order" {
  var rng = random.new(each(0..4)), telling_copies = 0
  for _ in 0..100 {
    solution = List.filled_by(3 + rng.below(4), _ => rng.below(3))
    var start = solution + [9]
    rng.shuffle(edit start)
    start.truncate(1 + rng.below(solution.size - 2))
    dealt = puzzle_file.parse(
      "title: a\ngoal: b\nsolution:\n {says(solution).join("\n ")}\ndecoys: say 9"
        + "\nexamples: -> {solution.map(number => "{number}").join(", ")}"
        + helpers.start_section(says(start).join("|"))
    )

    var seen = List<List<Text>>()
    for _ in 0..60 {
      spares = Board.deal_with(dealt, dealt.start, edit rng).spares.map(spare => spare.text())
      seen.push_unique(spares.filter(spare => spare != "say 9"))
    }

    // What the start leaves, for each choice of copies that keeps most of it in order.
    ways = placings(start, solution)
    most = ways.map(way => most_in_order(way)).max()
    var orders = List<List<Text>>()
    for way in ways.filter(way => most_in_order(way) == most) {
      var left = List<Int>()
      for place, number in solution {
        if not way.has(place) { left.push(number) }
      }

      orders.push_unique(says(left))
    }

    has_other_order = orders[0].any(line => line != orders[0][0])
    expect orders.any(order => not seen.has(order)) == has_other_order
    telling_copies += Int(has_other_order and orders.size == 1 and ways.size > 1)
  }

  expect telling_copies > 10
}

test "lines are placed, moved, nested and put back" {
  var board = Board { spares: lines_of("say 1|say 2|say 3").map(line => line.statement) }
  board.place(1, 0, 0)
  board.place(0, 1, 1)
  board.place(0, 0, 0)
  expect board.lines == lines_of("say 3|say 2|  say 1") and board.spares.is_empty()

  board.move(0, 2)
  board.nest(2, 2)
  expect board.lines == lines_of("say 2|  say 1|    say 3")

  board.put_back(1)
  expect board.lines == lines_of("say 2|    say 3") and board.spares[0].text() == "say 1"
}
