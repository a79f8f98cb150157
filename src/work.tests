import random
import ./drawn
import ./helpers { lines_of, stricter_twice_file, twice_file }
import ./plain
import ./puzzle_file

const by_decoy = "set m to n + 2|say m"
const by_author = "set m to n * 2|say m"

test "the tick stays only if a program that won passes today's examples" {
  stricter = puzzle_file.parse(stricter_twice_file)
  lucky = Work {
    lines: lines_of(by_decoy),
    hints_used: 2,
    winners: [lines_of(by_decoy)],
    has_tick: true,
  }

  expect lucky.to_save().fitted_to(puzzle_file.parse(twice_file)) == lucky
  expect lucky.to_save().fitted_to(stricter) == Work { ..lucky, has_tick: false }
  cleared = Work { winners: [lines_of(by_author), lines_of(by_decoy)], has_tick: true }
  expect cleared.to_save().fitted_to(stricter) == cleared
}

test "a program that passes earns no tick unless the puzzle has all of its lines" {
  winner = each("say 4", "set m to n * 2|" + by_author, "set m to n * 2|  say m", "")
  saved = SavedWork { winners: [lines_of(winner)], had_tick: true }
  expect saved.fitted_to(puzzle_file.parse(twice_file)) == Work { winners: saved.winners }
}

test "later copies are dropped first, and the rest are nested as deep as the puzzle allows" {
  text = "title: a\ngoal: b\nsolution:\n repeat 1 times\n  say 1\n say 1\nexamples: -> 1, 1"
  saved = SavedWork { lines: lines_of("    say 1|say 2|say 1|  repeat 1 times|  say 1") }
  expect saved.fitted_to(puzzle_file.parse(text)).lines
    == lines_of("  say 1|say 1|  repeat 1 times")
}

// Follows README.md's words on an edited puzzle, with the plain model.
fn plainly_fitted(saved: SavedWork, today: Puzzle) -> Work {
  var lines = List<Line>()
  for row, line in saved.lines {
    if not plain.has_copy_for(saved.lines, row, today) { continue }
    lines.push(Line { ..line, depth: min(line.depth, plain.deepest_level(today)) })
  }

  has_tick = saved.winners.any(won => plain.wins(won, today))
  Work { lines, hints_used: saved.hints_used, winners: saved.winners, has_tick }
}

test "work on a drawn puzzle keeps the lines and the tick that an edited one still allows" {
  var rng = random.new(each(0..4)), ticks = 0, lost_ticks = 0, lost_lines = 0
  for _ in 0..100 {
    (file, other) = (drawn.puzzle(edit rng), drawn.puzzle(edit rng))

    // The edit puts in the other's solution and examples, and keeps most old lines as decoys.
    decoys = other.solution
      .filter(
        line => rng.chance(0.9) and not file.solution.any(own => own.statement == line.statement)
      )
      .map(line => "\n {line.statement}")
    today = puzzle_file.parse(file.text.replace("\ndecoys:", "\ndecoys:" + decoys.join("")))
    var lines = file.solution + other.solution
    rng.shuffle(edit lines)
    for edit line in lines { line.depth += rng.below(3) }
    winners = List.filled_by(rng.below(4), _ => if rng.chance(0.5) {
      copy file.solution
    } else {
      copy other.solution
    })

    saved = SavedWork { lines, hints_used: rng.below(3), winners, had_tick: rng.chance(0.5) }

    fitted = saved.fitted_to(today)
    expect fitted == plainly_fitted(saved, today) and fitted.to_save().fitted_to(today) == fitted
    ticks += Int(fitted.has_tick)
    lost_ticks += Int(not fitted.has_tick and not winners.is_empty())
    lost_lines += Int(fitted.lines.size < lines.size)
  }

  expect ticks > 10 and lost_ticks > 10 and lost_lines > 10
}
