import random
import ./counters { Counters }
import ./drawn
import ./helpers { lines_of, named_rows }
import ./plain
import ./program { Program }

// Runs a program that has no inputs. Returns the message, and the rows that are marked ∞.
fn feedback_on(lines: [Line], steps: Size) -> (Text, List<Size>) {
  example = Example { inputs: Counters {}, expected: [] }
  trial = judge.try_example(Program.new(lines), example, steps)
  feedback = Feedback.ran(Frozen.of(Verdict { trials: [trial] }))
  (message, _) = feedback.message([example], 0) else panic("a run always has a message")
  rows = List.filled_by(lines.size, row => Size(row))
  (message, rows.filter(row => feedback.mark(lines, row, 0)?.sign.symbol == "∞"))
}

test "whichever loop is blamed, the endless one is among those that are named and marked" {
  var rng = random.new(each(0..4)), wrong_guesses = 0, most_named = 0
  for _ in 0..250 {
    lines = lines_of(drawn.with_wrong_way_loop(edit rng))
    steps = 2000 + rng.below(2000)
    (message, marked) = feedback_on(lines, steps)
    if not message.contains("seems endless") { continue }

    named = named_rows(message)
    endless =
      lines.find_where(line => line.statement.text() == drawn.endless_head) else panic("it's there")
    expect named.has(endless) and named[1..].is_sorted()
    expect marked == named.sorted()
    expect marked == plain.run(lines, Map(), steps).whiles_under_way(lines)
    wrong_guesses += Int(named[0] != endless)
    most_named = max(most_named, named.size)
  }

  expect wrong_guesses > 20 and most_named >= 4
}

test "however late an endless while starts, each one under way is named and marked" {
  var rng = random.new(each(0..4)), messages = List<Text>(), overflowing_tests = 0
  for _ in 0..250 {
    steps = 1000 + rng.below(1000)
    lines = lines_of(drawn.with_late_loop(edit rng, steps))
    (message, marked) = feedback_on(lines, steps)

    model = plain.run(lines, Map(), steps)
    expect model.outcome is :out_of_steps | :crashed(:too_large)
    under_way = model.whiles_under_way(lines)
    named = named_rows(message).filter(row => lines[row].statement is :loop_while(_))
    for row in under_way { expect named.has(row) }
    expect marked == under_way

    is_guess = message.contains("seems endless")
    expect message.ends_with("may be endless.") == (not is_guess and not under_way.is_empty())
    if is_guess { continue }
    expect under_way.is_empty() or named == under_way
    overflowing_tests += Int(model.outcome is :crashed(_) and under_way.has(model.row))
    messages.push(message)
  }

  for words in ["stopped. The loop", "too large. The loop", " or "] {
    expect messages.count(message => message.contains(words)) > 10
  }

  expect overflowing_tests > 5
}
