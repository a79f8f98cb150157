import ./helpers { countdown_play, lines_of }

test "the selection stops at the ends, and stays off an empty side" {
  var play = countdown_play("")
  play.go(-1)
  play.switch_side()
  expect play.side == :spares and play.spare == 0
  play.go(99)
  expect play.spare == 5
  for _ in 0..6 { play.add_spare() }
  expect play.side == :program and play.row == 5
}

test "a held line goes with the selection, and the whole drag is undone at once" {
  var play = countdown_play(`say n|say "go"|while n > 0`)
  play.select(:program, 0)
  play.pick_up()
  for _ in 0..3 { play.go(1) }
  play.nest_by(1)
  play.let_go()
  play.go(-1)
  expect play.board.lines == lines_of(`say "go"|while n > 0|  say n`) and play.row == 1

  play.undo()
  expect play.board.lines == lines_of(`say n|say "go"|while n > 0`)
}

test "undo skips a move that changed nothing, and stops at the deal" {
  var play = countdown_play("say n")
  play.nest_by(-1)
  for _ in 0..each(1, 3) { play.undo() }
  expect play.board == countdown_play("").board
}

test "lines are put back one at a time or all at once" {
  var play = countdown_play(`while n > 0|  say n|say "go"`)
  play.put_back()
  play.clear()
  play.put_back()
  expect play.board.spares.size == 6
  play.undo()
  expect play.board.lines == lines_of("while n > 0|  say n")
}

test "a line can be nested under every loop and choice, and no further" {
  var play = countdown_play("say n")
  play.nest_by(9)
  expect play.board.lines[0].depth == 2
}

test "each different program that won is kept once, whatever happens to the board" {
  by_repeat = `repeat n times|  say n|  subtract 1 from n|say "go"`
  var play = countdown_play(`while n > 0|  say n|  subtract 1 from n|say "go"`)
  expect play.winners.is_empty()
  play.run()
  expect play.winners == [play.puzzle.solution]
  for source in [by_repeat, by_repeat, "say n"] {
    play.clear()
    helpers.arrange(edit play, source)
    play.run()
  }

  expect play.work() == Work {
    lines: lines_of("say n"),
    winners: [play.puzzle.solution, lines_of(by_repeat)],
    has_tick: true,
  }
}

test "saved work is resumed as it was, with nothing to undo" {
  left = Work {
    lines: lines_of(each("", `  say n|while n > 0|    say "go"`)),
    hints_used: 3,
    winners: [lines_of(`repeat n times|  say n|  subtract 1 from n|say "go"`), lines_of("say 1")],
    has_tick: true,
  }

  var rng = random.new(1), play = Play.new(countdown_play("").puzzle, edit rng, left.to_save())
  play.undo()
  expect play.work() == left and play.feedback is :quiet
  expect play.board.spares.size == 6 - left.lines.size
}

test "a resumed program that has every line is the side that's chosen" {
  var full = countdown_play(""), rng = random.new(1)
  for _ in 0..6 { full.add_spare() }
  expect Play.new(full.puzzle, edit rng, full.work().to_save()).side == :program
}
