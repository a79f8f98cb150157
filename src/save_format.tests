import random
import ./drawn
import ./helpers { lines_of, twice_file }

fn sample() -> Saved {
  lines = lines_of(`while n > 0|  say "é"`)
  Saved {
    puzzles: Map.of_pairs([
      ("A \"b\"", SavedWork { lines, hints_used: 2, winners: [lines], had_tick: true }),
    ]),
  }
}

test "drawn programs are read back as they were written, under any title" (title: Text, seed: Int) {
  var rng = random.new(seed), saved = sample()
  lines = lines_of(drawn.block(edit rng, 4))
  winners = List.filled_by(rng.below(3), _ => lines_of(drawn.block(edit rng, 2)))
  saved.puzzles[title] = SavedWork {
    lines,
    hints_used: rng.below(1000),
    winners,
    had_tick: rng.chance(0.5),
  }

  expect decode(encode(saved)) == saved
}

test "a file is written in just this form, whatever the code calls its parts" {
  file = "Scrambled Program Puzzles save\n67111ee5\n"
    + `{"puzzles":{"a":{"stet_version":2,"lines":[{"statement":{"say_words":"hi"},"depth":1}],`
    + `"hints_used":2,"winners":[[{"statement":{"say_words":"ho"},"depth":0}]],"has_tick":true}}}`
  kept = SavedWork {
    lines: lines_of(`  say "hi"`),
    hints_used: 2,
    winners: [lines_of(`say "ho"`)],
    had_tick: true,
  }

  saved = Saved { puzzles: Map.of_pairs([("a", kept)]) }
  expect encode(saved) == file.bytes and decode(file) == saved
}

// The game wrote this when it kept only the latest program that won.
const older_file = "Scrambled Program Puzzles save\n4c6521a5\n"
  + `{"puzzles":{"Twice":{"lines":[{"statement":{"say":{"single":{"counter":"m"}}},"depth":0}`
  + `],"hints_used":2,"winner":[{"statement":{"set":["m",{"pair":[{"counter":"n"},"times",{"n`
  + `umber":2}]}]},"depth":0},{"statement":{"say":{"single":{"counter":"m"}}},"depth":0}]},"P`
  + `izza night":{"lines":[{"statement":{"set":["bill",{"pair":[{"counter":"pizzas"},"times",`
  + `{"number":8}]}]},"depth":0}],"hints_used":1}}}`

test "an older file opens with all of its work" {
  saved = decode(older_file)
  expect saved.puzzles == Map.of_pairs([
    (
      "Twice",
      SavedWork {
        lines: lines_of("say m"),
        hints_used: 2,
        winners: [lines_of("set m to n * 2|say m")],
        had_tick: true,
      },
    ),
    ("Pizza night", SavedWork { lines: lines_of("set bill to pizzas * 8"), hints_used: 1 }),
  ])
  expect decode(encode(saved)) == saved
}

test "a file that's cut short, added to or changed in any bit is refused" {
  whole = encode(sample())
  for at in 0..whole.size {
    reason = if at < heading.size { Unusable.foreign } else { Unusable.damaged }
    expect refusal(whole[..at]) == reason
    for bit in 0..8 {
      var changed = copy whole
      changed[at] ^= u8(1 << bit)
      expect refusal(changed) == reason
    }
  }

  expect refusal(concat([whole, " "])) == :damaged and refusal(twice_file) == :foreign
}

fn refusal(contents: [u8]) -> Unusable? {
  _ = decode(contents) catch reason { return reason }
  none
}

test "a right checksum doesn't make nonsense usable" {
  body = each("", "[]", `{"puzzles":{"a":{"hints_used":-1}}}`, `{"puzzles":{},"marks":1}`)
  expect refusal(concat([heading, checksum(body), "\n", body])) == :damaged
}
