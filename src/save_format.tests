import random
import ./drawn
import ./helpers { lines_of, twice_file }

fn sample() -> Saved {
  lines = lines_of(`while n > 0|  say "é"`)
  Saved { puzzles: Map.of_pairs([("A \"b\"", Work { lines, hints_used: 2, winner: lines })]) }
}

test "drawn programs are read back as they were written, under any title" (title: Text, seed: Int) {
  var rng = random.new(seed), saved = sample()
  lines = lines_of(drawn.block(edit rng, 4))
  winner = if rng.chance(0.5) { lines_of(drawn.block(edit rng, 2)) } else { none }
  saved.puzzles[title] = Work { lines, hints_used: rng.below(1000), winner }
  expect decode(encode(saved)) == saved
}

test "a file that's cut short, added to or changed in any bit is refused" {
  whole = encode(sample())
  for at in 0..whole.size {
    reason = if at < heading.size { Unusable.foreign } else { Unusable.damaged }
    expect refusal(whole[..at]) == reason
    for bit in 0..8 {
      var changed = copy whole
      changed[at] ^= u8(1 << bit)
      expect refusal(changed) == reason
    }
  }

  expect refusal(concat([whole, " "])) == :damaged and refusal(twice_file) == :foreign
}

fn refusal(contents: [u8]) -> Unusable? {
  _ = decode(contents) catch reason { return reason }
  none
}

test "a right checksum doesn't make nonsense usable" {
  body = each("", "[]", `{"puzzles":{"a":{"hints_used":-1}}}`, `{"puzzles":{},"marks":1}`)
  expect refusal(concat([heading, checksum(body), "\n", body])) == :damaged
}
