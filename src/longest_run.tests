// Each letter stands for a different line.
fn statements(letters: Str) -> List<Statement> {
  letters.bytes.map(letter => Statement.say(:single(:number(letter))))
}

fn rows_of_run(mine: Str, authors: Str) -> List<Size> {
  find(statements(mine), statements(authors)).map(pair => pair.row)
}

test "other lines may stand between those of a run" {
  expect rows_of_run("eaxbdy", "abcde") == [1, 3, 4]
}

test "there may be no run at all" { expect rows_of_run(each("", "xy"), "abc").is_empty() }

test "of runs that tie, just one is chosen" { expect rows_of_run("cba", "abc") == [2] }

test "a line that the author has twice counts as whichever makes the longer run" {
  expect rows_of_run("bca", "abca") == [0, 1, 2]
  expect rows_of_run("abc", "abca") == [0, 1, 2]
}
