fn complaint(line: Str) -> Text {
  _ = parse(line) catch e { return e.message }
  "accepted"
}

test "each kind of line is written back as it was read" {
  line = each(
    "set total to 0",
    "set x to -9223372036854775808",
    "add n mod 10 to digit_sum",
    "subtract a - -1 from b2",
    "say n / 2",
    `say "très bien, # 1"`,
    "repeat n + 1 times",
    "while d * d <= n",
    "if n mod 2 != 0",
    "else if a >= b",
    "else",
  )
  expect parse(line).text() == line
}

test "spacing makes no difference" { expect parse("  while\tn-1>0 ") == parse("while n - 1 > 0") }

test "a mistake says what was expected" {
  expect complaint("set x 1") == "expected `to`, but found `1`"
  expect complaint("add 1 to times") == "expected a counter's name, but found `times`"
  expect complaint("repeat 3") == "expected `times`, but the line ends"
  expect complaint("if n") == "expected one of = != < <= > >=, but the line ends"
  expect complaint("if n == 1") == "expected a number or a counter, but found `=`"
  expect complaint(`else "x"`) == `expected the end of the line, but found "x"`
  expect complaint("say -n") == "expected digits after `-`, but found `n`"
  expect complaint(`say "oops`) == "the closing quote is missing"
  expect complaint("say (n)") == "can't understand `(n)`"
  expect complaint("say 9223372036854775808") == "9223372036854775808 has too many digits"
  expect complaint("say 3 * n + 1").starts_with("a calculation has only one operator")
  expect complaint("print n").starts_with("expected set, add, subtract")
}

test "any text is refused, or reads back the same" (start: u8, rest: Text) {
  starts = ["", "say ", "say \"", "set x to ", "if 1 <"]
  statement = parse(starts[start % starts.size] + rest) catch _ { return }
  expect parse(statement.text()) == statement
}
