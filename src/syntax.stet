// The statements of the puzzle language: what one line can say, and how it's read and written.
import json { Json }
import ./tokens { SyntaxError, Tokens }

pub table Operator | symbol: Str {
  plus             | "+"
  minus            | "-"
  times            | "*"
  divided          | "/"
  modulo           | "mod"
}

pub table Comparison | symbol: Str {
  equal              | "="
  unequal            | "!="
  less               | "<"
  at_most            | "<="
  greater            | ">"
  at_least           | ">="
}

pub type Operand = number(Int) | counter(Text)

// There's at most one operator, so that a beginner has no precedence to learn.
pub type Expression = single(Operand) | pair(Operand, Operator, Operand)

pub data Condition { left: Expression, comparison: Comparison, right: Expression }

pub type Statement =
  | set(Text, Expression)
  | add(Expression, Text)
  | subtract(Expression, Text)
  | say(Expression)
  | say_words(Frozen<Text>)  // Shared, since an endless loop may say them a million times.
  | repeat(Expression)
  | loop_while(Condition)
  | when(Condition)
  | otherwise_when(Condition)
  | otherwise

// A save file holds a line's parts, and not its text, so that it's proved to read back the same.
pub Operand is Json
pub Expression is Json
pub Condition is Json
pub Statement is Json

// Whether other lines have to be nested under this one.
pub fn Statement.opens_block(self) -> Bool {
  self is :repeat(_) | :loop_while(_) | :when(_) | :otherwise_when(_) | :otherwise
}

pub fn Statement.is_else(self) -> Bool { self is :otherwise_when(_) | :otherwise }

// Whether running this line may change the answer to the test.
pub fn Statement.affects(self, condition: Condition) -> Bool {
  match self {
    :set(name, _) | :add(_, name) | :subtract(_, name) =>
      condition.left.mentions(name) or condition.right.mentions(name)
    else => false
  }
}

fn Expression.mentions(self, name: Str) -> Bool {
  match self {
    :single(operand) => operand == :counter(name)
    :pair(left, _, right) => left == :counter(name) or right == :counter(name)
  }
}

fn read_operand(edit input: Tokens) -> Operand {
  if input.eat_number() is some(number) { return :number(number) }
  :counter(input.eat_name() else fail input.expected("a number or a counter"))
}

fn eat_operator(edit input: Tokens) -> Operator? {
  for operator in Operator.all {
    if input.eat(operator.symbol) { return operator }
  }

  none
}

fn read_expression(edit input: Tokens) -> Expression {
  left = read_operand(edit input)
  operator = eat_operator(edit input) else return :single(left)
  right = read_operand(edit input)
  if eat_operator(edit input) is not none {
    fail SyntaxError { message: "a calculation has only one operator, so use two lines for this" }
  }

  :pair(left, operator, right)
}

fn read_condition(edit input: Tokens) -> Condition {
  left = read_expression(edit input)
  for comparison in Comparison.all {
    if input.eat(comparison.symbol) {
      return Condition { left, comparison, right: read_expression(edit input) }
    }
  }

  fail input.expected("one of = != < <= > >=")
}

fn read_statement(edit input: Tokens) -> Statement {
  if input.eat("set") {
    name = input.need_name()
    input.need("to")
    :set(name, read_expression(edit input))
  } else if input.eat("add") {
    amount = read_expression(edit input)
    input.need("to")
    :add(amount, input.need_name())
  } else if input.eat("subtract") {
    amount = read_expression(edit input)
    input.need("from")
    :subtract(amount, input.need_name())
  } else if input.eat("say") {
    words = input.eat_quoted() else return :say(read_expression(edit input))
    :say_words(Frozen.of(words))
  } else if input.eat("repeat") {
    count = read_expression(edit input)
    input.need("times")
    :repeat(count)
  } else if input.eat("while") {
    :loop_while(read_condition(edit input))
  } else if input.eat("if") {
    :when(read_condition(edit input))
  } else if input.eat("else") {
    if input.eat("if") { :otherwise_when(read_condition(edit input)) } else { :otherwise }
  } else {
    fail input.expected("set, add, subtract, say, repeat, while, if or else")
  }
}

pub fn parse(line: Str) -> Statement {
  var input = Tokens.new(line)
  statement = read_statement(edit input)
  input.need_end()
  statement
}

pub Operand is Shown {
  fn text(self) -> Text {
    match self {
      :number(number) => "{number}"
      :counter(name) => name
    }
  }
}

pub Expression is Shown {
  fn text(self) -> Text {
    match self {
      :single(operand) => "{operand}"
      :pair(left, operator, right) => "{left} {operator.symbol} {right}"
    }
  }
}

pub Condition is Shown {
  fn text(self) -> Text { "{@left} {@comparison.symbol} {@right}" }
}

// Every line is written with the same spacing, so an author's habits can't give a decoy away.
pub Statement is Shown {
  fn text(self) -> Text {
    match self {
      :set(name, value) => "set {name} to {value}"
      :add(amount, name) => "add {amount} to {name}"
      :subtract(amount, name) => "subtract {amount} from {name}"
      :say(value) => "say {value}"
      :say_words(words) => "say \"{words}\""
      :repeat(count) => "repeat {count} times"
      :loop_while(condition) => "while {condition}"
      :when(condition) => "if {condition}"
      :otherwise_when(condition) => "else if {condition}"
      :otherwise => "else"
    }
  }
}
