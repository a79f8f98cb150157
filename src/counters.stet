// A running program's counters, and the arithmetic on them.
import ./syntax { Comparison, Condition, Expression, Operand, Operator }

pub data Counters { values: Map<Text, Int> = Map() }

pub Counters is Shown {
  fn text(self) -> Text { @values.map((name, value) => "{name} = {value}").join(", ") }
}

// Why a line can't be carried out.
pub type Fault = no_value(Text) | divided_by_zero | too_large

// Whether this is the answer in ordinary arithmetic, where numbers have no limit.
spec fn is_answer(answer: Int, left: Int, operator: Operator, right: Int) -> Bool {
  match operator {
    :plus => answer == left + right
    :minus => answer == left - right
    :times => answer == left * right
    :divided => is_remainder(left - answer * right, right)
    :modulo => is_remainder(answer, right) and (left - answer) % right == 0
  }
}

// A remainder lies between 0 and the divisor, and is never the divisor.
spec fn is_remainder(rest: Int, divisor: Int) -> Bool { 0 <= rest < divisor or divisor < rest <= 0 }

// Division rounds down, so `n mod 2` is 0 or 1 even if n is negative.
pub fn calculate(left: Int, operator: Operator, right: Int) -> Int {
  claim if succeeds { is_answer(result, left, operator, right) }

  // It's refused only if no number that a counter can hold is the answer.
  claim if fails {
    every answer: Int { not is_answer(answer, left, operator, right) }
  }

  if operator is :divided | :modulo and right == 0 { fail Fault.divided_by_zero }

  answer: Int? = match operator {
    :plus => left.checked_add(right)
    :minus => left.checked_sub(right)
    :times => left.checked_mul(right)
    :divided => if right == -1 { left.checked_mul(-1) } else { left.floor_div(right) }
    :modulo => if right == -1 { 0 } else { left.floor_mod(right) }
  }

  answer else fail Fault.too_large
}

fn compare(left: Int, comparison: Comparison, right: Int) -> Bool {
  claim if left < right { result == (comparison is :less | :at_most | :unequal) }
  claim if left == right { result == (comparison is :equal | :at_most | :at_least) }
  claim if left > right { result == (comparison is :greater | :at_least | :unequal) }

  match comparison {
    :equal => left == right
    :unequal => left != right
    :less => left < right
    :at_most => left <= right
    :greater => left > right
    :at_least => left >= right
  }
}

pub fn Counters.get(self, name: Str) -> Int { @values.get(name) else fail Fault.no_value(name) }

// Returns how many bits the counter that's furthest from 0 takes, without its sign.
pub fn Counters.width(self) -> Int {
  var bits = 0
  for _, value in @values { bits = max(bits, max(value, ~value).bit_width()) }
  bits
}

fn Counters.look_up(self, operand: Operand) -> Int {
  match operand {
    :number(number) => number
    :counter(name) => @get(name)
  }
}

pub fn Counters.evaluate(self, expression: Expression) -> Int {
  match expression {
    :single(operand) => @look_up(operand)
    :pair(left, operator, right) => calculate(@look_up(left), operator, @look_up(right))
  }
}

pub fn Counters.satisfy(self, condition: Condition) -> Bool {
  compare(@evaluate(condition.left), condition.comparison, @evaluate(condition.right))
}

pub fn Counters.set(edit self, name: Str, value: Expression) { @values[name] = @evaluate(value) }

pub fn Counters.change(edit self, name: Str, operator: Operator, amount: Expression) {
  @values[name] = calculate(@get(name), operator, @evaluate(amount))
}

test "division rounds down" {
  expect calculate(7, :divided, 2) == 3 and calculate(7, :modulo, 2) == 1
  expect calculate(-7, :divided, 2) == -4 and calculate(-7, :modulo, 2) == 1
  expect calculate(7, :divided, -2) == -4 and calculate(7, :modulo, -2) == -1
}

test "a calculation that has no answer is a fault" {
  expect calculate(1, each(Operator.divided, :modulo), 0) fails :divided_by_zero
  expect calculate(Int.max_value(), each(Operator.plus, :times), 2) fails :too_large
  expect calculate(Int.min_value(), :minus, 1) fails :too_large
  expect calculate(Int.min_value(), :divided, -1) fails :too_large
  expect calculate(Int.min_value(), :modulo, -1) == 0
}

test "a quotient and a remainder make up the number" (left: Int, right: Int) {
  quotient = calculate(left, :divided, right) catch _ { return }
  expect i128(quotient) * right + calculate(left, :modulo, right) == left
}
