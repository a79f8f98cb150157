// A running program's counters, and the arithmetic on them.
import ./syntax { Condition, Expression, Operand, Operator }

pub data Counters { values: Map<Text, Int> = Map() }

pub Counters is Shown {
  fn text(self) -> Text { @values.map((name, value) => "{name} = {value}").join(", ") }
}

// Why a line can't be carried out.
pub type Fault = no_value(Text) | divided_by_zero | too_large

// Division rounds down, so `n mod 2` is 0 or 1 even if n is negative.
pub fn calculate(left: Int, operator: Operator, right: Int) -> Int {
  if operator is :divided | :modulo and right == 0 { fail Fault.divided_by_zero }

  answer: Int? = match operator {
    :plus => left.checked_add(right)
    :minus => left.checked_sub(right)
    :times => left.checked_mul(right)
    :divided => if right == -1 { left.checked_mul(-1) } else { left.floor_div(right) }
    :modulo => if right == -1 { 0 } else { left.floor_mod(right) }
  }

  answer else fail Fault.too_large
}

pub fn Counters.get(self, name: Str) -> Int { @values.get(name) else fail Fault.no_value(name) }

fn Counters.look_up(self, operand: Operand) -> Int {
  match operand {
    :number(number) => number
    :counter(name) => @get(name)
  }
}

pub fn Counters.evaluate(self, expression: Expression) -> Int {
  match expression {
    :single(operand) => @look_up(operand)
    :pair(left, operator, right) => calculate(@look_up(left), operator, @look_up(right))
  }
}

pub fn Counters.satisfy(self, condition: Condition) -> Bool {
  left = @evaluate(condition.left)
  right = @evaluate(condition.right)
  match condition.comparison {
    :equal => left == right
    :unequal => left != right
    :less => left < right
    :at_most => left <= right
    :greater => left > right
    :at_least => left >= right
  }
}

pub fn Counters.set(edit self, name: Str, value: Expression) { @values[name] = @evaluate(value) }

pub fn Counters.change(edit self, name: Str, operator: Operator, amount: Expression) {
  @values[name] = calculate(@get(name), operator, @evaluate(amount))
}

test "division rounds down" {
  expect calculate(7, :divided, 2) == 3 and calculate(7, :modulo, 2) == 1
  expect calculate(-7, :divided, 2) == -4 and calculate(-7, :modulo, 2) == 1
  expect calculate(7, :divided, -2) == -4 and calculate(7, :modulo, -2) == -1
}

test "a calculation that has no answer is a fault" {
  expect calculate(1, each(Operator.divided, :modulo), 0) fails :divided_by_zero
  expect calculate(Int.max_value(), each(Operator.plus, :times), 2) fails :too_large
  expect calculate(Int.min_value(), :minus, 1) fails :too_large
  expect calculate(Int.min_value(), :divided, -1) fails :too_large
  expect calculate(Int.min_value(), :modulo, -1) == 0
}

test "a quotient and a remainder make up the number" (left: Int, right: Int) {
  quotient = calculate(left, :divided, right) catch _ { return }
  expect i128(quotient) * right + calculate(left, :modulo, right) == left
}
