// The script's binary operators: which kinds they take, and what they give.
import time
import ./accents
import ./values { EvaluationError, Kind, Value }

// A symbol comes before any shorter one that it starts with, since the parser tries them in order.
pub table Operator | symbol: Str | precedence: Int {
  either           | "or"        | 1
  both             | "and"       | 2
  equal            | "=="        | 3
  unequal          | "!="        | 3
  at_most          | "<="        | 3
  at_least         | ">="        | 3
  below            | "<"         | 3
  above            | ">"         | 3
  otherwise        | "??"        | 4
  plus             | "+"         | 5
  minus            | "-"         | 5
  times            | "*"         | 6
  divided          | "/"         | 6
  remainder        | "%"         | 6
}

// Returns none if the operator can't be used on these kinds.
pub fn Operator.result_kind(self, left: Kind, right: Kind) -> Kind? {
  match self {
    :either | :both => if left == :condition and right == :condition { :condition } else { none }
    :equal | :unequal => if left == right { :condition } else { none }
    :at_most | :at_least | :below | :above => if left == right
        and left is :number | :time | :duration {
      :condition
    } else {
      none
    }
    :otherwise => if left == right { left } else { none }
    :plus | :minus | :times | :divided | :remainder => arithmetic_kind(left, self, right)
  }
}

table arithmetic_kind(left: Kind, operator: Operator, right: Kind) -> Kind? {
  :number   | _                  | :number   => :number
  :time     | :plus or :minus    | :duration => :time
  :time     | :minus             | :time     => :duration
  :duration | :plus or :minus    | :duration => :duration
  :duration | :times or :divided | :number   => :duration
  :number   | :times             | :duration => :duration
  :duration | :divided           | :duration => :number
  _         | _                  | _         => none
}

// Whether `left` is the answer, so that the right side needn't be worked out.
pub fn Operator.is_settled_by(self, left: Value) -> Bool {
  (self, left) is (:either, :condition(true)) | (:both, :condition(false))
    or (self == :otherwise and left is not :missing(_))
}

// A missing value equals nothing and is in no order, and arithmetic on one gives a missing value.
pub fn Operator.apply(self, left: Value, right: Value) -> Value {
  is_known = left is not :missing(_) and right is not :missing(_)
  match self {
    :either | :both | :otherwise => if @is_settled_by(left) { left } else { right }
    :equal => :condition(is_known and are_equal(left, right))
    :unequal => :condition(not is_known or not are_equal(left, right))
    :at_most => :condition(is_known and measure(left).amount <= measure(right).amount)
    :at_least => :condition(is_known and measure(left).amount >= measure(right).amount)
    :below => :condition(is_known and measure(left).amount < measure(right).amount)
    :above => :condition(is_known and measure(left).amount > measure(right).amount)
    :plus => @calculate(left, right, (a, b) => a.checked_add(b))
    :minus => @calculate(left, right, (a, b) => a.checked_sub(b))
    :times => @calculate(left, right, (a, b) => a.checked_mul(b))
    :divided =>
      @calculate(left, right, (a, b) => a.checked_div(divisor(b)).map(_ => a.floor_div(b)))
    :remainder =>
      @calculate(left, right, (a, b) => a.checked_div(divisor(b)).map(_ => a.floor_mod(b)))
  }
}

fn are_equal(left: Value, right: Value) -> Bool {
  if (left, right) is (:text(a), :text(b)) { accents.are_equal(a, b) } else { left == right }
}

fn divisor(amount: Int) -> Int {
  if amount == 0 { fail EvaluationError { message: "this divides by zero" } }
  amount
}

// `combine` returns none if it overflows.
fn Operator.calculate<E>(
  self,
  left: Value,
  right: Value,
  combine: fn(Int, Int) -> Int? fails E,
) -> Value {
  if left is :missing(_) { return left }
  if right is :missing(_) { return right }

  (a, b) = (measure(left), measure(right))
  kind = @result_kind(a.kind, b.kind) else panic("the parser checked the kinds")
  if combine(a.amount, b.amount) is some(amount)
      and Measure { kind, amount }.value() is some(value) {
    return value
  }

  fail EvaluationError { message: "this gives {kind.noun} that's out of range" }
}

// A value as a number. Times and durations are counted in microseconds.
type Measure { kind: Kind, amount: Int }

fn measure(value: Value) -> Measure {
  match value {
    :number(amount) => Measure { kind: :number, amount }
    :time(moment) => Measure { kind: :time, amount: moment.micros() }
    :duration(length) => Measure { kind: :duration, amount: length.micros() }
    :text(_) | :condition(_) | :missing(_) | :refused(_) => panic("the parser checked the kinds")
  }
}

// Returns none if the amount is out of its kind's range.
fn Measure.value(self) -> Value? {
  match @kind {
    :number => :number(@amount)
    :duration => :duration(try Duration.checked_from_micros(@amount))
    :time => {
      moment = try Moment.checked_from_micros(@amount)
      if time.min_millis <= moment.ms() <= time.max_millis { :time(moment) } else { none }
    }
    :text | :condition => panic("arithmetic gives neither")
  }
}
