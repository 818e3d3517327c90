test "times and durations can be added, subtracted and scaled" {
  noon = Moment.from_seconds(43_200)
  expect Operator.plus.apply(:time(noon), :duration(1h)) == :time(noon + 1h)
  expect Operator.minus.apply(:time(noon), :time(noon + 2s)) == :duration(-2s)
  expect Operator.times.apply(:number(3), :duration(20m)) == :duration(1h)
  expect Operator.divided.apply(:duration(150m), :duration(1h)) == :number(2)
}

test "division rounds down" {
  expect Operator.divided.apply(:number(-7), :number(2)) == :number(-4)
  expect Operator.remainder.apply(:number(-7), :number(2)) == :number(1)
  expect Operator.divided.apply(:number(7), :number(-2)) == :number(-4)
}

test "a result that doesn't exist is an error" {
  expect Operator.plus.apply(:number(Int.max_value()), :number(1)) fails EvaluationError { .. }
  expect Operator.divided.apply(:number(Int.min_value()), :number(-1)) fails EvaluationError { .. }
  expect Operator.remainder.apply(:number(1), :number(0)) fails EvaluationError { .. }
  expect Operator.plus.apply(
    :time(Moment.epoch()),
    :duration(24h * 365 * 9000),
  ) fails EvaluationError { .. }
}

test "a missing value passes through arithmetic, and only != holds of it" {
  blank = Value.missing("rating")
  expect Operator.plus.apply(:number(1), blank) == blank
  expect Operator.otherwise.apply(blank, :number(1)) == :number(1)
  expect Operator.unequal.apply(blank, blank) == :condition(true)
  comparison: Operator = each(:equal, :at_most, :at_least, :below, :above)
  expect comparison.apply(blank, each(blank, :number(1))) == :condition(false)
}

fn kind_of(value: Value) -> Kind? {
  match value {
    :text(_) => :text
    :number(_) => :number
    :condition(_) => :condition
    :time(_) => :time
    :duration(_) => :duration
    :missing(_) | :refused(_) => none
  }
}

test "an operator gives the kind that it promises, or fails" (left: Value, right: Value) {
  (some(left_kind), some(right_kind)) = (kind_of(left), kind_of(right)) else return
  for operator in Operator.all {
    kind = operator.result_kind(left_kind, right_kind) else continue
    value = operator.apply(left, right) catch EvaluationError(_) { continue }
    expect kind_of(value) == kind
  }
}
