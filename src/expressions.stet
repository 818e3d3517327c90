// Expressions whose names have been looked up and whose kinds have been checked.
import unicode
import ./functions { Function }
import ./operators { Operator }
import ./values { EvaluationError, Kind, Value }

pub type Expression =
  | constant(Value)
  | variable(slot: Size)
  | operations(first: Expression, rest: List<(Operator, Expression)>)  // from left to right
  | call(Function, arguments: List<Expression>)
  | choice(condition: Expression, then: Expression, otherwise: Expression)
  | template(pieces: List<Expression>)

// `slots` has a value for each variable of the Scope that the expression was parsed in.
pub fn Expression.evaluate(self, slots: [Value]) -> Value {
  claim if self is :variable(slot) {
    if slots[slot] is :refused(_) { fails } else { succeeds and result == slots[slot] }
  }

  match self {
    :constant(value) => value
    :variable(slot) => {
      if slots[slot] is :refused(message) { fail EvaluationError { message } }
      slots[slot]
    }
    :operations(first, rest) => {
      var value = first.evaluate(slots)
      for (operator, right) in rest {
        if not operator.is_settled_by(value) {
          value = operator.apply(value, right.evaluate(slots))
        }
      }

      value
    }
    :call(function, arguments) =>
      function.apply(arguments.map(argument => argument.evaluate(slots)))
    :choice(condition, then, otherwise) => if condition.holds(slots) {
      then.evaluate(slots)
    } else {
      otherwise.evaluate(slots)
    }
    :template(pieces) => {
      var joined = ""
      for piece in pieces {
        value = piece.evaluate(slots)
        :text(text) = value else return value  // If a piece is missing, so is the whole.
        joined.add(text)
      }

      :text(joined)
    }
  }
}

pub fn Expression.holds(self, slots: [Value]) -> Bool { @evaluate(slots) is :condition(true) }

pub data Variable { expression: Expression, kind: Kind }

// The names that a script can use at some point in it. Each one that's declared takes the next
// slot.
pub type Scope {
  variables: Map<Text, Variable> = Map(),
  columns: Map<Text, Variable> = Map(),
  slot_count: Size = 0,
}

pub fn Scope.new() -> Scope { Scope {} }

// Hides any earlier variable of that name.
pub fn Scope.declare(edit self, name: Str, kind: Kind) {
  @variables[unicode.name_key(name)] = Variable { expression: :variable(@slot_count), kind }
  @slot_count += 1
}

// For a value that no shot can have. It takes no slot.
pub fn Scope.declare_missing(edit self, name: Str, kind: Kind) {
  @variables[unicode.name_key(name)] = Variable { expression: :constant(:missing(name)), kind }
}

// A column is a variable too, unless its heading is already the name of one.
pub fn Scope.declare_column(edit self, heading: Str) {
  key = unicode.name_key(heading)
  variable = Variable { expression: :variable(@slot_count), kind: :text }
  @columns[key] = variable
  if not @variables.has(key) { @variables[key] = variable }
  @slot_count += 1
}

pub fn Scope.variable(self, name: Str) -> Variable? { @variables.get(unicode.name_key(name)) }

pub fn Scope.column(self, heading: Str) -> Variable? { @columns.get(unicode.name_key(heading)) }

pub fn Scope.names(self) -> List<Text> { @variables.keys() }
