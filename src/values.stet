// The values that a script works with.

pub table Kind | noun: Str {
  text         | "text"
  number       | "a number"
  condition    | "a condition"
  time         | "a time"
  duration     | "a duration"
}

// A value of any kind but a condition may be missing. It keeps the name of what was blank, so that
// an error can give it. Only a variable can be `refused`, and reading it is an error, so no
// operator or function meets one.
pub type Value =
  | text(Text)
  | number(Int)
  | condition(Bool)
  | time(Moment)
  | duration(Duration)
  | missing(name: Text)
  | refused(reason: Text)

// Why a well-formed expression has no value for some shot.
pub data EvaluationError { message: Text }
