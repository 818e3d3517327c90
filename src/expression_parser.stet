// Parses an expression and checks it, so that a mistake is found even in a branch that no shot
// takes.
import scan { Scanner }
import time
import ./camera_time { read_time }
import ./expressions { Expression, Scope }
import ./functions { Function }
import ./operators { Operator }
import ./values { Kind, Value }

pub data Typed { expression: Expression, kind: Kind }

// A dot is part of a word, as in `burst.size` and `1.5s`.
pub const word_bytes = ascii_set_where(c => c is 'a'..='z' | 'A'..='Z' | '0'..='9' | '_' | '.')

pub fn next_token_offset(edit input: Scanner) -> Size {
  _ = input.skip_to_token()
  input.offset()
}

pub fn parse_expression(edit input: Scanner, scope: Scope) -> Typed {
  parse_above(edit input, scope, 0) catch TooDeep(_) {
    fail input.error("this is nested too deeply")
  }
}

pub fn parse_kind(edit input: Scanner, scope: Scope, kind: Kind) -> Expression {
  start = next_token_offset(edit input)
  parsed = parse_expression(edit input, scope)
  if parsed.kind != kind {
    fail input.error_at(start, "expected {kind.noun}, but this is {parsed.kind.noun}")
  }

  parsed.expression
}

// Parses as far as the first operator that binds no tighter than `precedence`.
fn parse_above(edit input: Scanner, scope: Scope, precedence: Int) -> Typed {
  max_depth 500  // This keeps the parser within its stack, and evaluating too.

  first = parse_operand(edit input, scope)
  var kind = first.kind, rest = List<(Operator, Expression)>()
  loop {
    start = next_token_offset(edit input)
    operator = eat_operator(edit input, precedence) else break
    right = parse_above(edit input, scope, operator.precedence)
    kind = operator.result_kind(kind, right.kind) else {
      message = "can't use {operator.symbol} on {kind.noun} and {right.kind.noun}"
      fail input.error_at(start, message)
    }

    rest.push((operator, right.expression))
  }

  if rest.is_empty() {
    first
  } else {
    Typed { expression: :operations(first.expression, rest), kind }
  }
}

fn eat_operator(edit input: Scanner, precedence: Int) -> Operator? {
  for operator in Operator.all {
    if operator.precedence <= precedence { continue }
    is_next = if operator.symbol[0].is_letter() {
      input.eat_keyword(operator.symbol, word_bytes)
    } else {
      input.eat_token(operator.symbol)
    }

    if is_next { return operator }
  }

  none
}

fn parse_operand(edit input: Scanner, scope: Scope) -> Typed {
  start = next_token_offset(edit input)
  if input.peek_byte() is some('0'..='9') { return parse_literal(edit input) }
  if input.eat("\"") { return parse_template(edit input, scope) }
  if input.eat("(") {
    inner = parse_expression(edit input, scope)
    input.expect_token(")")
    return inner
  }

  if input.eat("-") {
    operand = parse_above(edit input, scope, Operator.times.precedence)
    if operand.kind is not :number | :duration {
      fail input.error_at(start, "can't use - on {operand.kind.noun}")
    }

    return Typed {
      expression: :operations(operand.expression, [(:times, :constant(:number(-1)))]),
      kind: operand.kind,
    }
  }

  word = input.eat_word(word_bytes)
  match word {
    "" => fail input.error("expected a value")
    "if" => parse_choice(edit input, scope)
    "not" => {
      operand = parse_above(edit input, scope, Operator.both.precedence)
      if operand.kind != :condition {
        fail input.error_at(start, "can't use not on {operand.kind.noun}")
      }

      Typed {
        expression: :operations(operand.expression, [(:equal, :constant(:condition(false)))]),
        kind: :condition,
      }
    }
    "column" if input.eat("(") => parse_column(edit input, scope)
    _ if input.eat("(") => parse_call(edit input, scope, word, start)
    else => {
      variable = scope.variable(word) else fail input.error_at(
        start,
        "{word} is unknown here; there are {scope.names().join(", ")}",
      )
      Typed { expression: variable.expression, kind: variable.kind }
    }
  }
}

fn constant(take value: Value, kind: Kind) -> Typed { Typed { expression: :constant(value), kind } }

fn parse_literal(edit input: Scanner) -> Typed {
  start = input.offset()
  word = input.eat_while(word_bytes)
  if word.size == 4 and input.rest.bytes is ['-', '0'..='9', '0'..='9', '-', ..] {
    input.skip_while(ascii_set("0123456789-"))
    if input.eat(" ") or input.eat("T") { input.skip_while(ascii_set("0123456789:.")) }
    moment = read_time(input.text_since(start))
      else fail input.error_at(start, "expected a time such as 2026-06-20 14:03:22")
    return constant(:time(moment), :time)
  }

  if word.to_int() is some(number) { return constant(:number(number), :number) }
  length = time.parse_duration(word)
    else fail input.error_at(start, "expected a whole number, or a duration such as 1h30m or 0.5s")
  constant(:duration(length), :duration)
}

fn parse_choice(edit input: Scanner, scope: Scope) -> Typed {
  condition = parse_kind(edit input, scope, :condition)
  expect_keyword(edit input, "then")
  then = parse_expression(edit input, scope)
  expect_keyword(edit input, "else")
  otherwise = parse_kind(edit input, scope, then.kind)
  Typed { expression: :choice(condition, then.expression, otherwise), kind: then.kind }
}

pub fn expect_keyword(edit input: Scanner, keyword: Str) {
  if not input.eat_keyword(keyword, word_bytes) { fail input.error("expected `{keyword}`") }
}

fn parse_call(edit input: Scanner, scope: Scope, name: Str, start: Size) -> Typed {
  function =
    Function.from_name(name) else fail input.error_at(start, "no function is called {name}")
  var arguments: List<Typed> = [parse_expression(edit input, scope)]
  while input.eat_token(",") { arguments.push(parse_expression(edit input, scope)) }
  input.expect_token(")")
  if not function.accepts(arguments.map(argument => argument.kind)) {
    expected = function.parameters.map(kind => kind.noun).join(", ")
    fail input.error_at(start, "this has to be {name}({expected})")
  }

  Typed {
    expression: :call(function, arguments.map(argument => argument.expression)),
    kind: function.result_kind,
  }
}

fn parse_column(edit input: Scanner, scope: Scope) -> Typed {
  input.expect_token("\"")
  start = input.offset()
  heading = input.eat_until_one_of(ascii_set("\"\n"))
  column = scope.column(heading) else fail input.error_at(start, "the listing has no such column")
  input.expect_token("\"")
  input.expect_token(")")
  Typed { expression: column.expression, kind: column.kind }
}

// Parses what follows an opening quote.
fn parse_template(edit input: Scanner, scope: Scope) -> Typed {
  var pieces = List<Expression>()
  loop {
    plain = input.eat_until_one_of(ascii_set("\"\\\{\n"))
    if not plain.is_empty() { pieces.push(:constant(:text(plain))) }
    match input.next() {
      some('"') => return Typed { expression: :template(pieces), kind: :text }
      some('{') => pieces.push(parse_insertion(edit input, scope))
      some('\\') => match input.next() {
        some(char) if char is '"' | '\\' | '{' | '}' => pieces.push(:constant(:text("{char}")))
        else => fail input.error("only a quote, a brace or a backslash can follow a backslash")
      }
      else => fail input.error_at(input.offset() - 1, "expected a closing quote")
    }
  }
}

// Parses the rest of `{value}` or `{value:format}`, and returns an expression for its text.
fn parse_insertion(edit input: Scanner, scope: Scope) -> Expression {
  start = input.offset()
  inner = parse_expression(edit input, scope)
  format: Str? = if input.eat_token(":") {
    input.eat_until_one_of(ascii_set("}\"\n"))
  } else {
    none
  }

  input.expect_token("}")
  match (inner.kind, format) {
    (:text, none) => inner.expression
    (:text, some(_)) => fail input.error_at(start, "text takes no format")
    (:number, _) => {
      width = (format else "0").to_int()
        else fail input.error_at(start, "a number's format is its width, as in \{burst.index:3}")
      :call(:pad, [inner.expression, :constant(:number(width))])
    }
    (:time, some(pattern)) => :call(:format, [inner.expression, :constant(:text(pattern))])
    (:time, none) => fail input.error_at(start, "a time needs a format, as in \{time:%Y-%m-%d}")
    (:condition | :duration, _) => fail input.error_at(start, "{inner.kind.noun} can't go in text")
  }
}
