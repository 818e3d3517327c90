import ./values { EvaluationError }

// Returns the expression's value for a sample shot, or else its mistake.
fn outcome(source: Str) -> Text {
  var scope = Scope.new(), input = scan.new(source)
  scope.declare("time", :time)
  for heading in ["Camera", "Rating", "Focal Length", "Time"] { scope.declare_column(heading) }
  noon = read_time("2026-06-20 12:00:00") else panic("that's a time")
  slots: List<Value> = [:time(noon), :text("R5"), :missing("rating"), :text("85"), :text("raw")]

  parsed = parse_expression(edit input, scope) catch e { return "{e.column}: {e.message}" }
  input.expect_end() catch e { return "{e.column}: {e.message}" }
  value = parsed.expression.evaluate(slots) catch EvaluationError(e) { return e.message }
  match value {
    :text(text) => text
    :number(number) => "{number}"
    :condition(holds) => "{holds}"
    :time(moment) => "{moment}"
    :duration(length) => "{length}"
    :missing(name) => "no {name}"
    :refused(_) => panic("no expression gives this")
  }
}

test "operators bind as they usually do" {
  expect outcome("1 + 2 * 3 - -4") == "11"
  expect outcome("(10 - 3 - 2) % 3") == "2"
  expect outcome("1 <= 1 or 1 > 2 and 1 != 1") == "true"
  expect outcome("not 1 == 1 or not 2 < 1") == "true"
  expect outcome("number(rating) ?? 1 + 2 >= 3") == "true"
}

test "times and durations are written plainly" {
  expect outcome("2026-06-20 14:00:00 - 2026-06-20T13:58:29.5 == 1m30.5s") == "true"
  expect outcome(`"{time - 1d + -500ms:%Y%m%d_%H%M%S}"`) == "20260619_115959"
}

test "text can hold any expression" {
  expect outcome(`"{lower(Camera)}-{7:3}{if 2 > 1 then "_{letters(2)}" else ""}"`) == "r5-007_b"
  expect outcome(`"\{é\} \"\\ #{1 + 1}"`) == `{é} "\ #2`
  expect outcome(`"{column("focal length")}mm {column("Time")}"`) == "85mm raw"
}

test "text with a missing piece is missing" {
  expect outcome(`"-{rating}"`) == "no rating"
  expect outcome(`"a{"-{rating}" ?? ""}"`) == "a"
}

test "only what's needed is worked out" {
  expect outcome("1 / 0") == "this divides by zero"
  expect outcome("1 == 2 and 1 / 0 == 1") == "false"
  expect outcome("if 1 == 2 then 1 / 0 else 5") == "5"
}

test "a mistake is found before any shot is looked at" {
  expect outcome("lens") == "1: lens is unknown here; there are time, camera, rating, focal length"
  expect outcome("time + 5") == "6: can't use + on a time and a number"
  expect outcome(`if 1 == 1 then "a" else 2`) == "25: expected text, but this is a number"
  expect outcome("letters(camera)") == "1: this has to be letters(a number)"
  expect outcome(`"{time}"`) == "3: a time needs a format, as in \{time:%Y-%m-%d}"
  expect outcome("\"a\nb\"") == "3: expected a closing quote"
  expect outcome("2026-06-31 10:00:00") == "1: expected a time such as 2026-06-20 14:03:22"
  expect outcome("99999999999999999999").starts_with("1: expected a whole number")
  expect outcome(each("(", "-", "\"\{").repeat(2000)).ends_with("this is nested too deeply")
}

test "no run of tokens causes a panic" (picks: List<u8>) {
  tokens =
    `time camera rating 0 9 1h " { } : ( ) - * / < == ?? not and if then else slug( é \`.words()
      .list()
  _ = outcome(picks.map(pick => tokens[pick % tokens.size]).join(" "))
}

fn depth_of(expression: Expression) -> Int {
  parts: List<Expression> = match expression {
    :constant(_) | :variable(_) => []
    :operations(first, rest) => [first] + rest.map(((_, right)) => right)
    :call(_, inner) | :template(inner) => inner
    :choice(condition, then, otherwise) => [condition, then, otherwise]
  }

  1 + (parts.map(part => depth_of(part)).max() else 0)
}

// Evaluating recurses once for each level, and the parser limits only nesting.
test "a longer run of operators makes no deeper an expression" {
  (first, second) = (each(Operator.all), each(Operator.all))
  operand = each("1", "(1 < 2)")
  var depths = List<Int>()
  for length in [2, 20] {
    run = " {first.symbol} {operand} {second.symbol} {operand}".repeat(length)
    var input = scan.new(operand + run)
    parsed = parse_expression(edit input, Scope.new()) catch _ { return }  // The kinds don't suit.
    depths.push(depth_of(parsed.expression))
  }

  expect depths[0] == depths[1]
}
