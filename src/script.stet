// Parses a script's statements. Line breaks mean nothing, since each starts with its own word.
import scan { Scanner }
import ./expression_parser {
  expect_keyword, next_token_offset, parse_expression, parse_kind, word_bytes,
}
import ./expressions { Expression, Scope }
import ./groups { GroupField, Grouping }
import ./partition { Division }
import ./shots { folder_and_stem, is_built_in, starting_scope }
import ./spellings { Extension, Spellings }
import ./values { Kind }

pub data Script {
  steps: List<Step>,
  into: Rule?,
  spellings: Spellings,
  name: Rule,
  fallbacks: List<Rule>,
}

pub fn Script.has_pin(self) -> Bool { @steps.any(step => step.action is :pin(_)) }

pub data Rule { line: Int, expression: Expression }

pub data Step { line: Int, action: Action }

pub type Action =
  | define(Expression)
  | shift(amount: Expression, condition: Expression)
  | join_companions(Division)
  | keep(condition: Expression)
  | pin(condition: Expression)
  | group(Grouping)

// A script goes through these in order, so that nothing changes what was already counted.
type Stage = correcting | choosing | naming

// The statements of the naming stage have to come in the order of these rows.
table Statement | stage: Stage | may_repeat: Bool {
  let           | :correcting  | true
  shift         | :correcting  | true
  companions    | :correcting  | true
  keep          | :choosing    | true
  pin           | :choosing    | false
  group         | :choosing    | true
  into          | :naming      | false
  extension     | :naming      | true
  name          | :naming      | false
  fallback      | :naming      | true
}

fn Statement.may_follow(self, earlier: Statement) -> Bool {
  if self == earlier { return @may_repeat }
  match (self, earlier) {
    // It only works out a value, so it can go in either of the first two stages.
    (:let, _) => earlier.stage != :naming

    // A group's order, `home` and `slot` all depend on which shots are pinned.
    (:pin, :group) => false
    _ if @stage == :naming => Int(earlier) < Int(self)
    else => Int(earlier.stage) <= Int(@stage)
  }
}

type Parser {
  input: Scanner,
  scope: Scope,
  seen: List<Statement> = [],
  steps: List<Step> = [],
  into: Rule? = none,
  spellings: Spellings = Spellings.new(),
  name: Rule? = none,
  fallbacks: List<Rule> = [],
}

pub fn parse_script(text: Str, columns: [Text]) -> Script {
  source = text.trim_prefix("\u{feff}")
  lines = scan.LineIndex.new(source)
  input = scan.new(source, scan.Comments { line: "#" })
  var parser = Parser { input, scope: starting_scope(columns) }
  while parser.input.skip_to_token() is not none {
    parser.parse_statement(lines.line_at(parser.input.offset()))
  }

  if not parser.seen.has(:companions) {
    division = Division { keys: folder_and_stem(), longest_pause: none }
    parser.steps.insert(0, Step { line: 1, action: :join_companions(division) })
  }

  name = parser.name else fail parser.input.error("the script needs a `name` statement")
  Script {
    steps: parser.steps,
    into: parser.into,
    spellings: parser.spellings,
    name,
    fallbacks: parser.fallbacks,
  }
}

fn Parser.parse_statement(edit self, line: Int) {
  match @parse_first_word() {
    :let => @steps.push(Step { line, action: @parse_definition() })
    :shift => @steps.push(Step { line, action: @parse_shift() })
    :companions => @steps.push(Step { line, action: @parse_companions() })
    :keep => @steps.push(Step { line, action: :keep(@parse_if()) })
    :pin => @steps.push(Step { line, action: :pin(@parse_if()) })
    :group => @steps.push(Step { line, action: :group(@parse_grouping()) })
    :into => @into = Rule { line, expression: @parse(:text) }
    :extension => @parse_spellings()
    :name => {
      @name = Rule { line, expression: @parse(:text) }
      @scope.declare("name", :text)
      @scope.declare("attempt", :number)
    }
    :fallback => @fallbacks.push(Rule { line, expression: @parse(:text) })
  }
}

fn Parser.parse_first_word(edit self) -> Statement {
  start = next_token_offset(edit @input)
  statement = Statement.from_name(@input.eat_word(word_bytes)) else {
    words = Statement.all.map(each => each.name).join(", ")
    fail @input.error_at(start, "expected a statement, which starts with one of: {words}")
  }

  if @seen.first_where(earlier => not statement.may_follow(earlier)) is some(earlier) {
    if earlier == statement {
      fail @input.error_at(start, "a script has only one `{statement.name}`")
    }

    fail @input.error_at(start, "`{statement.name}` has to come before `{earlier.name}`")
  }

  @seen.push_unique(statement)
  statement
}

fn Parser.eat(edit self, keyword: Str) -> Bool { @input.eat_keyword(keyword, word_bytes) }

fn Parser.parse(edit self, kind: Kind) -> Expression { parse_kind(edit @input, @scope, kind) }

fn Parser.parse_if(edit self) -> Expression {
  expect_keyword(edit @input, "if")
  @parse(:condition)
}

fn Parser.parse_definition(edit self) -> Action {
  name = @parse_new_name()
  @input.expect_token("=")
  value = parse_expression(edit @input, @scope)
  @scope.declare(name, value.kind)
  :define(value.expression)
}

fn Parser.parse_shift(edit self) -> Action {
  amount = @parse(:duration)
  :shift(amount, if @eat("if") { @parse(:condition) } else { :constant(:condition(true)) })
}

fn Parser.parse_companions(edit self) -> Action {
  division = @parse_division()
  if division.keys.is_empty() {
    fail @input.error("expected `by`, and what companions share")
  }

  :join_companions(division)
}

fn Parser.parse_grouping(edit self) -> Grouping {
  name = @parse_new_name()
  outer: Expression? = if @eat("in") { @parse_outer_serial() } else { none }
  var division = @parse_division()
  if outer is some(serial) { division.keys.insert(0, serial) }
  Grouping { name, fields: @declare_fields_of(name), division, is_nested: outer is not none }
}

// Returns the fields that each shot has to store.
//
// A `pin` has to come before any group, so if there's none yet, no shot will be pinned. `home` and
// `slot` are then always missing, and can be constants that take no room in each shot. They also
// give way to a column such as `card.slot`, so that a script from before they existed still reads
// that column after `group card`.
fn Parser.declare_fields_of(edit self, group: Str) -> List<GroupField> {
  var stored = List<GroupField>()
  for field in GroupField.all {
    name = "{group}.{field.name}"
    if field.needs_pin and not @seen.has(:pin) {
      if @scope.column(name) is none { @scope.declare_missing(name, field.kind) }
    } else {
      @scope.declare(name, field.kind)
      stored.push(field)
    }
  }

  stored
}

fn Parser.parse_outer_serial(edit self) -> Expression {
  start = next_token_offset(edit @input)
  name = @input.eat_word(word_bytes)
  serial = @scope.variable("{name}.{GroupField.serial.name}")
    else fail @input.error_at(start, "expected the name of an earlier group")
  serial.expression
}

fn Parser.parse_division(edit self) -> Division {
  var keys = List<Expression>(), has_more = @eat("by")
  while has_more {
    keys.push(parse_expression(edit @input, @scope).expression)
    has_more = @input.eat_token(",")
  }

  if not @eat("split") { return Division { keys, longest_pause: none } }
  expect_keyword(edit @input, "after")
  start = next_token_offset(edit @input)
  :constant(:duration(longest_pause)) =
    @parse(:duration) else fail @input.error_at(start, "expected a plain duration, such as 20m")
  Division { keys, longest_pause }
}

fn Parser.parse_spellings(edit self) {
  spelling = @parse_new_extension()
  @spellings.add(spelling, spelling)
  var has_more = @eat("for")
  while has_more {
    extension = @parse_new_extension()
    @spellings.add(extension, spelling)
    has_more = @input.eat_token(",")
  }
}

fn Parser.parse_new_extension(edit self) -> Extension {
  start = next_token_offset(edit @input)
  if @input.eat("\"") { skip_quoted(edit @input) } else { @input.skip_while(word_bytes) }
  source = @input.text_since(start)
  if source.is_empty() { fail @input.error("expected an extension, in quotes") }
  extension = extension_in(source) else {
    message = "an extension is only ASCII letters and digits, in quotes, but this is {source}"
    fail @input.error_at(start, message)
  }

  if @spellings.lists(extension) {
    fail @input.error_at(start, "the extension {source} is listed twice, if case is ignored")
  }

  extension
}

// Skips what follows an opening quote, up to the end of the line if nothing closes it. It takes in
// escapes and braces, so that a message can show all of a text that has them.
fn skip_quoted(edit input: Scanner) {
  var depth = 0
  while input.peek() is some(char) and char is not '\r' | '\n' {
    _ = input.next()
    match char {
      '"' if depth <= 0 => return
      '\\' => _ = input.next()
      '{' => depth += 1
      '}' => depth -= 1
      else => {}
    }
  }
}

fn extension_in(source: Str) -> Extension? {
  rest = try source.strip_prefix("\"")
  Extension.of(try rest.strip_suffix("\""))
}

const keywords = ["if", "then", "else", "and", "or", "not"]

fn Parser.parse_new_name(edit self) -> Text {
  start = next_token_offset(edit @input)
  name = @input.eat_word(word_bytes).lower_ascii()
  if name.is_empty() or name[0].is_digit() or name.has('.') {
    fail @input.error_at(start, "expected a name, of letters, digits and _")
  }

  // Scripts could use these two as names before they were statements, and they still have to work.
  is_reserved = Statement.from_name(name) is some(statement) and statement is not :pin | :extension
  if is_built_in(name) or keywords.has(name) or is_reserved {
    fail @input.error_at(start, "{name} already has a meaning, so choose another name")
  }

  name
}
