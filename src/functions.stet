// The functions that a script can call.
import glob
import unicode
import zone
import ./accents
import ./file_path { key_of, max_name_bytes }
import ./values { EvaluationError, Kind, Value }

pub table Function | parameters: [Kind]    | result_kind: Kind {
  missing          | [:text]               | :condition
  matches          | [:text, :text]        | :condition
  lower            | [:text]               | :text
  upper            | [:text]               | :text
  slug             | [:text]               | :text
  replace          | [:text, :text, :text] | :text
  digits           | [:text]               | :text
  number           | [:text]               | :number
  pad              | [:number, :number]    | :text
  letters          | [:number]             | :text
  format           | [:time, :text]        | :text
}

pub fn Function.accepts(self, kinds: [Kind]) -> Bool {
  // A value of any kind can be tested for being missing.
  if self == :missing { kinds.size == 1 } else { kinds == @parameters }
}

// If an argument is missing then so is the result, unless that's a condition.
pub fn Function.apply(self, arguments: [Value]) -> Value {
  if arguments.first_where(argument => argument is :missing(_)) is some(blank) {
    return if @result_kind == :condition { :condition(self == :missing) } else { blank }
  }

  match (self, arguments) {
    (:missing, _) => :condition(false)
    (:matches, [:text(text), :text(pattern)]) => :condition(fits(text, pattern))
    (:lower, [:text(text)]) => :text(unicode.lower(text))
    (:upper, [:text(text)]) => :text(unicode.upper(text))
    (:slug, [:text(text)]) => :text(slug(text))
    (:replace, [:text(text), :text(from), :text(to)]) => :text(accents.replaced(text, from, to))
    (:digits, [:text(text)]) => last_digits(text)
        .map(((start, end)) => Value.text(text[start..end]))
      else :missing("digits in \"{text}\"")
    (:number, [:text(text)]) =>
      text.to_int().map(number => Value.number(number)) else :missing("number in \"{text}\"")
    (:pad, [:number(number), :number(width)]) => :text(pad(number, width))
    (:letters, [:number(number)]) => :text(letters(number))
    (:format, [:time(moment), :text(pattern)]) => :text(zone.format(pattern, moment))
    else => panic("the parser checked the kinds")
  }
}

// Ignoring case makes ß equal to ss, but it's also one character for a `?`, so both are tried.
fn fits(text: Str, pattern: Str) -> Bool {
  escaped = pattern.replace("\\", "\\\\")  // The library takes a backslash as an escape.
  glob.matches_wildcard(caseless(escaped), caseless(text))
    or glob.matches_wildcard(caseless_by_char(escaped), caseless_by_char(text))
}

// An accented letter is composed, so that one `?` matches it.
fn caseless(text: Str) -> Text { unicode.nfc(key_of(text)) }

// Each character stays a single one.
fn caseless_by_char(text: Str) -> Text {
  if text.is_ascii() { return text.lower_ascii() }
  var key = ""
  for char in unicode.nfc(text).chars {
    key.push_char(
      if caseless("{char}").char_list() is [only] { only } else { unicode.fold_char(char) }
    )
  }

  key
}

// Makes "Ann & Zoë's" into "ann-zoë-s".
fn slug(text: Str) -> Text {
  var spaced = ""
  for char in unicode.lower(text).chars {
    is_in_word = unicode.is_printable(char) and not unicode.is_punctuation_or_symbol(char)
    if is_in_word and is_invisible_or_frame(char) { continue }
    spaced.push_char(if is_in_word { char } else { ' ' })
  }

  spaced.words().list().join("-")
}

const keycap_frame: Char = '\u{20e3}'

// Unicode has these among the marks and letters, though they're invisible or part of an emoji.
fn is_invisible_or_frame(char: Char) -> Bool {
  unicode.is_default_ignorable(char) or char == keycap_frame
}

// Returns where the last run of digits starts and ends.
pub fn last_digits(text: Str) -> (Int, Int)? {
  end = (try text.bytes.find_last_where(byte => byte.is_digit())) + 1
  before = text.bytes[..end].find_last_where(byte => not byte.is_digit())
  (before.map(at => at + 1) else 0, end)
}

fn pad(number: Int, width: Int) -> Text {
  if not 0 <= width <= max_name_bytes {
    fail EvaluationError { message: "a number in a name can't be {width} digits wide" }
  }

  number.zero_pad(width)
}

// Counts a to z, and then aa, ab and so on.
fn letters(number: Int) -> Text {
  if number < 1 {
    fail EvaluationError { message: "letters count from 1, but this is {number}" }
  }

  var text = "", rest = number
  while rest > 0 {
    text.insert(0, "{Char('a' + u8((rest - 1) % 26))}")
    rest = (rest - 1) / 26
  }

  text
}
