test "letters go on after z" {
  expect [1, 26, 27, 52, 702, 703].map(letters) == ["a", "z", "aa", "az", "zz", "aaa"]
  expect letters(0) fails EvaluationError { .. }
}

test "a slug has only words and hyphens" {
  expect slug(" Canon EOS R5/II ") == "canon-eos-r5-ii"
  expect slug("Ann & Zoë's") == "ann-zoë-s"
  expect slug("शादी") == "शादी"
}

test "digits are the last run of them" {
  expect Function.digits.apply([:text("5D4_0042-é")]) == :text("0042")
  expect Function.digits.apply([:text("é7")]) == :text("7")
  expect Function.digits.apply([:text("cake")]) is :missing(_)
}

test "padding never cuts a number short" {
  expect pad(7, 3) == "007" and pad(1234, 3) == "1234"
  expect pad(7, each(-1, 256)) fails EvaluationError { .. }
}

test "matching ignores case" {
  expect Function.matches.apply([:text("Église/1.JPG"), :text("?glise/*.jpg")]) == :condition(true)
  expect Function.matches.apply([:text("a.jpg.xmp"), :text("*.jpg")]) == :condition(false)
}

test "only * and ? are special, and ? is one character as it's written" {
  expect Function.matches.apply([:text(`old\1.jpg`), :text(`old\*`)]) == :condition(true)
  expect Function.matches.apply([:text("Straße"), :text("stra?e")]) == :condition(true)
}

// Some of these change their length with their case, and some are special in other kinds of
// pattern.
const awkward_chars = ["a", "\\", "[", "]", "\{", "!", "/", ".", "é", "ß", "ﬁ", "İ", "ı", "ǰ", "写"]

type Disguise = same | other_case | decomposed | any_one | any_run

test "a text fits each pattern that's made from it, and not one that needs more" (
  picks: List<(u8, Disguise)>,
) {
  var text = "", pattern = ""
  for (pick, disguise) in picks {
    char = awkward_chars[pick % awkward_chars.size]
    text += char
    pattern += match disguise {
      :same => char
      :other_case => "{unicode.upper_char(char.char_list()[0])}"
      :decomposed => unicode.nfd(char)
      :any_one => "?"
      :any_run => "*"
    }
  }

  expect Function.matches.apply([:text(text), :text(pattern)]) == :condition(true)
  expect Function.matches.apply([:text(text), :text("{pattern}#")]) == :condition(false)
  expect Function.matches.apply([:text(text), :text(unicode.upper(text))]) == :condition(true)
}

test "a missing argument makes a missing result, or decides a condition" {
  blank = Value.missing("camera")
  expect Function.slug.apply([blank]) == blank
  expect Function.missing.apply([blank]) == :condition(true)
  expect Function.missing.apply([:number(0)]) == :condition(false)
  expect Function.matches.apply([blank, :text("*")]) == :condition(false)
}

test "no function panics on the kinds that it takes" (
  texts: [Text; 3],
  numbers: [Int; 3],
  moment: Moment,
) {
  for function in Function.all {
    arguments = List.filled_by(function.parameters.size, at => match function.parameters[at] {
      :text => Value.text(texts[at])
      :number => Value.number(numbers[at])
      else => Value.time(moment)
    })

    _ = function.apply(arguments) catch EvaluationError(_) { continue }
  }
}
