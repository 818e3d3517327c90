import ./operators { Operator }

test "letters go on after z" {
  expect [1, 26, 27, 52, 702, 703].map(letters) == ["a", "z", "aa", "az", "zz", "aaa"]
  expect letters(0) fails EvaluationError { .. }
}

test "a slug has only words and hyphens" {
  expect slug(" Canon EOS R5/II ") == "canon-eos-r5-ii"
  expect slug("Ann & Zoë's") == "ann-zoë-s"
  expect slug("शादी") == "शादी"
}

// The property is one of Unicode's, as a regular expression names it.
fn chars_with(property: Str) -> List<Char> {
  ranges = unicode.property_ranges(property) else panic("Unicode has that property")
  var chars = List<Char>()
  for range in ranges.chunks(2) {
    for code in range[0]..=range[1] { chars.push(Char.of(u32(code)) else continue) }
  }

  chars
}

test "no invisible character is left in a slug" {
  for char in chars_with("Default_Ignorable_Code_Point") {
    expect slug("{char}") == "" and slug("{char}a {char} b{char}") == "a-b"
  }
}

test "an emoji only parts words, whatever styles it or is joined to it" {
  ending = each(
    "",
    "\u{fe0e}",
    "\u{fe0f}",
    "\u{fe0f}\u{20e3}",
    "\u{20e3}",
    "\u{1f3fd}\u{200d}\u{2640}\u{fe0f}",
    "\u{e0067}\u{e0062}\u{e007f}",
  )
  for emoji in chars_with("Emoji") {
    is_word = emoji is '0'..='9' | 'ℹ'
    expected: Text = if is_word { "ann-{emoji}-bob" } else { "ann-bob" }
    expect slug("Ann {emoji}{ending} Bob") == expected
  }
}

test "a keycap is its digit, and doesn't part a number" {
  expect slug("Table 1\u{fe0f}\u{20e3}0\u{fe0f}\u{20e3}") == "table-10"
}

test "a slug keeps every visible letter, number, accent and vowel sign" {
  for char in chars_with(each("L", "N", "Mn", "Mc")) {
    if unicode.is_default_ignorable(char) { continue }
    expect slug("a{char}b") == unicode.lower("a{char}b")
  }
}

test "digits are the last run of them" {
  expect Function.digits.apply([:text("5D4_0042-é")]) == :text("0042")
  expect Function.digits.apply([:text("é7")]) == :text("7")
  expect Function.digits.apply([:text("cake")]) is :missing(_)
}

test "padding never cuts a number short" {
  expect pad(7, 3) == "007" and pad(1234, 3) == "1234"
  expect pad(7, each(-1, 256)) fails EvaluationError { .. }
}

test "matching ignores case" {
  expect Function.matches.apply([:text("Église/1.JPG"), :text("?glise/*.jpg")]) == :condition(true)
  expect Function.matches.apply([:text("a.jpg.xmp"), :text("*.jpg")]) == :condition(false)
}

test "only * and ? are special, and ? is one character as it's written" {
  expect Function.matches.apply([:text(`old\1.jpg`), :text(`old\*`)]) == :condition(true)
  expect Function.matches.apply([:text("Straße"), :text("stra?e")]) == :condition(true)
}

// Some of these change their length with their case, and some are special in other kinds of
// pattern.
const awkward_chars = ["a", "\\", "[", "]", "\{", "!", "/", ".", "é", "ß", "ﬁ", "İ", "ı", "ǰ", "写"]

type Disguise = same | other_case | decomposed | any_one | any_run

test "a text fits each pattern that's made from it, and not one that needs more" (
  picks: List<(u8, Disguise)>,
) {
  var text = "", pattern = ""
  for (pick, disguise) in picks {
    char = awkward_chars[pick % awkward_chars.size]
    text += char
    pattern += match disguise {
      :same => char
      :other_case => "{unicode.upper_char(char.char_list()[0])}"
      :decomposed => unicode.nfd(char)
      :any_one => "?"
      :any_run => "*"
    }
  }

  expect Function.matches.apply([:text(text), :text(pattern)]) == :condition(true)
  expect Function.matches.apply([:text(text), :text("{pattern}#")]) == :condition(false)
  expect Function.matches.apply([:text(text), :text(unicode.upper(text))]) == :condition(true)
}

// Each row has one letter's encodings. The last few aren't accents, though a screen may draw them
// together with what comes before, so they can be found on their own.
const encodings: List<List<Text>> = [
  ["e"],
  ["\u{e9}", "e\u{301}", "e\u{341}"],
  ["\u{ea}", "e\u{302}"],
  ["\u{1ec7}", "e\u{323}\u{302}", "e\u{302}\u{323}", "\u{ea}\u{323}", "\u{1eb9}\u{302}"],
  ["E"],
  ["\u{c9}", "E\u{301}"],
  ["\u{c5}", "A\u{30a}", "\u{212b}"],
  ["q"],
  ["q\u{303}"],
  ["\u{304b}"],
  ["\u{304c}", "\u{304b}\u{3099}"],
  ["\u{d558}", "\u{1112}\u{1161}"],
  ["\u{d55c}", "\u{1112}\u{1161}\u{11ab}", "\u{d558}\u{11ab}"],
  ["\u{93e}"],
  ["\u{fe0f}"],
  ["\r"],
  ["\n"],
]

type Letter { row: u8, encoding: u8 }

fn Letter.identity(self) -> Int { @row % encodings.size }

fn Letter.text(self) -> Text {
  encodings[@identity()][@encoding % encodings[@identity()].size]
}

fn spelled(word: [Letter]) -> Text { word.map(letter => letter.text()).join("") }

fn are_same(a: [Letter], b: [Letter]) -> Bool {
  a.map(letter => letter.identity()) == b.map(letter => letter.identity())
}

fn replaced(word: [Letter], from: [Letter], to: Str) -> Text {
  if word.is_empty() or from.is_empty() { return spelled(word) }
  if are_same(word.first_items(from.size), from) {
    return "{to}{replaced(word[from.size..], from, to)}"
  }

  word[0].text() + replaced(word[1..], from, to)
}

fn expect_letter_by_letter(word: [Letter], other: [Letter], to: Str) {
  (left, right) = (Value.text(spelled(word)), Value.text(spelled(other)))
  expect Operator.equal.apply(left, right) == :condition(are_same(word, other))
  expect Operator.unequal.apply(left, right) == :condition(not are_same(word, other))
  expect Function.replace.apply([left, right, :text(to)]) == :text(replaced(word, other, to))
}

test "two letters are equal, and one is found in the other, just if they're the same letter" {
  var all = List<Letter>()
  for row, forms in encodings {
    for encoding in 0..forms.size { all.push(Letter { row: u8(row), encoding: u8(encoding) }) }
  }

  for a in all {
    for b in all {
      expect_letter_by_letter([a], [b], "_")
      expect_letter_by_letter([a, b], [b], "_")
      expect_letter_by_letter([a, a, b, a], [a, a], "_")
    }
  }
}

test "drawn words are compared and replaced letter by letter, however each is encoded" (
  word: List<Letter>,
  other: List<Letter>,
  start: u8,
  to: Text,
) {
  recoded = word.map(letter => Letter { ..letter, encoding: letter.encoding +% 1 })
  expect_letter_by_letter(word, other, to)
  expect_letter_by_letter(word, recoded, to)
  expect_letter_by_letter(word, recoded.last_items(start).first_items(2), to)
}

test "a missing argument makes a missing result, or decides a condition" {
  blank = Value.missing("camera")
  expect Function.slug.apply([blank]) == blank
  expect Function.missing.apply([blank]) == :condition(true)
  expect Function.missing.apply([:number(0)]) == :condition(false)
  expect Function.matches.apply([blank, :text("*")]) == :condition(false)
}

test "no function panics on the kinds that it takes" (
  texts: [Text; 3],
  numbers: [Int; 3],
  moment: Moment,
) {
  for function in Function.all {
    arguments = List.filled_by(function.parameters.size, at => match function.parameters[at] {
      :text => Value.text(texts[at])
      :number => Value.number(numbers[at])
      else => Value.time(moment)
    })

    _ = function.apply(arguments) catch EvaluationError(_) { continue }
  }
}
