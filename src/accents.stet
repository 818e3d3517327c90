// Compares and searches text, whether its accents are characters of their own or not. Unlike with
// the keys of paths, case matters.
import unicode

pub fn are_equal(a: Str, b: Str) -> Bool {
  if a.is_ascii() and b.is_ascii() { a == b } else { unicode.nfd(a) == unicode.nfd(b) }
}

// `from` only matches whole letters, and the others keep their encoding.
pub fn replaced(text: Str, from: Str, to: Str) -> Text {
  if text.is_ascii() and from.is_ascii() { return text.replace(from, to) }

  letters = letters_of(text)
  decomposed = letters.map(letter => unicode.nfd(letter))
  wanted = unicode.nfd(from)
  var result = "", at = 0
  while at < letters.size {
    if count_spelling(decomposed[at..], wanted) is some(count) {
      result += to
      at += count
    } else {
      result += letters[at]
      at += 1
    }
  }

  result
}

// Returns how many of the first letters spell `wanted`, which has to be at least one.
fn count_spelling(letters: [Text], wanted: Str) -> Int? {
  var rest = wanted
  for at, letter in letters {
    rest = try rest.strip_prefix(letter)
    if rest.is_empty() { return at + 1 }
  }

  none
}

// Splits text into characters, each with its accents. Graphemes would be too coarse, since they
// also join a consonant to its vowel sign in Hindi, and the parts of an emoji.
fn letters_of(text: Str) -> List<Text> {
  var letters = List<Text>()
  for char in text.chars {
    if edit letters.last() is some(letter) and belongs_to(char, letter) {
      letter.push_char(char)
    } else {
      letters.push("{char}")
    }
  }

  letters
}

// The parts of a Korean syllable aren't accents, but they too can be encoded as one character.
fn belongs_to(char: Char, letter: Str) -> Bool {
  if Int(char) < 0x80 { return false }
  is_accent(char) or unicode.nfc("{letter}{char}") != unicode.nfc(letter) + unicode.nfc("{char}")
}

// An accent has a combining class, which the library only shows by how NFD sorts a run of them.
// U+0345 has the highest class and U+0334 the lowest, so they swap unless `char` breaks the run.
fn is_accent(char: Char) -> Bool {
  not unicode.nfd("\u{345}{char}\u{334}").starts_with("\u{345}")
}
