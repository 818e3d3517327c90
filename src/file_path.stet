// The paths of a shoot's files. They're only text: the program never opens one.
import unicode

// The longest name of a file or a folder that all common disks accept.
pub const max_name_bytes = 255

// Paths with the same key may be the same file on some disk. Disks ignore case by folding or by
// capitals, and some also ignore whether an accent is a character of its own.
pub fn key_of(text: Str) -> Text {
  if text.is_ascii() { return text.lower_ascii() }
  without_dots_on_i(unicode.nfd(unicode.fold_full(unicode.upper(unicode.nfd(text)))))
}

// In Turkish, İ is the capital of i, but folding leaves its dot as a mark after the i and any
// accents below it.
fn without_dots_on_i(take folded: Text) -> Text {
  if not folded.contains("\u{307}") { return folded }
  var text = "", is_after_i = false
  for char in folded.chars {
    if unicode.is_letter(char) or Int(char) < 0x80 { is_after_i = char == 'i' }
    if not (is_after_i and char == '\u{307}') { text.push_char(char) }
  }

  text
}

// For other letters, file_path.tests tries every character.
pub proof fn ascii_case_is_ignored(a: Str, b: Str) {
  require a.is_ascii(), b.is_ascii()
  claim (key_of(a) == key_of(b)) == a.bytes.equals_no_case_ascii(b.bytes)
}

pub type NaturalOrder = (List<(Text, Int, Text)>, Text)

// Compares runs of digits by their value, so that IMG_9 comes before IMG_10.
pub fn natural_order(key: Str) -> NaturalOrder {
  digits = ascii_set("0123456789")
  var runs = List<(Text, Int, Text)>(), rest = key
  while not rest.is_empty() {
    start = rest.find_in(digits) else rest.size
    end = rest.skip(start, digits)
    number = rest[rest.skip(start, "0")..end]
    runs.push((rest[..start], number.size, number))
    rest = rest[end..]
  }

  (runs, key)
}

// How pinned names and slots sort.
pub fn name_order(name: Str) -> NaturalOrder { natural_order(key_of(name)) }

// A path below the shoot's top folder, with no `.`, `..` or empty part to give it a second
// spelling.
pub type FilePath { pub readonly text: Text, pub readonly key: Text }
  claim @key == key_of(@text)

pub fn FilePath.read(text: Str) -> FilePath? {
  claim if result is some(path) { path.text == text and is_plain(text) }

  if text.has(0) or text.split('/').any(part => part is "" | "." | "..") { return none }
  proof plain_parts_make_a_plain_path(text)
  FilePath { text, key: key_of(text) }
}

spec fn ends_part(text: Str, at: Int) -> Bool { at == text.size or text.get(at) == '/' }

// No part is empty, `.` or `..`, so the path can't leave the shoot or be another's second spelling.
pub spec fn is_plain(text: Str) -> Bool {
  every start in 0..=text.size {
    every end in start..=start + 2 {
      if (start == 0 or text[start - 1] == '/') and ends_part(text, end) {
        any at in start..end { text[at] != '.' }
      }
    }
  }
}

proof fn plain_parts_make_a_plain_path(text: Str) {
  require every part in text.bytes.parts('/') {
    part != [] and part != ['.'] and part != ['.', '.']
  }

  claim is_plain(text)
}

// The top folder is "".
pub fn join(folder: Str, name: Str) -> Text {
  if folder.is_empty() { name } else { "{folder}/{name}" }
}

pub fn FilePath.folder(self) -> Str {
  (before, after) = @text.cut_last('/')
  if after is none { "" } else { before }
}

pub fn FilePath.name(self) -> Str {
  claim not result.has('/')
  claim @text == result or @text.bytes == @folder().bytes + ['/'] + result.bytes

  (before, after) = @text.cut_last('/')
  after else before
}

// Only the file's own name counts, and not its folders'.
pub fn FilePath.is_hidden(self) -> Bool { @name().starts_with(".") }

pub spec fn FilePath.has_name(self, base: Str, suffix: Str) -> Bool {
  @name().bytes == base.bytes + suffix.bytes
}

// The key is that of the folder, or of one above it.
pub spec fn leads_through(folder: Str, key: Str) -> Bool {
  opaque

  any end in 1..=folder.size {
    (end == folder.size or folder[end] == '/')
      and key_of(folder[..end]) returns _
      and key_of(folder[..end]) == key
  }
}

// This path needs `other` to be a folder, if case is ignored.
pub spec fn FilePath.is_inside(self, other: FilePath) -> Bool {
  leads_through(@folder(), other.key)
}

// Returns the key of each folder that the file is inside, from the outermost.
pub fn FilePath.folder_keys(self) -> List<Text> { folder_keys_of(@folder()) }

pub fn folder_keys_of(folder: Str) -> List<Text> {
  claim every key: Text {
    if leads_through(folder, key) { result.has(key) }
  }

  claim every key in result { leads_through(folder, key) }

  var keys = List<Text>()
  for end in 1..folder.size + 1 {
    invariant every at in 1..end {
      if at == folder.size or folder[at] == '/' {
        key_of(folder[..at]) returns _ and keys.has(key_of(folder[..at]))
      }
    }

    if end == folder.size or folder[end] == '/' { keys.push(key_of(folder[..end])) }
  }

  keys
}

// The set has every folder that's needed for this one.
pub spec fn covers(keys: Set<Text>, folder: Str) -> Bool {
  every key: Text {
    if leads_through(folder, key) { keys.has(key) }
  }
}
