// How a script's `extension` statements spell the extensions that they list.
import ./file_path { key_of }

const letters_and_digits = ascii_set_where(c => c is 'a'..='z' | 'A'..='Z' | '0'..='9')

pub type Extension = Text where it.size > 0 and it.bytes.all(byte => letters_and_digits.has(byte))

// Extensions are compared by their keys, as the listing does when it finds a sidecar's photo.
pub type Spellings { by_key: Map<Text, Extension> = Map() }

pub fn Spellings.new() -> Spellings { Spellings {} }

pub fn Spellings.lists(self, extension: Str) -> Bool { @by_key.has(key_of(extension)) }

pub fn Spellings.add(edit self, extension: Extension, spelling: Extension) {
  require not @lists(extension)

  @by_key[key_of(extension)] = spelling
}

// A suffix is empty or begins with a dot, so each of its parts but the first is an extension.
pub fn Spellings.respelled(self, suffix: Str) -> Text {
  if @by_key.is_empty() { return suffix }
  suffix.split('.').map(extension => @spelling_of(extension)).join(".")
}

fn Spellings.spelling_of(self, extension: Str) -> Text {
  @by_key.get(key_of(extension)) else extension
}
