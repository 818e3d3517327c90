// How a script's `extension` statements spell the extensions that they list.
part lemmas/spellings

import ./file_path { key_of }

const letters_and_digits = ascii_set_where(c => c is 'a'..='z' | 'A'..='Z' | '0'..='9')

pub type Extension = Text where it.size > 0 and it.bytes.all(byte => letters_and_digits.has(byte))

// Extensions are compared by their keys, as the listing does when it finds a sidecar's photo.
pub type Spellings { by_key: Map<Text, Extension> = Map() }

pub fn Spellings.new() -> Spellings { Spellings {} }

pub fn Spellings.lists(self, extension: Str) -> Bool { @by_key.has(key_of(extension)) }

pub fn Spellings.add(edit self, extension: Extension, spelling: Extension) {
  proved require not @lists(extension)

  @by_key[key_of(extension)] = spelling
}

// The two suffixes have as many extensions, and differ only in those that are listed.
pub spec fn Spellings.keeps_unlisted(self, before: Str, after: Str) -> Bool {
  before.bytes.parts('.').size == after.bytes.parts('.').size
    and every i, part in before.bytes.parts('.') {
      after.bytes.parts('.')[i] == part
        or any extension: Str { extension.bytes == part and @lists(extension) }
    }
}

// A suffix is empty or begins with a dot, so each of its parts but the first is an extension.
pub fn Spellings.respelled(self, suffix: Str) -> Text {
  claim @keeps_unlisted(suffix, result)

  // Each listed extension gets exactly its spelling.
  claim every i, part in suffix.bytes.parts('.') {
    every extension: Str {
      if extension.bytes == part and @by_key.get(key_of(extension)) is some(spelling) {
        result.bytes.parts('.')[i] == spelling.bytes
      }
    }
  }

  if @by_key.is_empty() { return suffix }
  before = suffix.split('.').list()
  after = before.map(extension => @spelling_of(extension))
  prove before.map(part => part.bytes) == suffix.bytes.parts('.')
  prove every part in after { not part.has('.') }
  proof splitting_undoes_joining(after.map(part => part.bytes))
  after.join(".")
}

fn Spellings.spelling_of(self, extension: Str) -> Text {
  @by_key.get(key_of(extension)) else extension
}

// As a.CR3.xmp does a.CR3.
pub spec fn spells_out(sidecar: Str, photo: Str) -> Bool {
  sidecar.bytes.starts_with(photo.bytes + ['.'])
}
