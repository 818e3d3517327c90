// Keeps track of the names that are taken once every move has been made.
import ./file_path { FilePath, join, key_of }
import ./listing { File }
import ./placement { NamedShot }

// `owners` has the key of each path that's taken, with the old path of the file that took it. It
// also has the same path without its suffix, so that unrelated files never look like companions.
pub type Registry { owners: Map<Text, Text>, folder_keys: Set<Text> }

pub fn Registry.new(kept: [File], take folder_keys: Set<Text>) -> Registry {
  var registry = Registry { owners: Map(), folder_keys }
  for file in kept { registry.reserve(file.path, file.stem, file) }
  registry
}

fn Registry.reserve(edit self, path: FilePath, base: Str, owner: File) {
  @owners[path.key] = owner.path.text
  @owners[base_key(path, base)] = owner.path.text
}

fn base_key(path: FilePath, base: Str) -> Text { key_of(join(path.folder(), base)) }

// Says why the shot can't have these paths, or returns none if they're all free.
pub fn Registry.collision(self, named: NamedShot) -> Text? {
  for target in named.targets {
    if @folder_keys.has(target.key) { return "\"{target.text}\" is a folder" }
    if (@owners.get(target.key) else @owners.get(base_key(target, named.base))) is some(owner) {
      return "\"{target.text}\" collides with the name given to \"{owner}\""
    }
  }

  none
}

pub fn Registry.add(edit self, named: NamedShot) {
  for i, target in named.targets { @reserve(target, named.base, named.placements[i].file) }
}
