// Keeps track of the names that are taken once every move has been made.
import ./file_path { FilePath, join, key_of }
import ./listing { File }
import ./placement { NamedShot }
import ./shoot { Shoot }

// `owners` has the key of each path that's taken, with the old path of the file that took it. It
// also has the same path without its suffix, so that unrelated files never look like companions.
pub type Registry { owners: Map<Text, Text>, pub readonly folder_keys: Set<Text> }

// The files have the same folder and base name, apart from case.
pub spec fn look_like_companions(a: FilePath, a_base: Str, b: FilePath, b_base: Str) -> Bool {
  base_key(a, a_base) returns _
    and base_key(b, b_base) returns _
    and base_key(a, a_base) == base_key(b, b_base)
}

pub spec fn are_apart(a: FilePath, a_base: Str, b: FilePath, b_base: Str) -> Bool {
  a.key != b.key and not look_like_companions(a, a_base, b, b_base)
}

pub spec fn Registry.holds(self, path: FilePath, base: Str) -> Bool {
  @owners.has(path.key) and @owners.has(base_key(path, base))
}

pub spec fn Registry.is_free(self, path: FilePath, base: Str) -> Bool {
  not @owners.has(path.key)
    and not @owners.has(base_key(path, base))
    and not @folder_keys.has(path.key)
}

pub spec fn Registry.extends(self, earlier: Registry) -> Bool {
  identical(@folder_keys, earlier.folder_keys)
    and every key, _ in earlier.owners { @owners.has(key) }
}

// The files that stay have their names from the start.
pub fn Registry.new(shoot: Shoot, take folder_keys: Set<Text>) -> Registry {
  claim every file: File {
    if shoot.stays(file) { result.holds(file.path, file.stem) }
  }

  claim identical(result.folder_keys, old folder_keys)

  var registry = Registry { owners: Map(), folder_keys }
  registry.reserve_in_place(shoot.kept)
  for shot in shoot.pinned { registry.reserve_in_place(shot.files) }
  registry
}

fn Registry.reserve_in_place(edit self, files: [File]) {
  claim @extends(old self) and every file in files { @holds(file.path, file.stem) }

  for file in files { @reserve(file.path, file.stem, file) }
}

fn Registry.reserve(edit self, path: FilePath, base: Str, owner: File) {
  claim @holds(path, base) and @extends(old self)

  @owners[path.key] = owner.path.text
  @owners[base_key(path, base)] = owner.path.text
}

fn base_key(path: FilePath, base: Str) -> Text {
  // `look_like_companions` is defined by this function, so this fixes what the proofs mean.
  claim result == key_of(join(path.folder(), base))

  key_of(join(path.folder(), base))
}

// Says why the shot can't have these paths, or returns none if they're all free.
pub fn Registry.collision(self, named: NamedShot) -> Text? {
  claim if result is none {
    every target in named.targets { @is_free(target, named.base) }
  }

  for target in named.targets {
    if @folder_keys.has(target.key) { return "\"{target.text}\" is a folder" }
    if (@owners.get(target.key) else @owners.get(base_key(target, named.base))) is some(owner) {
      return "\"{target.text}\" collides with the name given to \"{owner}\""
    }
  }

  none
}

pub fn Registry.add(edit self, named: NamedShot) {
  claim @extends(old self) and every target in named.targets { @holds(target, named.base) }

  for i, target in named.targets { @reserve(target, named.base, named.placements[i].file) }
}
