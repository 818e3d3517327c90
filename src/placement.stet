// Builds the new paths of a shot's files, from a folder and a suffix for each and one base name for
// all.
import ./expressions { Expression }
import ./file_path { FilePath, join, key_of, max_name_bytes }
import ./listing { File }
import ./shots { Shot }
import ./spellings { Spellings }

pub data Placement { file: File, folder: Text, suffix: Text }

pub spec fn are_respelled(placements: [Placement], spellings: Spellings) -> Bool {
  every placement in placements {
    spellings.respelled(placement.file.suffix) returns _
      and placement.suffix == spellings.respelled(placement.file.suffix)
  }
}

// With no `into`, each file stays in its own folder.
pub fn place(shot: Shot, into: read Expression?, spellings: Spellings) -> List<Placement> {
  claim if succeeds { result.map(placement => placement.file) == shot.files }
  claim if succeeds and into is none {
    every placement in result { placement.folder == placement.file.path.folder() }
  }

  claim if succeeds { are_respelled(result, spellings) }

  var placements = List<Placement>(), twins = Map<(Text, Text), Text>()
  for file in shot.files {
    folder: Text = if into is some(rule) {
      folder_for(shot, file, rule)
    } else {
      file.path.folder()
    }

    suffix = spellings.respelled(file.suffix)
    if twins.put((key_of(folder), key_of(suffix)), file.path.text) is some(twin) {
      fail shot.error("the companions \"{twin}\" and \"{file.path.text}\" would get the same path")
    }

    placements.push(Placement { file, folder, suffix })
  }

  placements
}

fn folder_for(shot: Shot, file: File, into: Expression) -> Text {
  text = match shot.evaluate_for(file, into) {
    :text(text) => text
    :missing(name) => fail shot.missing_error(name)
    else => panic("the parser checked the kind")
  }

  if text.starts_with("/") { fail shot.error("\"{text}\" isn't below the shoot's folder") }
  names = text.split('/').filter(name => name is not "" | ".")
  for name in names { refuse_bad_name(shot, name) }
  names.join("/")
}

fn refuse_bad_name(shot: Shot, name: Str) {
  claim if succeeds { not name.has('/') }

  flaw: Text = if name is "" | "." | ".." {
    "can't be a name"
  } else if name.has('/') {
    "has a slash; use `into` for folders, or slug() to remove it"
  } else if name.has_controls() {
    "has a control character"
  } else if name.size > max_name_bytes {
    "is longer than the {max_name_bytes} bytes that disks allow"
  } else {
    return
  }

  fail shot.error("\"{name}\" {flaw}")
}

pub type NamedShot {
  pub readonly base: Text,
  pub readonly placements: List<Placement>,
  pub readonly targets: List<FilePath>,
}
  // Companions have a common base name.
  claim @targets.size == @placements.size
    and every i, placement in @placements { is_named(@targets[i], placement, @base) }
  claim every i, target in @targets { target.has_name(@base, @placements[i].suffix) }
  claim every i, target in @targets { target.folder() == @placements[i].folder }
  claim @targets.all_distinct(target => target.key)
  claim every target in @targets { not target.is_hidden() }

spec fn is_named(target: FilePath, placement: Placement, base: Str) -> Bool {
  name = base.bytes + placement.suffix.bytes
  target.text.bytes
    == if placement.folder == "" { name } else { placement.folder.bytes + ['/'] + name }
}

pub fn NamedShot.new(shot: Shot, placements: [Placement], base: Str) -> NamedShot {
  claim if succeeds { result.base == base and result.placements == placements }

  refuse_bad_name(shot, base)
  if base.starts_with(".") {
    fail shot.error("\"{base}\" begins with a dot, which would hide the file")
  }

  var targets = List<FilePath>(), keys = Set<Text>()
  for placement in placements {
    invariant every target in targets { keys.has(target.key) }
    invariant targets.all_distinct(target => target.key)

    name = "{base}{placement.suffix}"
    refuse_bad_name(shot, name)
    target = FilePath.read(join(placement.folder, name)) else panic("each part was checked")

    // `place` has compared the folders and suffixes, but it's whole paths that have to differ.
    if not keys.add(target.key) {
      fail shot.error("two companions would get \"{target.text}\"")
    }

    targets.push(target)
  }

  NamedShot { base, placements, targets }
}
