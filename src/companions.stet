// Joins the files of one exposure, such as a raw file, its JPEG and its sidecar, into one shot.
part lemmas/companions

import ./file_path { key_of }
import ./listing { File }
import ./partition { Division }
import ./shots { Shot, are_folder_and_stem, are_together, count_in }
import ./values { Value }

// Unless a pause may part them, two shots with equal keys are companions, if none is missing.
spec fn belong_together(division: Division, a: Shot, b: Shot) -> Bool {
  division.longest_pause is none
    and division.key_for(a) returns key
    and division.key_for(b) returns other
    and key == other
    and every value in key { value is not :missing(_) }
}

pub spec fn is_by_folder_and_stem(division: Division) -> Bool {
  are_folder_and_stem(division.keys) and division.longest_pause is none
}

pub spec fn share_folder_and_stem(a: File, b: File) -> Bool {
  a.path.folder() == b.path.folder() and key_of(a.stem) == key_of(b.stem)
}

spec fn are_lone_namesakes(first: Shot, second: Shot) -> Bool {
  first.files is [a]
    and first.is_only(a)
    and second.files is [b]
    and second.is_only(b)
    and share_folder_and_stem(a, b)
}

pub spec fn are_joined_by_stem(before: [Shot], after: [Shot]) -> Bool {
  every first in before {
    every second in before {
      if are_lone_namesakes(first, second) { are_together(after, first.files[0], second.files[0]) }
    }
  }
}

pub fn join_companions(shots: [Shot], division: Division) -> List<Shot> {
  claim if succeeds {
    every file: File { count_in(result, file) == count_in(shots, file) }
  }

  // Shots are only ever joined, so files that were companions before still are.
  claim if succeeds {
    every i, first in shots {
      every j, second in shots {
        if i == j or belong_together(division, first, second) {
          every a in first.files {
            every b in second.files { are_together(result, a, b) }
          }
        }
      }
    }
  }

  claim if succeeds and is_by_folder_and_stem(division) { are_joined_by_stem(shots, result) }

  families = in_path_order(families_of(shots, division))

  prove every file: File {
    families.sum(family => count_in_family(shots, family, file)) == count_in(shots, file)
  } by {
    partition_keeps_count(shots, families, file)
  }

  families.map(family => joined(shots, family))
}

// Returns the positions of the shots that are to be joined into each one.
fn families_of(shots: [Shot], division: Division) -> List<List<Size>> {
  claim if succeeds { is_partition(result, shots.size) }
  claim if succeeds {
    every shot in shots { division.key_for(shot) returns _ }
  }

  claim if succeeds {
    every i, first in shots {
      every j, second in shots {
        if i == j or belong_together(division, first, second) { are_related(result, i, j) }
      }
    }
  }

  var families = List<List<Size>>(), families_by_key = Map<List<Value>, List<Size>>()
  parts = division.parts_of(shots)
  for done, part in parts {
    invariant every at: Size {
      families.sum(family => family.count_of(at))
        == parts[..done].sum(each => each.members.count_of(at))
    }

    invariant every earlier in parts[..done] {
      if every value in earlier.key { value is not :missing(_) } {
        every i in earlier.members {
          every j in earlier.members { are_related(families, i, j) }
        }
      }
    }

    // That two files both lack something is no sign that they belong together.
    if part.key.any(value => value is :missing(_)) {
      spec before = families
      for taken, member in part.members {
        invariant every at: Size {
          families.sum(family => family.count_of(at))
            == before.sum(family => family.count_of(at)) + part.members[..taken].count_of(at)
        }

        families.push([member])
      }

      continue
    }

    edit matching = families_by_key.get_or_insert(part.key, [])
    first = shots[part.members[0]]
    if first.time() is not none or matching.is_empty() {
      matching.push(families.size)
      families.push(part.members)
    } else if matching is [only] {
      families[only].extend(part.members)
    } else {
      fail first.error(
        "there are {matching.size} shots that it could go with; give it a time in the listing"
      )
    }
  }

  families
}

fn in_path_order(families: [List<Size>]) -> List<List<Size>> {
  claim every at: Size {
    result.sum(family => family.count_of(at)) == families.sum(family => family.count_of(at))
  }

  claim every i: Size {
    every j: Size {
      if are_related(families, i, j) { are_related(result, i, j) }
    }
  }

  inner = families.map(family => family.sorted())
  prove every i in 0..families.size { is_permutation(inner[i], families[i]) }

  inner.sorted()
}

// Each value comes from the first member that has one. Sidecars go last, since the time of one may
// be that of an edit, and a `shift` for its camera may have passed it by.
fn joined(shots: [Shot], family: [Size]) -> Shot {
  claim every file: File {
    result.files.count_of(file) == count_in_family(shots, family, file)
  }

  claim every at in family {
    every file in shots[at].files { result.files.has(file) }
  }

  members = family.sorted_by(member => is_sidecar(shots[member].files[0]))
  var shot = copy shots[members[0]]
  for done, member in members[1..] {
    invariant every file: File {
      shot.files.count_of(file) == count_in_family(shots, members[..done + 1], file)
    }

    shot.files.extend(shots[member].files)
    for slot, value in shots[member].slots {
      if shot.slots[slot] is :missing(_) { shot.slots[slot] = value }
    }
  }

  shot
}

const sidecar_extensions = [
  "aae", "acr", "cos", "dop", "json", "on1", "pp3", "txt", "wav", "xml", "xmp",
]

fn is_sidecar(file: File) -> Bool { sidecar_extensions.has(file.extension()) }
