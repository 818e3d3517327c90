// Joins the files of one exposure, such as a raw file, its JPEG and its sidecar, into one shot.
part lemmas/companions

import ./listing { File }
import ./partition { Division }
import ./shots { Shot, count_in }
import ./values { Value }

// Shots are only ever joined, so files that were companions before still are.
pub fn join_companions(shots: [Shot], division: Division) -> List<Shot> {
  claim if succeeds {
    every file: File { count_in(result, file) == count_in(shots, file) }
  }

  families = in_path_order(families_of(shots, division))
  prove every file: File {
    families.sum(family => count_in_family(shots, family, file)) == count_in(shots, file)
  } by {
    partition_keeps_count(shots, families, file)
  }

  families.map(family => joined(shots, family))
}

// Returns the positions of the shots that are to be joined into each one.
fn families_of(shots: [Shot], division: Division) -> List<List<Size>> {
  claim if succeeds { is_partition(result, shots.size) }

  var families = List<List<Size>>(), families_by_key = Map<List<Value>, List<Size>>()
  parts = division.parts_of(shots)
  for done, part in parts {
    invariant every at: Size {
      families.sum(family => family.count_of(at))
        == parts[..done].sum(each => each.members.count_of(at))
    }

    // That two files both lack something is no sign that they belong together.
    if part.key.any(value => value is :missing(_)) {
      spec before = families
      for taken, member in part.members {
        invariant every at: Size {
          families.sum(family => family.count_of(at))
            == before.sum(family => family.count_of(at)) + part.members[..taken].count_of(at)
        }

        families.push([member])
      }

      continue
    }

    edit matching = families_by_key.get_or_insert(part.key, [])
    first = shots[part.members[0]]
    if first.time() is not none or matching.is_empty() {
      matching.push(families.size)
      families.push(part.members)
    } else if matching is [only] {
      families[only].extend(part.members)
    } else {
      fail first.error(
        "there are {matching.size} shots that it could go with; give it a time in the listing"
      )
    }
  }

  families
}

fn in_path_order(families: [List<Size>]) -> List<List<Size>> {
  claim every at: Size {
    result.sum(family => family.count_of(at)) == families.sum(family => family.count_of(at))
  }

  inner = families.map(family => family.sorted())
  prove every i in 0..families.size { is_permutation(inner[i], families[i]) }
  prove every at: Size {
    inner.sum(family => family.count_of(at)) == families.sum(family => family.count_of(at))
  } by {
    prove every i in 0..families.size { inner[i].count_of(at) == families[i].count_of(at) } by {
      permutation_count_of(inner[i], families[i], at)
    }
  }

  inner.sorted()
}

// Each value comes from the first member that has one. Sidecars go last, since the time of one may
// be that of an edit, and a `shift` for its camera may have passed it by.
fn joined(shots: [Shot], family: [Size]) -> Shot {
  claim every file: File {
    result.files.count_of(file) == count_in_family(shots, family, file)
  }

  members = family.sorted_by(member => is_sidecar(shots[member].files[0]))
  var shot = copy shots[members[0]]
  for done, member in members[1..] {
    invariant every file: File {
      shot.files.count_of(file) == count_in_family(shots, members[..done + 1], file)
    }

    shot.files.extend(shots[member].files)
    for slot, value in shots[member].slots {
      if shot.slots[slot] is :missing(_) { shot.slots[slot] = value }
    }
  }

  shot
}

const sidecar_extensions = [
  "aae", "acr", "cos", "dop", "json", "on1", "pp3", "txt", "wav", "xml", "xmp",
]

fn is_sidecar(file: File) -> Bool { sidecar_extensions.has(file.extension()) }
