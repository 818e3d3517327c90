// Joins the files of one exposure, such as a raw file, its JPEG and its sidecar, into one shot.
import ./listing { File }
import ./partition { Division }
import ./shots { Shot }
import ./values { Value }

// Shots are only ever joined, so files that were companions before still are.
pub fn join_companions(shots: [Shot], division: Division) -> List<Shot> {
  var families = List<List<Size>>(), families_by_key = Map<List<Value>, List<Size>>()
  for part in division.parts_of(shots) {
    // That two files both lack something is no sign that they belong together.
    if part.key.any(value => value is :missing(_)) {
      for member in part.members { families.push([member]) }
      continue
    }

    edit matching = families_by_key.get_or_insert(part.key, [])
    first = shots[part.members[0]]
    if first.time() is not none or matching.is_empty() {
      matching.push(families.size)
      families.push(part.members)
    } else if matching is [only] {
      families[only].extend(part.members)
    } else {
      fail first.error(
        "there are {matching.size} shots that it could go with; give it a time in the listing"
      )
    }
  }

  // Sorting puts the shots back in order of their paths.
  families.map(family => family.sorted()).sorted().map(family => joined(shots, family))
}

// Each value comes from the first member that has one. Sidecars go last, since the time of one may
// be that of an edit, and a `shift` for its camera may have passed it by.
fn joined(shots: [Shot], family: [Size]) -> Shot {
  members = family.sorted_by(member => is_sidecar(shots[member].files[0]))
  var shot = copy shots[members[0]]
  for member in members[1..] {
    shot.files.extend(shots[member].files)
    for slot, value in shots[member].slots {
      if shot.slots[slot] is :missing(_) { shot.slots[slot] = value }
    }
  }

  shot
}

const sidecar_extensions = [
  "aae", "acr", "cos", "dop", "json", "on1", "pp3", "txt", "wav", "xml", "xmp",
]

fn is_sidecar(file: File) -> Bool { sidecar_extensions.has(file.extension()) }
