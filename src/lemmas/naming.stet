// The terms and lemmas of the proof that the new names are sound.
part of naming

spec fn Applicant.is_registered(self, registry: Registry) -> Bool {
  if @status is :named(named, _) {
    every target in named.targets { registry.holds(target, named.base) }
  } else {
    true
  }
}

spec fn Applicant.is_free_in(self, registry: Registry) -> Bool {
  if @status is :named(named, _) {
    every target in named.targets { registry.is_free(target, named.base) }
  } else {
    true
  }
}

spec fn Applicant.is_apart_from(self, path: FilePath, base: Str) -> Bool {
  if @status is :named(named, _) {
    every target in named.targets { are_apart(target, named.base, path, base) }
  } else {
    true
  }
}

spec fn are_registered(applicants: [Applicant], registry: Registry) -> Bool {
  every applicant in applicants { applicant.is_registered(registry) }
}

spec fn are_all_apart(applicants: [Applicant]) -> Bool {
  every i, first in applicants {
    every j, second in applicants {
      if i != j and second.status is :named(named, _) {
        every target in named.targets { first.is_apart_from(target, named.base) }
      }
    }
  }
}

spec fn avoid_staying_files(applicants: [Applicant], shoot: Shoot) -> Bool {
  every applicant in applicants {
    every file: File {
      if shoot.stays(file) { applicant.is_apart_from(file.path, file.stem) }
    }
  }
}

// Each applicant has the same files, and any name that it has gained was free in `registry`.
spec fn took_free_names(before: [Applicant], after: [Applicant], registry: Registry) -> Bool {
  before.size == after.size and every i, applicant in after {
    identical(applicant.shot.files, before[i].shot.files)
      and identical(applicant.placements, before[i].placements)
      and (identical(applicant.status, before[i].status) or applicant.is_free_in(registry))
  }
}

// Each shot has one applicant.
spec fn stand_for(applicants: [Applicant], shots: [Shot]) -> Bool {
  (every applicant in applicants {
    any shot in shots { identical(shot.files, applicant.shot.files) }
  })
    and (every shot in shots {
      any applicant in applicants { identical(shot.files, applicant.shot.files) }
    })
    and every i, first in applicants {
      every j, second in applicants {
        every file in first.shot.files {
          if i != j and second.shot.files.has(file) { count_in(shots, file) > 1 }
        }
      }
    }
}

proof fn reordered_shots(applicants: [Applicant], shots: [Shot], order: [Size]) {
  require is_permutation(order, range_list(0, shots.size)), applicants.size == order.size
  require every i, at in order {
    at < shots.size and identical(applicants[i].shot.files, shots[at].files)
  }

  claim stand_for(applicants, shots)
}

spec fn Applicant.gives(self, file: File, rename: Rename) -> Bool {
  @status is :named(named, _)
    and rename.from == file.path
    and rename.base == named.base
    and any i, target in named.targets {
      identical(named.placements[i].file, file) and rename.to == target
    }
}

spec fn is_settled(applicants: [Applicant], shoot: Shoot, file: File, rename: Rename) -> Bool {
  (shoot.stays(file)
      and rename.from == file.path
      and rename.to == file.path
      and rename.base == file.stem)
    or any applicant in applicants { applicant.gives(file, rename) }
}

proof fn shots_do_not_stay(shoot: Shoot) {
  require is_well_formed(shoot)
  claim every shot in shoot.shots {
    every file in shot.files { shoot.has(file) and not shoot.stays(file) }
  }

  claim every file: File {
    if shoot.stays(file) { shoot.has(file) }
  }
}

spec fn follow_spellings(applicants: [Applicant], spellings: Spellings) -> Bool {
  every applicant in applicants { are_respelled(applicant.placements, spellings) }
}

proof fn settled_suits(
  shoot: Shoot,
  applicants: [Applicant],
  file: File,
  rename: Rename,
  spellings: Spellings,
) {
  require is_well_formed(shoot), stand_for(applicants, shoot.shots)
  require is_settled(applicants, shoot, file, rename)
  require follow_spellings(applicants, spellings)
  claim rename.suits(file, shoot, spellings)
}

proof fn settled_go_together(
  shoot: Shoot,
  applicants: [Applicant],
  a: File,
  first: Rename,
  b: File,
  second: Rename,
) {
  require is_well_formed(shoot), stand_for(applicants, shoot.shots)
  require are_all_apart(applicants), avoid_staying_files(applicants, shoot)
  require is_settled(applicants, shoot, a, first), is_settled(applicants, shoot, b, second)
  claim go_with_each_other(shoot, a, first, b, second)

  shots_do_not_stay(shoot)
}

spec fn Applicant.stays_in_its_folders(self) -> Bool {
  every placement in @placements { placement.folder == placement.file.path.folder() }
}

spec fn stay_in_their_folders(applicants: [Applicant]) -> Bool {
  every applicant in applicants { applicant.stays_in_its_folders() }
}

// The set has the path's folders, and not the path itself. If one set fits two paths, neither is
// inside the other.
spec fn fits(keys: Set<Text>, path: FilePath) -> Bool {
  covers(keys, path.folder()) and not keys.has(path.key)
}

spec fn are_the_folders(keys: Set<Text>, shoot: Shoot, applicants: [Applicant]) -> Bool {
  (every file: File {
    if shoot.stays(file) { fits(keys, file.path) }
  })
    and every applicant in applicants {
      every placement in applicant.placements {
        fits(keys, placement.file.path) and covers(keys, placement.folder)
      }
    }
}

spec fn avoid_folders(applicants: [Applicant], keys: Set<Text>) -> Bool {
  every applicant in applicants {
    if applicant.status is :named(named, _) {
      every target in named.targets { not keys.has(target.key) }
    }
  }
}

proof fn settled_are_outside(shoot: Shoot, applicants: [Applicant], first: Rename, second: Rename) {
  require any keys: Set<Text> {
    are_the_folders(keys, shoot, applicants) and avoid_folders(applicants, keys)
  }

  require any file: File { is_settled(applicants, shoot, file, first) }
  require any file: File { is_settled(applicants, shoot, file, second) }
  claim is_outside(first, second)
}

proof fn settled_are_sound(
  shoot: Shoot,
  applicants: [Applicant],
  renames: [Rename],
  spellings: Spellings,
) {
  require is_well_formed(shoot), stand_for(applicants, shoot.shots)
  require are_all_apart(applicants), avoid_staying_files(applicants, shoot)
  require follow_spellings(applicants, spellings)
  require any keys: Set<Text> {
    are_the_folders(keys, shoot, applicants) and avoid_folders(applicants, keys)
  }

  require every rename in renames {
    any file: File { is_settled(applicants, shoot, file, rename) }
  }

  claim are_sound(renames, shoot, spellings)

  prove every first in renames {
    every second in renames { is_outside(first, second) }
  } by {
    settled_are_outside(shoot, applicants, first, second)
  }

  prove every rename in renames {
    every file: File {
      if shoot.has(file) and file.path.key == rename.from.key {
        is_settled(applicants, shoot, file, rename)
      }
    }
  }

  prove every rename in renames {
    every file: File {
      if is_settled(applicants, shoot, file, rename) { rename.suits(file, shoot, spellings) }
    }
  } by {
    settled_suits(shoot, applicants, file, rename, spellings)
  }

  prove every first in renames {
    every second in renames {
      every a: File {
        every b: File {
          if is_settled(applicants, shoot, a, first) and is_settled(applicants, shoot, b, second) {
            go_with_each_other(shoot, a, first, b, second)
          }
        }
      }
    }
  } by {
    settled_go_together(shoot, applicants, a, first, b, second)
  }
}
