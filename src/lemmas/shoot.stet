// The terms and lemmas of the proof that the steps lose no file, and part no companions.
part of shoot

pub spec fn Shoot.count_of(self, file: File) -> Int {
  count_in(@shots, file) + @staying_count_of(file)
}

pub spec fn Shoot.staying_count_of(self, file: File) -> Int {
  @kept.count_of(file) + count_in(@pinned, file)
}

pub spec fn Shoot.has(self, file: File) -> Bool { @count_of(file) > 0 }

pub spec fn Shoot.stays(self, file: File) -> Bool {
  @kept.has(file) or any shot in @pinned { shot.files.has(file) }
}

pub spec fn Shoot.are_together_or_both_stay(self, a: File, b: File) -> Bool {
  are_together(@shots, a, b) or (@stays(a) and @stays(b))
}

// The first step that does more than work out values is `companions by folder, stem`.
pub spec fn joins_by_folder_and_stem(steps: [Step]) -> Bool {
  any at, step in steps {
    step.action is :join_companions(division)
      and is_by_folder_and_stem(division)
      and only_set_values(steps[..at])
  }
}

spec fn only_set_values(steps: [Step]) -> Bool {
  every step in steps { step.action is :define(_) | :shift(_, _) }
}

spec fn Shoot.has_each_alone(self, files: [File]) -> Bool {
  @shots.size == files.size and every i in 0..files.size { @shots[i].is_only(files[i]) }
}

pub spec fn Shoot.has_stems_together(self, files: [File]) -> Bool {
  every a in files {
    every b in files {
      if share_folder_and_stem(a, b) and not a.path.is_hidden() and not b.path.is_hidden() {
        @are_together_or_both_stay(a, b)
      }
    }
  }
}

pub spec fn Shoot.keeps_hidden(self, files: [File]) -> Bool {
  every file in files {
    if file.path.is_hidden() { @kept.has(file) }
  }
}

// The file stays, or will once the steps are done.
spec fn Shoot.will_stay(self, file: File) -> Bool {
  @stays(file) or any shot in @shots { shot.pin is not none and shot.files.has(file) }
}

pub spec fn Shoot.has_pinned_set_aside(self) -> Bool {
  every shot in @shots { shot.pin is none }
}

spec fn Shoot.parts_no_companions_of(self, before: Shoot) -> Bool {
  every a: File {
    every b: File {
      if before.are_together_or_both_stay(a, b) { @are_together_or_both_stay(a, b) }
    }
  }
}

spec fn stay_alone(before: [Shot], after: [Shot]) -> Bool {
  before.size == after.size and every i in 0..before.size {
    every file: File {
      if before[i].is_only(file) { after[i].is_only(file) }
    }
  }
}
