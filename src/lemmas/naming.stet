part of naming

spec fn Applicant.is_registered(self, registry: Registry) -> Bool {
  if @status is :named(named, _) {
    every target in named.targets { registry.holds(target, named.base) }
  } else {
    true
  }
}

spec fn Applicant.is_free_in(self, registry: Registry) -> Bool {
  if @status is :named(named, _) {
    every target in named.targets { registry.is_free(target, named.base) }
  } else {
    true
  }
}

spec fn Applicant.is_apart_from(self, path: FilePath, base: Str) -> Bool {
  if @status is :named(named, _) {
    every target in named.targets { are_apart(target, named.base, path, base) }
  } else {
    true
  }
}

spec fn are_registered(applicants: [Applicant], registry: Registry) -> Bool {
  every applicant in applicants { applicant.is_registered(registry) }
}

spec fn are_all_apart(applicants: [Applicant]) -> Bool {
  every i, first in applicants {
    every j, second in applicants {
      if i != j and second.status is :named(named, _) {
        every target in named.targets { first.is_apart_from(target, named.base) }
      }
    }
  }
}

spec fn avoid(applicants: [Applicant], kept: [File]) -> Bool {
  every applicant in applicants {
    every file in kept { applicant.is_apart_from(file.path, file.stem) }
  }
}

// Each applicant has the same files, and any name that it has gained was free in `registry`.
spec fn took_free_names(before: [Applicant], after: [Applicant], registry: Registry) -> Bool {
  before.size == after.size and every i, applicant in after {
    identical(applicant.shot.files, before[i].shot.files)
      and identical(applicant.placements, before[i].placements)
      and (identical(applicant.status, before[i].status) or applicant.is_free_in(registry))
  }
}
