// The terms and lemmas of the proof that joining shots loses no file and repeats none.
part of companions

// Each position is in one family.
spec fn is_partition(families: [List<Size>], size: Int) -> Bool {
  every at: Size {
    families.sum(family => family.count_of(at)) == if at < size { 1 } else { 0 }
  }
}

spec fn are_related(families: [List<Size>], i: Int, j: Int) -> Bool {
  any family in families { family.has(i) and family.has(j) }
}

spec fn count_at(shots: [Shot], at: Int, file: File) -> Int {
  if 0 <= at < shots.size { shots[at].files.count_of(file) } else { 0 }
}

spec fn count_in_family(shots: [Shot], family: [Size], file: File) -> Int {
  family.sum(at => count_at(shots, at, file))
}

proof fn count_in_pieces(families: [List<Size>], at: Size) {
  claim families.flat_map(family => family).count_of(at)
    == families.sum(family => family.count_of(at))
}

proof fn count_in_range(size: Int, at: Int) {
  claim range_list(0, size).count_of(at) == if 0 <= at < size { 1 } else { 0 }
}

proof fn partition_keeps_count(shots: [Shot], families: [List<Size>], file: File) {
  require is_partition(families, shots.size)
  claim families.sum(family => count_in_family(shots, family, file)) == count_in(shots, file)

  all = families.flat_map(family => family)
  prove every at: Size { all.count_of(at) == range_list(0, shots.size).count_of(at) } by {
    count_in_pieces(families, at)
    count_in_range(shots.size, at)
  }

  prove every family in families {
    every at in family { 0 <= at <= Size.largest() }
  }

  prove every at in all { 0 <= at <= Size.largest() }
  prove every at in all { all.count_of(at) == range_list(0, shots.size).count_of(at) }
  prove every at in range_list(0, shots.size) {
    all.count_of(at) == range_list(0, shots.size).count_of(at)
  }

  prove is_permutation(all, range_list(0, shots.size))
  permutation_sum(all, range_list(0, shots.size), at => count_at(shots, at, file))
  sum_by_pieces(all, families, at => count_at(shots, at, file))
  prove range_list(0, shots.size).sum(at => count_at(shots, at, file)) == count_in(shots, file)
}
