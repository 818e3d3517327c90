// The order of shots, which counters follow, and which decides who gets a name that several want.
import ./shots { Shot }

// Shots with no time come last.
spec fn is_earlier(shots: [Shot], a: Int, b: Int) -> Bool {
  0 <= a < shots.size and 0 <= b < shots.size and match (shots[a].time(), shots[b].time()) {
    (some(first), some(second)) => first < second or (first == second and wins_tie(shots, a, b))
    (some(_), none) => true
    (none, some(_)) => false
    (none, none) => wins_tie(shots, a, b)
  }
}

// Pinned shots come first, by name. Other ties stay in their order, which is by path.
spec fn wins_tie(shots: [Shot], a: Int, b: Int) -> Bool {
  0 <= a < shots.size
    and 0 <= b < shots.size
    and match (shots[a].pinned_name_order(), shots[b].pinned_name_order()) {
      (some(first), some(second)) => (first, a) < (second, b)
      (some(_), none) => true
      (none, some(_)) => false
      (none, none) => a < b
    }
}

// Returns the shots' positions, from the earliest to the latest.
pub fn in_time_order(shots: [Shot]) -> List<Size> {
  claim is_permutation(result, range_list(0, shots.size))
  claim every i in 0..result.size {
    every j in 0..i { is_earlier(shots, result[j], result[i]) }
  }

  // A sort leaves ties as it finds them, so the first one sets the order that the second will keep
  // among shots with the same time: the pinned ones by name, and then the rest as they were.
  by_name = sorted_positions(shots.map(shot => shot.pinned_name_order()))
  places_by_time = sorted_positions(by_name.map(at => shots[at].time()))

  // Those are places in `by_name`, which has the positions in `shots`.
  places_by_time.map(place => by_name[place])
}

// Ties keep their order, and missing keys come last.
spec fn is_before<K: Ordered + Equal + Copy>(keys: [K?], a: Int, b: Int) -> Bool {
  0 <= a < keys.size and 0 <= b < keys.size and match (keys[a], keys[b]) {
    (some(first), some(second)) => (first, a) < (second, b)
    (some(_), none) => true
    (none, some(_)) => false
    (none, none) => a < b
  }
}

fn sorted_positions<K: Ordered + Equal + Copy>(keys: [K?]) -> List<Size> {
  claim is_permutation(result, range_list(0, keys.size))
  claim every i in 0..result.size {
    every j in 0..i { is_before(keys, result[j], result[i]) }
  }

  var present = List<(K, Size)>(), missing = List<Size>()
  for position, key in keys {
    invariant is_permutation(present.map(((_, at)) => at) + missing, range_list(0, position))
    invariant every (value, at) in present { at < position and identical(keys[at], some(value)) }
    invariant present.all_distinct(((_, at)) => at)

    if key is some(value) { present.push((value, position)) } else { missing.push(position) }
  }

  // No two entries are equal, since their positions differ. So the order is strict.
  ranked = present.sorted()
  prove every i in 0..ranked.size {
    every j in 0..i { not (ranked[i] < ranked[j]) }
  }

  prove every i in 0..ranked.size {
    every j in 0..i { ranked[j] < ranked[i] }
  }

  ranked.map(((_, position)) => position) + missing
}
