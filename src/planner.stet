// Orders the moves that take every file from its old path to its new one.
import ./file_path { FilePath, covers }
import ./moves {
  Move, are_all_files, are_distinct, keep_clear_of_folders, lead_safely, only_moves_make_paths,
  reverse_of, reverse_restores,
}

pub data Plan { moves: List<Move>, undo: List<Move> }

// `targets` has the new path of each file in `sources`, which is its old one if it stays.
pub fn plan(sources: [FilePath], targets: [FilePath]) -> Plan {
  require sources.size == targets.size
  proved require are_distinct(sources) and are_distinct(targets)
  proved require are_all_files(sources + targets)
  claim keep_clear_of_folders(sources, result.moves + result.undo)
  claim lead_safely(sources, result.moves, targets)
  claim lead_safely(targets, result.undo, sources)
  claim leave_alone(result.moves, sources, targets) and leave_alone(result.undo, sources, targets)
  claim if hidden_files_stay(sources, targets) { avoid_hidden_names(result.moves + result.undo) }

  moves = order_moves(sources, targets)
  undo = reverse_of(moves)
  proof reverse_restores(sources, moves, undo)
  proof only_moves_make_paths(sources, moves)
  prove every move in moves {
    is_usable(move.to, sources + targets) and is_usable(move.from, sources + targets)
  }

  prove every path in sources + (moves + undo).map(move => move.to) {
    is_usable(path, sources + targets)
  }

  prove if hidden_files_stay(sources, targets) {
    every move in moves { not move.to.is_hidden() }
  }

  Plan { moves, undo }
}

// No move touches a file that's to stay, so it's in its place wherever the moves are interrupted.
pub spec fn leave_alone(moves: [Move], sources: [FilePath], targets: [FilePath]) -> Bool {
  sources.size == targets.size and every i, source in sources {
    if source == targets[i] {
      every move in moves { move.from != source and move.to != source }
    }
  }
}

spec fn hidden_files_stay(sources: [FilePath], targets: [FilePath]) -> Bool {
  sources.size == targets.size and every i, source in sources {
    if source.is_hidden() or targets[i].is_hidden() { source == targets[i] }
  }
}

pub spec fn avoid_hidden_names(moves: [Move]) -> Bool {
  every move in moves { not move.from.is_hidden() and not move.to.is_hidden() }
}

// The path is beside one of the others, and isn't a folder of any.
spec fn is_usable(path: FilePath, others: [FilePath]) -> Bool {
  (any other in others { other.folder() == path.folder() })
    and every other in others { not other.is_inside(path) }
}

spec fn is_index(index: Map<Text, Size>, paths: [FilePath]) -> Bool {
  (every file, path in paths { index.get(path.key) == file })
    and every key, file in index { file < paths.size and paths[file].key == key }
}

fn index_by_key(paths: [FilePath]) -> Map<Text, Size> {
  proved require are_distinct(paths)
  claim is_index(result, paths)

  var index = Map<Text, Size>()
  for file, path in paths { index[path.key] = file }
  index
}

// The disk as it will be after the moves that have been planned so far.
type Rehearsal {
  sources: [FilePath],
  moves: List<Move>,
  disk: List<FilePath>,
  holders: Map<Text, Size>,
}
  claim lead_safely(@sources, @moves, @disk)
  claim is_index(@holders, @disk)

spec fn Rehearsal.has_left_alone(self, targets: [FilePath]) -> Bool {
  leave_alone(@moves, @sources, targets)
    and @disk.size == targets.size
    and every i, source in @sources {
      if source == targets[i] { @disk[i] == source }
    }
}

fn Rehearsal.move(edit self, file: Size, to: FilePath) {
  proved require file < @disk.size and not @holders.has(to.key)
  claim @sources == old @sources and @disk.size == old @disk.size
  claim every i, path in @disk {
    path == if i == file { to } else { (old @disk)[i] }
  }

  claim not @holders.has((old @disk)[file].key)

  claim every move in @moves {
    (old @moves).has(move) or (move.to == to and move.from == (old @disk)[file])
  }

  from = replace(edit @disk[file], to)
  @holders.swap_remove(from.key)
  @holders[to.key] = file
  @moves.push(Move { from, to })
}

// Moves `first` to its target, then the file that was waiting for the name that it left, and so on.
fn Rehearsal.move_chain(edit self, first: Size, targets: [FilePath], wanted_by: Map<Text, Size>) {
  proved require targets.size == @disk.size and is_index(wanted_by, targets)
  proved require first < targets.size and not @holders.has(targets[first].key)
  claim @sources == old @sources and @disk.size == targets.size
  claim every i, target in targets {
    if i == first or (old @disk)[i] == target { @disk[i] == target }
  }

  claim every move in @moves { (old @moves).has(move) or targets.has(move.to) }
  claim if (old self).has_left_alone(targets) { @has_left_alone(targets) }

  var file = first
  loop {
    // Each later target is free because the move before has just left it.
    invariant file < targets.size and not @holders.has(targets[file].key)
    invariant file == first or @disk[first] == targets[first]
    invariant every i, target in targets {
      if (old @disk)[i] == target { @disk[i] == target }
    }

    invariant if (old self).has_left_alone(targets) { @has_left_alone(targets) }

    vacated = @disk[file].key
    @move(file, targets[file])
    file = wanted_by.get(vacated) else return
  }
}

fn order_moves(sources: [FilePath], targets: [FilePath]) -> List<Move> {
  proved require sources.size == targets.size and are_distinct(sources) and are_distinct(targets)
  claim lead_safely(sources, result, targets) and leave_alone(result, sources, targets)
  claim every move in result {
    targets.has(move.to) or (is_usable(move.to, sources + targets) and not move.to.is_hidden())
  }

  wanted_by = index_by_key(targets)
  var rehearsal = Rehearsal { sources, moves: [], disk: sources, holders: index_by_key(sources) }
  for file, target in targets {
    if not rehearsal.holders.has(target.key) { rehearsal.move_chain(file, targets, wanted_by) }
  }

  // The files that are left wait for each other in cycles, so one of each steps aside. A file whose
  // name changes only in case is a cycle by itself.
  var temporary_names = TemporaryNames.avoiding(sources + targets)
  for file, target in targets {
    invariant every i in 0..file { rehearsal.disk[i] == targets[i] }
    invariant rehearsal.has_left_alone(targets)

    // A temporary name is beside a listed file, and is reserved if any folder has it.
    invariant every move in rehearsal.moves {
      targets.has(move.to) or (is_usable(move.to, sources + targets) and not move.to.is_hidden())
    }

    if rehearsal.disk[file] == target { continue }
    if rehearsal.holders.get(target.key) is some(holder) {
      rehearsal.move(holder, temporary_names.next(sources[holder].folder(), rehearsal.holders))
    }

    rehearsal.move_chain(file, targets, wanted_by)
  }

  rehearsal.moves
}

type TemporaryNames { reserved_keys: Set<Text>, count: Int = 0 }

fn TemporaryNames.avoiding(paths: [FilePath]) -> TemporaryNames {
  claim every path in paths { covers(result.reserved_keys, path.folder()) }

  TemporaryNames { reserved_keys: Set.of(paths.flat_map(path => path.folder_keys() + [path.key])) }
}

fn TemporaryNames.next(edit self, folder: Str, holders: Map<Text, Size>) -> FilePath {
  claim not holders.has(result.key) and not @reserved_keys.has(result.key)
  claim result.folder() == folder and identical(@reserved_keys, old @reserved_keys)
  claim not result.is_hidden()

  loop {
    @count += 1
    path = FilePath.read(file_path.join(folder, "shootname-{@count}.tmp"))
      else panic("the folder is a listed file's")
    if not holders.has(path.key) and not @reserved_keys.has(path.key) { return path }
  }
}
