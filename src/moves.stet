// What a list of moves does to a disk, and how to take it back.
//
// In the claims, a disk is a list with each file's path. A file keeps its place in the list when it
// moves, so two disks are equal only if the same files have the same names, spelled the same way.
import ./file_path { FilePath }

pub data Move { from: FilePath, to: FilePath }

pub spec fn are_distinct(disk: [FilePath]) -> Bool {
  every i in 0..disk.size {
    every j in 0..disk.size { i == j or disk[i].key != disk[j].key }
  }
}

// The file is there, and no file has the new name in any case, not even the one that's moving.
// Folders are a matter for `keep_clear_of_folders`.
pub spec fn is_safe(disk: [FilePath], move: Move) -> Bool {
  disk.has(move.from) and every path in disk { path.key != move.to.key }
}

// None of the paths is a folder of another.
pub spec fn are_all_files(paths: [FilePath]) -> Bool {
  every path in paths {
    every other in paths { not path.is_inside(other) }
  }
}

pub spec fn after_move(disk: [FilePath], move: Move) -> [FilePath] {
  disk.map(path => if path == move.from { move.to } else { path })
}

pub spec fn after_moves(disk: [FilePath], moves: [Move]) -> [FilePath] {
  last = moves.last() else return disk
  after_move(after_moves(disk, moves[..moves.size - 1]), last)
}

// Each move is safe when its turn comes.
pub spec fn are_safe(disk: [FilePath], moves: [Move]) -> Bool {
  last = moves.last() else return true
  earlier = moves[..moves.size - 1]
  are_safe(disk, earlier) and is_safe(after_moves(disk, earlier), last)
}

// The moves take the disk from `start` to `end`, and overwrite nothing on the way.
pub spec fn lead_safely(start: [FilePath], moves: [Move], end: [FilePath]) -> Bool {
  are_safe(start, moves) and after_moves(start, moves) == end
}

// No move lands on a folder, or goes through a file as if it were one. An emptied folder stays on
// the disk, so this is asked of all the paths that are ever used, and not only of those in use
// together.
pub spec fn keep_clear_of_folders(start: [FilePath], moves: [Move]) -> Bool {
  are_all_files(start + moves.map(move => move.to))
}

fn Move.back(self) -> Move { Move { from: @to, to: @from } }

spec fn is_reverse(moves: [Move], undo: [Move]) -> Bool {
  undo.size == moves.size and every i in 0..moves.size {
    undo[i].from == moves[moves.size - 1 - i].to and undo[i].to == moves[moves.size - 1 - i].from
  }
}

pub fn reverse_of(moves: [Move]) -> List<Move> {
  claim is_reverse(moves, result)

  moves.reversed().map(move => move.back())
}

pub proof fn only_moves_make_paths(disk: [FilePath], moves: [Move]) {
  require are_safe(disk, moves)
  claim every path in after_moves(disk, moves) {
    disk.has(path) or any move in moves { move.to == path }
  }

  claim every move in moves {
    disk.has(move.from) or any other in moves { other.to == move.from }
  }

  if moves.size > 0 { only_moves_make_paths(disk, moves[..moves.size - 1]) }
}

proof fn one_move_is_undone(disk: [FilePath], move: Move, back: Move) {
  require are_distinct(disk), is_safe(disk, move)
  require back.from == move.to, back.to == move.from
  claim are_distinct(after_move(disk, move))
  claim is_safe(after_move(disk, move), back)
  claim after_move(after_move(disk, move), back) == disk
}

proof fn first_move_then_rest(disk: [FilePath], moves: [Move]) {
  require moves.size > 0
  claim after_moves(disk, moves) == after_moves(after_move(disk, moves[0]), moves[1..])
  claim are_safe(disk, moves)
    == (is_safe(disk, moves[0]) and are_safe(after_move(disk, moves[0]), moves[1..]))

  if moves.size > 1 { first_move_then_rest(disk, moves[..moves.size - 1]) }
}

pub proof fn reverse_restores(disk: [FilePath], moves: [Move], undo: [Move]) {
  require are_distinct(disk), are_safe(disk, moves), is_reverse(moves, undo)
  claim are_distinct(after_moves(disk, moves))
  claim lead_safely(after_moves(disk, moves), undo, disk)

  if moves.last() is some(last) {
    earlier = moves[..moves.size - 1]
    reverse_restores(disk, earlier, undo[1..])
    one_move_is_undone(after_moves(disk, earlier), last, undo[0])
    first_move_then_rest(after_moves(disk, moves), undo)
  }
}
