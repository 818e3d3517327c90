import ./planner { plan }

// A shell or a CSV reader gives most of these a meaning.
const pieces = ["a", " ", "\"", "'", ",", "\n", "\r", "\\", "$b", "`", "#", "=", "-", "é", "/c"]

type Pieces = List<u8> where it.size <= 6

fn saved(files: [(Text, Text)], name: Str) -> Text { Map.of_pairs(files)[name] }

fn moves_in_csv(text: Str) -> List<List<Text>> {
  rows = csv.rows(text, ',')
  expect rows[0] == ["from", "to"]
  rows[1..]
}

fn moves_in_script(text: Str) -> List<List<Text>> {
  words = shlex.split(text.trim_prefix(preamble)) else panic("a quote is left open")
  var moves = List<List<Text>>()
  for at, word in words {
    if word == "move" {
      moves.push(words[at + 3..at + 5].map(path => "{path.trim_prefix("./")}"))
    }
  }

  moves
}

fn as_rows(moves: [Move]) -> List<List<Text>> { moves.map(move => [move.from.text, move.to.text]) }

test "each saved file reads back as the plan's moves, whatever the names hold" (
  names: List<Pieces>,
) {
  var paths = List<FilePath>()
  for number, name in names {
    text = name.map(piece => pieces[piece % pieces.size]).join("") + "{number}.jpg"
    if FilePath.read(text) is some(path) { paths.push(path) }
  }

  swaps = plan(paths, paths.reversed())
  files = files_for(swaps, paths, id: 1)
  expect moves_in_csv(saved(files, "rename.csv")) == as_rows(swaps.moves)
  expect moves_in_csv(saved(files, "undo.csv")) == as_rows(swaps.undo)
  expect moves_in_script(saved(files, "rename.sh")) == as_rows(swaps.moves)
  expect moves_in_script(saved(files, "undo.sh")) == as_rows(swaps.undo)
}
