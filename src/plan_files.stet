// The files that `--out` saves: each direction as a shell script, and as CSV for other programs.
import csv
import shlex
import ./file_path { FilePath }
import ./moves { Move }
import ./planner { Plan }

const preamble: Str = embed "preamble.sh"

// Returns each file's name and contents. The scripts name their journal by `id`, so it has to be
// new for each plan, even one with the same moves as an earlier one.
pub fn files_for(plan: Plan, listed: [FilePath], id: Size) -> List<(Text, Text)> {
  begin = "begin {id.hex(14)} {plan.moves.size}{journal_words(listed)}\n"
  [
    ("rename.sh", opening("rename") + begin + shell_moves(plan.moves, start: 0, step: 1)),
    ("undo.sh", opening("undo") + begin + shell_moves(plan.undo, start: plan.moves.size, step: -1)),
    ("rename.csv", csv_table(plan.moves)),
    ("undo.csv", csv_table(plan.undo)),
  ]
}

fn opening(script: Str) -> Text { "{preamble}read_command {script} \"$@\"\n" }

// The journals are the paths that the preamble's `./.shootname-*` can match.
fn journal_words(listed: [FilePath]) -> Text {
  journals = listed.filter(path => path.folder() == "" and path.name().starts_with(".shootname-"))
  journals.map(path => " {shell_word(path)}").join("")
}

// The scripts' state is how many of the plan's moves are in effect, so the reverse counts down.
fn shell_moves(moves: [Move], start: Int, step: Int) -> Text {
  var script = "", state = start
  for move in moves {
    script += "move {state} {state + step} {shell_word(move.from)} {shell_word(move.to)}\n"
    state += step
  }

  script += "reached {state}\n"
  for path in final_paths(moves) { script += "arrived {shell_word(path)}\n" }
  script + "finish\n"
}

// Returns where the files that move end up, which leaves out the temporary names.
fn final_paths(moves: [Move]) -> List<FilePath> {
  var paths = Map<Text, FilePath>()
  for move in moves {
    paths.swap_remove(move.from.key)
    paths[move.to.key] = move.to
  }

  paths.values()
}

// With ./ in front, no path looks like an option, and each has a folder.
fn shell_word(path: FilePath) -> Text { shlex.quote("./{path.text}") }

fn csv_table(moves: [Move]) -> Text {
  var writer = csv.Writer.for_programs(',', line_ending: :lf)
  writer.write_row(["from", "to"])
  for move in moves { writer.write_row([move.from.text, move.to.text]) }
  writer.take_text()
}
