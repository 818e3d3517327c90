// The files that `--out` saves: each direction as a shell script, and as CSV for other programs.
import csv
import shlex
import ./file_path { FilePath }
import ./moves { Move }
import ./planner { Plan }

const preamble: Str = embed "preamble.sh"

// Returns each file's name and contents. The scripts name their journal by `id`, so it has to be
// new for each plan, even one with the same moves as an earlier one.
pub fn files_for(plan: Plan, id: Size) -> List<(Text, Text)> {
  [
    ("rename.sh", shell_script(plan.moves, id, start: 0, step: 1)),
    ("undo.sh", shell_script(plan.undo, id, start: plan.moves.size, step: -1)),
    ("rename.csv", csv_table(plan.moves)),
    ("undo.csv", csv_table(plan.undo)),
  ]
}

// The scripts' state is how many of the plan's moves are in effect, so the reverse counts down.
fn shell_script(moves: [Move], id: Size, start: Int, step: Int) -> Text {
  var script = "{preamble}begin {id.hex(14)} {start}\n", state = start
  for move in moves {
    script += "move {state} {state + step} {shell_word(move.from)} {shell_word(move.to)}\n"
    state += step
  }

  script += "reached {state}\n"
  for path in final_paths(moves) { script += "arrived {shell_word(path)}\n" }
  script + "finish\n"
}

// Returns where the files that move end up, which leaves out the temporary names.
fn final_paths(moves: [Move]) -> List<FilePath> {
  var paths = Map<Text, FilePath>()
  for move in moves {
    paths.swap_remove(move.from.key)
    paths[move.to.key] = move.to
  }

  paths.values()
}

// With ./ in front, no path looks like an option, and each has a folder.
fn shell_word(path: FilePath) -> Text { shlex.quote("./{path.text}") }

fn csv_table(moves: [Move]) -> Text {
  var writer = csv.Writer.for_programs(',', line_ending: :lf)
  writer.write_row(["from", "to"])
  for move in moves { writer.write_row([move.from.text, move.to.text]) }
  writer.take_text()
}
