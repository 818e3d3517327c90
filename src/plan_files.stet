// The files that `--out` saves: each direction as a shell script, and as CSV for other programs.
import csv
import shlex
import ./file_path { FilePath }
import ./moves { Move }
import ./planner { Plan }

const preamble: Str = embed "preamble.sh"

// Returns each file's name and contents.
pub fn files_for(plan: Plan) -> List<(Text, Text)> {
  [
    ("rename.sh", shell_script(plan.moves, start: 0, step: 1)),
    ("undo.sh", shell_script(plan.undo, start: plan.moves.size, step: -1)),
    ("rename.csv", csv_table(plan.moves)),
    ("undo.csv", csv_table(plan.undo)),
  ]
}

// The scripts' state is how many of the plan's moves are in effect, so the reverse counts down.
fn shell_script(moves: [Move], start: Int, step: Int) -> Text {
  var script: Text = preamble, state = start
  for move in moves {
    script += "move {state} {state + step} {shell_word(move.from)} {shell_word(move.to)}\n"
    state += step
  }

  script + "finish {state}\n"
}

// With ./ in front, no path looks like an option, and each has a folder.
fn shell_word(path: FilePath) -> Text { shlex.quote("./{path.text}") }

fn csv_table(moves: [Move]) -> Text {
  var writer = csv.Writer.for_programs(',', line_ending: :lf)
  writer.write_row(["from", "to"])
  for move in moves { writer.write_row([move.from.text, move.to.text]) }
  writer.take_text()
}
