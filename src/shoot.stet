// Runs a script's steps. Each one finishes with the whole collection before the next starts.
import ./companions { join_companions }
import ./expressions { Expression }
import ./groups { add_group_fields }
import ./listing { File, Listing }
import ./operators { Operator }
import ./script { Action, Step }
import ./shots { Shot, time_slot }
import ./values { EvaluationError }

// A script that's well formed, but doesn't suit the listing.
pub data RunError { line: Int, message: Text }

// `kept` has the files that the script leaves alone, which no later step sees.
pub data Shoot { shots: List<Shot>, kept: List<File> = [] }

pub fn run_steps(steps: [Step], listing: Listing) -> Shoot {
  var shoot = Shoot { shots: listing.files.map(file => Shot.of_file(file, listing.columns)) }
  for step in steps { on_line(step.line, () => shoot.perform(step.action)) }
  shoot
}

pub fn on_line<T>(line: Int, work: fn() -> T fails EvaluationError) -> T {
  work() catch e { fail RunError { line, message: e.message } }
}

fn Shoot.perform(edit self, action: Action) {
  match action {
    :define(expression) => for edit shot in @shots { shot.slots.push(shot.evaluate(expression)) }
    :shift(amount, condition) => for edit shot in @shots {
      if shot.evaluate(condition) is :condition(true) { shift(edit shot, amount) }
    }
    :join_companions(division) => @shots = join_companions(@shots, division)
    :keep(condition) => for shot in replace(edit @shots, []) {
      is_kept = shot.files.any(file => shot.evaluate_for(file, condition) is :condition(true))
      if is_kept { @kept.extend(shot.files) } else { @shots.push(shot) }
    }
    :group(grouping) => add_group_fields(edit @shots, grouping)
  }
}

fn shift(edit shot: Shot, amount: Expression) {
  moment = shot.time() else return
  length = shot.evaluate(amount)
  if length is :missing(name) { fail shot.missing_error(name) }
  shot.slots[time_slot] = Operator.plus.apply(:time(moment), length) catch e {
    fail shot.error(e.message)
  }
}
