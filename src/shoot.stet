// Runs a script's steps. Each one finishes with the whole collection before the next starts.
import ./companions { join_companions }
import ./expressions { Expression }
import ./groups { add_group_fields }
import ./listing { File, Listing }
import ./operators { Operator }
import ./script { Action, Step }
import ./shots { Shot, count_in, have_same_files, time_slot }
import ./values { EvaluationError }

// A script that's well formed, but doesn't suit the listing.
pub data RunError { line: Int, message: Text }

// `kept` has the files that the script leaves alone, which no later step sees.
pub data Shoot { shots: List<Shot>, kept: List<File> = [] }

pub spec fn Shoot.count_of(self, file: File) -> Int {
  count_in(@shots, file) + @kept.count_of(file)
}

pub fn run_steps(steps: [Step], listing: Listing) -> Shoot {
  // No file is lost, or ends up in two places.
  claim if succeeds {
    every file: File { result.count_of(file) == listing.files.count_of(file) }
  }

  var shoot = Shoot { shots: listing.files.map(file => Shot.of_file(file, listing.columns)) }
  prove every file: File { count_in(shoot.shots, file) == listing.files.count_of(file) } by {
    one_file_each(shoot.shots, listing.files, file)
  }

  for step in steps {
    invariant every file: File { shoot.count_of(file) == listing.files.count_of(file) }

    on_line(step.line, () => shoot.perform(step.action))
  }

  shoot
}

proof fn one_file_each(shots: [Shot], files: [File], file: File) {
  require shots.size == files.size,
    every i in 0..files.size { identical(shots[i].files, [files[i]]) }
  claim count_in(shots, file) == files.count_of(file)

  if files.size > 0 {
    one_file_each(shots[..files.size - 1], files[..files.size - 1], file)
  }
}

pub fn on_line<T>(line: Int, work: fn() -> T fails EvaluationError) -> T {
  work() catch e { fail RunError { line, message: e.message } }
}

fn Shoot.perform(edit self, action: Action) {
  claim if succeeds {
    every file: File { @count_of(file) == (old self).count_of(file) }
  }

  match action {
    :define(expression) => define(edit @shots, expression)
    :shift(amount, condition) => shift_where(edit @shots, amount, condition)
    :join_companions(division) => @shots = join_companions(@shots, division)
    :keep(condition) => @keep_where(condition)
    :group(grouping) => add_group_fields(edit @shots, grouping)
  }
}

fn define(edit shots: List<Shot>, expression: Expression) {
  claim have_same_files(shots, old shots)

  for edit shot in shots { shot.slots.push(shot.evaluate(expression)) }
}

fn shift_where(edit shots: List<Shot>, amount: Expression, condition: Expression) {
  claim have_same_files(shots, old shots)

  for edit shot in shots {
    if shot.evaluate(condition) is :condition(true) { shift(edit shot, amount) }
  }
}

fn Shoot.keep_where(edit self, condition: Expression) {
  claim if succeeds {
    every file: File { @count_of(file) == (old self).count_of(file) }
  }

  for done, shot in replace(edit @shots, []) {
    invariant every file: File {
      @count_of(file) == count_in((old @shots)[..done], file) + (old @kept).count_of(file)
    }

    is_kept = shot.files.any(file => shot.evaluate_for(file, condition) is :condition(true))
    if is_kept { @kept.extend(shot.files) } else { @shots.push(shot) }
  }
}

fn shift(edit shot: Shot, amount: Expression) {
  moment = shot.time() else return
  length = shot.evaluate(amount)
  if length is :missing(name) { fail shot.missing_error(name) }
  shot.slots[time_slot] = Operator.plus.apply(:time(moment), length) catch e {
    fail shot.error(e.message)
  }
}
