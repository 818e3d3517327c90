// Runs a script's steps. Each one finishes with the whole collection before the next starts.
part lemmas/shoot

import ./companions {
  are_joined_by_stem, is_by_folder_and_stem, join_companions, share_folder_and_stem,
}
import ./expressions { Expression }
import ./groups { add_group_fields }
import ./listing { File, Listing }
import ./operators { Operator }
import ./script { Action, Step }
import ./shots { Shot, are_together, count_in, have_same_files, have_same_pins, time_slot }
import ./values { EvaluationError }

// A script that's well formed, but doesn't suit the listing.
pub data RunError { line: Int, message: Text }

// Each file is in one of the three lists. `kept` has the hidden files and those that a `keep` held
// for, and no later step sees them. A pinned shot is among the `shots` until the last step is done,
// and then moves to `pinned`. A file *stays* if it's kept or pinned.
pub data Shoot { shots: List<Shot>, kept: List<File>, pinned: List<Shot> = [] }

pub fn Shoot.files(self) -> List<File> {
  claim every file: File { result.has(file) == @has(file) }

  @shots.flat_map(shot => shot.files) + @kept + @pinned.flat_map(shot => shot.files)
}

pub fn run_steps(steps: [Step], listing: Listing) -> Shoot {
  // No file is lost, or ends up in two places.
  claim if succeeds {
    every file: File { result.count_of(file) == listing.files.count_of(file) }
  }

  claim if succeeds and joins_by_folder_and_stem(steps) { result.has_stems_together(listing.files) }
  claim if succeeds { result.keeps_hidden(listing.files) }
  claim if succeeds { result.has_pinned_set_aside() }

  visible = listing.files.filter(file => not file.path.is_hidden())
  var shoot = Shoot {
    shots: visible.map(file => Shot.of_file(file, listing.columns)),
    kept: listing.files.filter(file => file.path.is_hidden()),
  }

  prove every file: File { count_in(shoot.shots, file) == visible.count_of(file) }

  for done, step in steps {
    invariant if only_set_values(steps[..done]) { shoot.has_each_alone(visible) }
    invariant if joins_by_folder_and_stem(steps[..done]) { shoot.has_stems_together(listing.files) }

    on_line(step.line, () => shoot.perform(step.action))
  }

  shoot.set_pinned_aside()
  shoot
}

pub fn on_line<T>(line: Int, work: fn() -> T fails EvaluationError) -> T {
  work() catch e { fail RunError { line, message: e.message } }
}

fn Shoot.perform(edit self, action: Action) {
  claim if succeeds {
    every file: File { @count_of(file) == (old self).count_of(file) }
  }

  claim if succeeds { @parts_no_companions_of(old self) }
  claim every file in old @kept { @kept.has(file) }
  claim if action is :define(_) | :shift(_, _) { stay_alone(old @shots, @shots) }
  claim if succeeds and action is :join_companions(division) and is_by_folder_and_stem(division) {
    are_joined_by_stem(old @shots, @shots)
  }

  // One file is enough to pin its whole shot.
  claim if succeeds and action is :pin(condition) {
    every shot in old @shots {
      every file in shot.files {
        if shot.holds_for(file, condition) returns true {
          every companion in shot.files { @will_stay(companion) }
        }
      }
    }
  }

  // Nothing that may follow a `pin` undoes it.
  claim if succeeds and action is not :join_companions(_) | :pin(_) {
    every file: File {
      if (old self).will_stay(file) { @will_stay(file) }
    }
  }

  match action {
    :define(expression) => define(edit @shots, expression)
    :shift(amount, condition) => shift_where(edit @shots, amount, condition)
    :join_companions(division) => @shots = join_companions(@shots, division)
    :keep(condition) => @keep_where(condition)
    :pin(condition) => pin_where(edit @shots, condition)
    :group(grouping) => add_group_fields(edit @shots, grouping)
  }
}

fn define(edit shots: List<Shot>, expression: Expression) {
  claim have_same_files(shots, old shots) and stay_alone(old shots, shots)
  claim have_same_pins(shots, old shots)

  for edit shot in shots { shot.slots.push(shot.evaluate(expression)) }
}

fn shift_where(edit shots: List<Shot>, amount: Expression, condition: Expression) {
  claim have_same_files(shots, old shots) and stay_alone(old shots, shots)
  claim have_same_pins(shots, old shots)

  for edit shot in shots {
    if shot.evaluate(condition) is :condition(true) { shift(edit shot, amount) }
  }
}

fn shift(edit shot: Shot, amount: Expression) {
  moment = shot.time() else return
  length = shot.evaluate(amount)
  if length is :missing(name) { fail shot.missing_error(name) }
  shot.slots[time_slot] = Operator.plus.apply(:time(moment), length) catch e {
    fail shot.error(e.message)
  }
}

fn Shoot.keep_where(edit self, condition: Expression) {
  claim if succeeds {
    every file: File { @count_of(file) == (old self).count_of(file) }
  }

  claim if succeeds { @parts_no_companions_of(old self) }
  claim every file in old @kept { @kept.has(file) }

  claim if succeeds {
    every file: File {
      if (old self).will_stay(file) { @will_stay(file) }
    }
  }

  // One file is enough to keep its whole shot.
  claim if succeeds {
    every shot in old @shots {
      every file in shot.files {
        if shot.holds_for(file, condition) returns true {
          every companion in shot.files { @kept.has(companion) }
        }
      }
    }
  }

  for done, shot in replace(edit @shots, []) {
    invariant every file: File {
      @count_of(file) == count_in((old @shots)[..done], file) + (old self).staying_count_of(file)
    }

    is_kept = shot.files.any(file => shot.holds_for(file, condition))
    if is_kept { @kept.extend(shot.files) } else { @shots.push(shot) }
  }
}

fn pin_where(edit shots: List<Shot>, condition: Expression) {
  claim have_same_files(shots, old shots)
  claim if succeeds {
    every i, shot in old shots {
      every file in shot.files {
        if shot.holds_for(file, condition) returns true { shots[i].pin is not none }
      }
    }
  }

  for done, edit shot in shots {
    invariant every i, earlier in (old shots)[..done] {
      every file in earlier.files {
        if earlier.holds_for(file, condition) returns true { shots[i].pin is not none }
      }
    }

    shot.pin = shot.files.find_where(file => shot.holds_for(file, condition))
  }
}

fn Shoot.set_pinned_aside(edit self) {
  proved require @pinned.is_empty()
  claim every file: File { @count_of(file) == (old self).count_of(file) }
  claim @parts_no_companions_of(old self) and @has_pinned_set_aside()
  claim every file: File { @stays(file) == (old self).will_stay(file) }
  claim every shot in old @shots {
    if shot.pin is not none { @pinned.has(shot) }
  }

  @pinned = @shots.filter(shot => shot.pin is not none)
  @shots.retain(shot => shot.pin is none)
}
