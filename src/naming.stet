// Gives each shot a name of its own: the one that it wants, or else the first free fallback.
part lemmas/naming

import ./file_path { FilePath, covers, folder_keys_of, key_of }
import ./listing { File }
import ./placement { NamedShot, Placement, are_respelled, place }
import ./registry { Registry, are_apart, look_like_companions }
import ./script { Rule, Script }
import ./shoot { RunError, Shoot, on_line }
import ./shot_order { in_time_order }
import ./shots { Shot, are_together, count_in }
import ./spellings { Spellings }

// `base` is the new name without the file's suffix. `time` is the corrected one, which a file whose
// rule is `kept` doesn't have.
pub data Rename { from: FilePath, to: FilePath, base: Text, time: Moment?, rule: RuleUsed }

pub type RuleUsed = kept | pinned | line(Int)

type Applicant { shot: Shot, placements: List<Placement>, status: Status = :waiting }
  claim @placements.size == @shot.files.size
    and every i, file in @shot.files { identical(@placements[i].file, file) }
  claim if @status is :named(named, _) { identical(named.placements, @placements) }

type Status = waiting | collided(reason: Text) | named(NamedShot, line: Int)

const first_attempt = 2  // The shot that got the plain name counts as the first.
const collisions_shown = 10

// What's true of a listing's files, wherever the steps have put them.
pub spec fn is_well_formed(shoot: Shoot) -> Bool {
  every a: File {
    if shoot.has(a) {
      shoot.count_of(a) == 1 and a.path.has_name(a.stem, a.suffix) and every b: File {
        if shoot.has(b) {
          (a == b or a.path.key != b.path.key) and not a.path.is_inside(b.path)
        }
      }
    }
  }
}

// A file that stays has its old path. Any other has its own suffix, respelled, and isn't hidden.
pub spec fn Rename.suits(self, file: File, shoot: Shoot, spellings: Spellings) -> Bool {
  @from == file.path
    and if shoot.stays(file) {
      @to == file.path and @base == file.stem and @to.has_name(@base, file.suffix)
    } else {
      spellings.respelled(file.suffix) returns _
        and @to.has_name(@base, spellings.respelled(file.suffix))
        and not @to.is_hidden()
    }
}

// Two files have different new paths. Companions have one base name, and other files that end up in
// one folder don't, unless both stay.
pub spec fn go_with_each_other(
  shoot: Shoot,
  a: File,
  first: Rename,
  b: File,
  second: Rename,
) -> Bool {
  (a == b or first.to.key != second.to.key)
    and if are_together(shoot.shots, a, b) {
      first.base == second.base
    } else {
      (shoot.stays(a) and shoot.stays(b))
        or not look_like_companions(first.to, first.base, second.to, second.base)
    }
}

// Neither path of the second file, old or new, is a folder of either of the first's.
pub spec fn is_outside(first: Rename, second: Rename) -> Bool {
  not first.from.is_inside(second.from)
    and not first.from.is_inside(second.to)
    and not first.to.is_inside(second.from)
    and not first.to.is_inside(second.to)
}

// Those three rules hold of every rename, and of every two.
pub spec fn are_sound(renames: [Rename], shoot: Shoot, spellings: Spellings) -> Bool {
  every first in renames {
    (every a: File {
      if shoot.has(a) and a.path.key == first.from.key { first.suits(a, shoot, spellings) }
    })
      and every second in renames {
        is_outside(first, second) and every a: File {
          every b: File {
            if shoot.has(a) and shoot.has(b) and a.path == first.from and b.path == second.from {
              go_with_each_other(shoot, a, first, b, second)
            }
          }
        }
      }
  }
}

// Returns a Rename for every file: the shots' in time order, and then those that stay.
pub fn name_files(script: Script, shoot: Shoot) -> List<Rename> {
  proved require is_well_formed(shoot)
  claim if succeeds { are_sound(result, shoot, script.spellings) }

  applicants = settle_names(script, shoot)
  renames = renames_of(applicants, shoot)
  proof settled_are_sound(shoot, applicants, renames, script.spellings)
  renames
}

fn renames_of(applicants: [Applicant], shoot: Shoot) -> List<Rename> {
  claim every rename in result {
    any file: File { is_settled(applicants, shoot, file, rename) }
  }

  applicants.flat_map(applicant => applicant.renames())
    + shoot.kept.map(file => in_place(file, none, :kept))
    + shoot.pinned.flat_map(shot => shot.files.map(file => in_place(file, shot.time(), :pinned)))
}

fn in_place(file: File, time: Moment?, rule: RuleUsed) -> Rename {
  Rename { from: file.path, to: file.path, base: file.stem, time, rule }
}

fn settle_names(script: Script, shoot: Shoot) -> List<Applicant> {
  proved require is_well_formed(shoot)
  claim if succeeds {
    any keys: Set<Text> {
      are_the_folders(keys, shoot, result) and avoid_folders(result, keys)
    }
  }

  claim if succeeds { are_all_apart(result) and avoid_staying_files(result, shoot) }
  claim if succeeds { stand_for(result, shoot.shots) }
  claim if succeeds { follow_spellings(result, script.spellings) }

  order = in_time_order(shoot.shots)
  var applicants = order.map(at => Applicant(shoot.shots[at], script))
  spec waiting = applicants
  proof reordered_shots(applicants, shoot.shots, order)
  prove if script.into is none { stay_in_their_folders(applicants) }
  var registry = Registry(shoot, all_folder_keys(shoot, applicants, script))
  spec folders = registry.folder_keys

  // Every shot tries a rule before any tries the next, so that a fallback never takes a name that
  // an earlier rule would give to another shot.
  for rule in [script.name] + script.fallbacks {
    invariant are_registered(applicants, registry) and are_all_apart(applicants)
    invariant avoid_staying_files(applicants, shoot)
    invariant identical(registry.folder_keys, folders)
    invariant are_the_folders(folders, shoot, applicants) and avoid_folders(applicants, folders)
    invariant applicants.size == waiting.size and every i, applicant in applicants {
      identical(applicant.shot.files, waiting[i].shot.files)
    }

    invariant every file: File {
      if shoot.stays(file) { registry.holds(file.path, file.stem) }
    }

    on_line(rule.line, () => try_rule_on_all(rule, edit applicants, edit registry))
  }

  refuse_collisions(applicants, script)
  prove are_the_folders(folders, shoot, applicants) and avoid_folders(applicants, folders)
  applicants
}

fn try_rule_on_all(rule: Rule, edit applicants: [Applicant], edit registry: Registry) {
  proved require are_registered(applicants, registry) and are_all_apart(applicants)
  claim if succeeds {
    are_registered(applicants, registry) and are_all_apart(applicants)
  }

  claim if succeeds {
    registry.extends(old registry) and took_free_names(old applicants, applicants, old registry)
  }

  var next_attempts = Map<List<Text>, Int>()
  for at in 0..applicants.size {
    invariant are_registered(applicants, registry) and are_all_apart(applicants)
    invariant registry.extends(old registry)
      and took_free_names(old applicants, applicants, old registry)

    if applicants[at].status is :named(_, _) { continue }
    applicants[at].try_rule(rule, edit registry, edit next_attempts)
  }
}

fn Applicant.new(take shot: Shot, script: Script) -> Applicant {
  claim if succeeds {
    identical(result.shot.files, old shot.files) and result.status is :waiting
  }

  claim if succeeds and script.into is none { result.stays_in_its_folders() }
  claim if succeeds { are_respelled(result.placements, script.spellings) }

  placements = on_line(script.into?.line else script.name.line, () => {
    place(shot, script.into?.expression, script.spellings)
  })

  wanted = on_line(script.name.line, () => {
    value = shot.evaluate(script.name.expression)
    if value is :missing(name) { fail shot.missing_error(name) }
    value
  })

  // The last two slots are a fallback's `name` and `attempt`.
  shot.slots.extend([wanted, :number(first_attempt)])
  Applicant { shot, placements }
}

// Returns the folders that exist before or after the moves. Neither plan removes a folder, so no
// file may have the name of one, at either end.
fn all_folder_keys(shoot: Shoot, applicants: [Applicant], script: Script) -> Set<Text> {
  proved require is_well_formed(shoot) and stand_for(applicants, shoot.shots)
  proved require script.into is not none or stay_in_their_folders(applicants)
  claim if succeeds { are_the_folders(result, shoot, applicants) }

  files = shoot.files()
  prove every file in files { shoot.has(file) }
  prove every shot in shoot.shots {
    every file in shot.files { files.has(file) }
  }

  var keys = Set.of(files.flat_map(file => file.path.folder_keys()))
  prove every file in files { covers(keys, file.path.folder()) }
  into = script.into else return keys
  for done, applicant in applicants {
    invariant every file in files { covers(keys, file.path.folder()) }
    invariant every earlier in applicants[..done] {
      every placement in earlier.placements { covers(keys, placement.folder) }
    }

    for placement in applicant.placements { keys.extend(folder_keys_of(placement.folder)) }
  }

  if files.first_where(file => keys.has(file.path.key)) is some(file) {
    fail RunError {
      line: into.line,
      message: "\"{file.path.text}\" is a file, so it can't be a folder",
    }
  }

  keys
}

// Raises `attempt` until the name is free or comes up again, which it does at once if the rule
// doesn't use it. `next_attempts` lets shots that start from the same name in the same folders go
// on from where the last one stopped, since thousands may.
fn Applicant.try_rule(
  edit self,
  rule: Rule,
  edit registry: Registry,
  edit next_attempts: Map<List<Text>, Int>,
) {
  proved require @status is not :named(_, _)
  claim identical(@shot.files, old @shot.files) and identical(@placements, old @placements)
  claim if succeeds {
    registry.extends(old registry) and @is_registered(registry) and @is_free_in(old registry)
  }

  first = @base_name(rule, first_attempt) else return
  var series = @placements.map(placement => key_of(placement.folder)).sorted()
  series.dedup()
  series.push(key_of(first))

  var attempt = next_attempts.get(series) else first_attempt, tried = Set<Text>()
  while @base_name(rule, attempt) is some(base) and tried.add(base) {
    attempt += 1
    named = NamedShot(@shot, @placements, base)
    if registry.collision(named) is some(reason) {
      @status = :collided(reason)
      continue
    }

    registry.add(named)
    next_attempts[series] = attempt
    @status = :named(named, rule.line)
    return
  }
}

// Returns none if the rule needs something that the shot lacks.
fn Applicant.base_name(edit self, rule: Rule, attempt: Int) -> Text? {
  claim identical(@shot.files, old @shot.files) and identical(@placements, old @placements)
  claim identical(@status, old @status)

  @shot.slots[@shot.slots.size - 1] = :number(attempt)
  if @shot.evaluate(rule.expression) is :text(base) { base } else { none }
}

fn refuse_collisions(applicants: [Applicant], script: Script) {
  collisions = applicants.filter_map(applicant => {
    :collided(reason) = applicant.status else return none
    applicant.shot.error(reason).message
  })

  if collisions.is_empty() { return }

  count = collisions.size.with_noun("shot has", "shots have")
  var message = "{count} no free name; try adding `fallback \"\{name}-\{attempt}\"`"
  for collision in collisions.first_items(collisions_shown) { message += "\n  {collision}" }
  if collisions.size > collisions_shown {
    message += "\n  and {collisions.size - collisions_shown} more"
  }

  fail RunError { line: script.fallbacks.last()?.line else script.name.line, message }
}

fn Applicant.renames(self) -> List<Rename> {
  claim every rename in result {
    any file in @shot.files { @gives(file, rename) }
  }

  :named(named, line) = @status else panic("each shot tried a name, and collisions were refused")
  List.filled_by(named.targets.size, i => Rename {
    from: named.placements[i].file.path,
    to: named.targets[i],
    base: named.base,
    time: @shot.time(),
    rule: :line(line),
  })
}
