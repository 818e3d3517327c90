import random
import ./helpers { path, played }
import ./listing { read_listing }
import ./model { Companions, Into, Job, Name, Outcome, Pin, Respelling }
import ./script { parse_script }
import ./shoot { RunError }

fn renaming_for(source: Str, rows: [Text], headings: Str = "path,time") -> Renaming {
  listing = read_listing("{headings}\n{rows.join("\n")}")
  work_out(parse_script(source, listing.columns), listing)
}

test "files that looked like companions and are parted are reported" {
  listing = read_listing("path,camera\na.cr3,R5\na.jpg,R5\na.xmp,")
  script =
    parse_script(`companions by camera, stem  group all  name "{all.index}"`, listing.columns)
  expect work_out(script, listing).parted_files(listing) == [(path("a.cr3"), path("a.xmp"))]
}

// There are few of each, so that names often collide, swap, or differ only by case.
const folders = ["", "x/", "X/", "y/"]
const stems = ["1", "2", "3", "a", "A", "a-2"]
const suffixes = [".jpg", ".JPG", ".nef", ".xmp"]
const intos = ["", `into "x"`, `into if ext == "jpg" then "Y" else folder`]
const name_rules = [`"{all.index}"`, `"{all.size + 1 - all.index}"`, `"a"`, "upper(stem)"]

type Sample { folder: u8, stem: u8, suffix: u8, second: u8 }

fn pick(choices: [Str], number: u8) -> Text { choices[number % choices.size] }

fn without_suffix(text: Str) -> Text { text.cut('.').0 }

fn base_of(text: Str) -> Text { without_suffix(text.cut_last('/').1 else text) }

test "any shoot is renamed safely and restored, with companions together and others apart" (
  samples: List<Sample>,
  into: u8,
  name: u8,
) {
  var before = List<Text>(), rows = List<Text>()
  for sample in samples {
    text = pick(folders, sample.folder) + pick(stems, sample.stem) + pick(suffixes, sample.suffix)
    if before.any(other => other.equals_no_case_ascii(text)) { continue }
    before.push(text)
    rows.push("{text},2026-06-20 10:00:0{sample.second % 4}")
  }

  source = """
    keep if path == "x/a.xmp" or path == "2.nef"
    group all
    {pick(intos, into)}
    name {pick(name_rules, name)}
    fallback "\{name}-\{attempt}"
    """
  renaming = renaming_for(source, rows)
  expect renaming_for(source, rows.reversed()) == renaming

  after = played(before, renaming.plan.moves)
  expect played(after, renaming.plan.undo) == before
  for i, was in before {
    expect after[i].cut('.').1 == was.cut('.').1
    if was is "x/a.xmp" | "2.nef" { expect after[i] == was }
    for j in 0..i {
      if without_suffix(was).equals_no_case_ascii(without_suffix(before[j])) {
        expect base_of(after[i]) == base_of(after[j]) or (after[i], after[j]) == (was, before[j])
      } else {
        expect not without_suffix(after[i]).equals_no_case_ascii(without_suffix(after[j]))
      }
    }
  }
}

// Plays the job's plan both ways, and returns what became of the files.
fn outcome_of(job: Job) -> Outcome {
  rows = job.photos().map(photo => photo.row())
  headings = "path,time,camera"
  renaming = renaming_for(job.source(), rows, headings) catch RunError(e) {
    if e.message.ends_with("would get the same path") { return :twins }
    expect e.message.ends_with("is a file, so it can't be a folder")
    return :file_as_folder
  }

  expect renaming_for(job.source(), rows.reversed(), headings) == renaming
  before = job.photos().map(photo => photo.path())
  after = played(before, renaming.plan.moves)
  expect played(before, renaming.plan.moves + renaming.plan.undo) == before
  :renamed(Map.of_pairs(List.filled_by(before.size, at => (copy before[at], copy after[at]))))
}

test "any job gives each file the path that the model does, or is refused for the same reason" (
  job: Job,
) {
  expect outcome_of(job) == job.outcome()
}

// Generated lists are mostly short, and their numbers small.
fn crowded_samples(edit rng: random.Rng) -> List<model.Sample> {
  var samples = List<model.Sample>()
  (folder, stem) = (rng.below(250), rng.below(250))
  for _ in 0..rng.below(10) {
    samples.push(model.Sample {
      folder: if rng.below(2) == 0 { 0 } else { u8(folder + rng.below(3)) },
      stem: u8(stem + rng.below(4)),
      suffix: u8(rng.below(256)),
      second: u8(rng.below(256)),
      is_late: rng.below(2) == 0,
      has_sidecar: rng.below(3) == 0,
    })
  }

  samples
}

// Returns 100 jobs that go through the `into` and `name` rules, with no `pin` or `extension`. Each
// `variant` has its own shoots.
fn crowded_jobs(companions: Companions, variant: Int) -> List<Job> {
  var rng = random.new(10 * Int(companions) + variant)
  List.filled_by(100, round => Job {
    samples: crowded_samples(edit rng),
    companions,
    pin: :nothing,
    into: Into.all[round / 20],
    respelling: :as_listed,
    name: Name.all[round % Name.all.size],
  })
}

// Many of the jobs have to get a plan, since agreeing on refusals alone would show little.
fn expect_to_match_model(jobs: [Job]) {
  var planned = 0
  for job in jobs {
    outcome = job.outcome()
    expect (job, outcome_of(job)) == (job, outcome)
    if outcome is :renamed(_) { planned += 1 }
  }

  expect planned >= 30
}

test "crowded shoots match the model, with each `into`" {
  (companions, into) = (each(Companions.all), each(Into.all))
  expect_to_match_model(crowded_jobs(companions, Int(into)).map(job => Job { ..job, into }))
}

test "crowded shoots match the model, with each `pin`" {
  (companions, pin) = (each(Companions.all), each(Pin.raw, Pin.sidecar, Pin.top))
  expect_to_match_model(crowded_jobs(companions, Int(pin)).map(job => Job { ..job, pin }))
}

test "crowded shoots match the model, with each `extension`, pinned or not" {
  (companions, respelling) = (each(Companions.all), each(Respelling.all[1..]))
  var jobs = crowded_jobs(companions, Int(respelling))
  for round, edit job in jobs {
    job.pin = Pin.all[round % Pin.all.size]
    job.respelling = respelling
  }

  expect_to_match_model(jobs)
}

// Each name is an earlier one and one more extension, so there are sidecars of sidecars. Some of
// the earlier ones are then left out.
fn chained_names(edit rng: random.Rng) -> List<Text> {
  extensions = ["JPEG", "jpe", "Jpg", "jpegs", "XMP", "NEF", "TİF", "tıf", "é", ""]
  var names: List<Text> = ["a", "jpeg"]
  for _ in 0..8 {
    name = "{names[rng.below(names.size)]}.{extensions[rng.below(extensions.size)]}"
    if names.all(other => key_of(other) != key_of(name)) { names.push(name) }
  }

  names.filter(_ => rng.below(4) > 0)
}

test "only listed extensions change, and a sidecar still spells out its photo's name" {
  rest = `name "x.jpe"  fallback "x{attempt}.jpe"`
  statements = `extension "jpg" for "jpeg", "jpe"  extension "xmp"  extension "tiff" for "tif"`
  listed = ["JPEG", "jpe", "Jpg", "XMP", "TİF", "tıf"]
  var rng = random.new(1), sidecars = 0
  for _ in 0..300 {
    rows = chained_names(edit rng).map(name => "{name},")
    renaming = renaming_for("{statements} {rest}", rows) catch RunError(e) {
      expect e.message.ends_with("would get the same path")
      continue
    }

    unspelled = renaming_for(rest, rows)
    for at, photo in renaming.renames {
      before = unspelled.renames[at].to.text.split('.').list()
      after = photo.to.text.split('.').list()
      expect before.size == after.size
      for i, part in before {
        if i < 2 or not listed.has(part) { expect after[i] == part }
      }

      for sidecar in renaming.renames {
        if sidecar.from.text.cut_last('.') is (name, some(_)) and name == photo.from.text {
          expect sidecar.to.text.cut_last('.').0 == photo.to.text
          sidecars += 1
        }
      }
    }
  }

  expect sidecars >= 500
}
