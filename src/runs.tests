import random
import ./helpers { shoot_after }
import ./listing { read_listing }
import ./renaming { work_out }
import ./script { parse_script }
import ./shoot { RunError }

// Spaces separate the paths of shots that were taken a minute apart. Those in new/ aren't pinned.
// Returns the value of each of those, in the order of their paths, with - if it's missing.
fn values(groups: Str, expression: Str, paths: Str) -> Text {
  var rows = "path,time"
  for minute, path in paths.words().list() {
    rows += "\n{path},2026-06-20 10:{minute.zero_pad(2)}:00"
  }

  shoot = shoot_after("pin if folder != \"new\"  {groups}  let value = {expression}", rows)
  expect shoot.pinned.all(shot => shot.slots.last() is some(:missing(_)))
  shoot.shots.map(shot => if shot.slots.last() is some(:text(text)) { text } else { "-" }).join(" ")
}

fn homes(paths: Str) -> Text { values("group all", "all.home", paths) }

test "home is the folder of the pinned shot before, or else of the one after" {
  expect homes("new/1 a/x b/c/x new/2 new/3 x new/4") == "a b/c b/c ."
  expect homes("new/1 new/2") == "- -"
}

test "only the pinned shots of a shot's own group count" {
  paths = "a/x.jpg new/1.nef new/2.jpg b/x.nef new/3.raf"
  expect values("group kind by ext", "kind.home", paths) == "b a -"
}

test "a pinned shot that's kept before a group is no part of it" {
  paths = "a/x b/x new/1"
  expect values(`keep if folder == "b"  group all`, "all.home", paths) == "a"
  expect values(`group all  keep if folder == "b"`, "all.home", paths) == "b"
}

fn slots(paths: Str) -> Text { values("group all", "all.slot", paths) }

test "slots follow the name of the pinned shot before, if the whole run fits" {
  expect slots("s-0412.jpg new/1 new/2 s-0413.jpg new/3") == "s-0412_001 s-0412_002 s-0413_001"
  expect slots("s-1 new/1 new/2 s-1_003") == "s-1_001 s-1_002"
  expect slots("Prep-9 new/1 prep-10") == "Prep-9_001"
  expect slots("new/1 new/2") == "- -"
}

test "otherwise they go below the name of the one after" {
  expect slots("new/1 s-0001") == "s-0000_001"
  expect slots("s-0412 new/1 s-0412_001") == "s-0412_000_001"
  expect slots("s-1 new/1 new/2 new/3 S-1_003") == "S-1_002_001 S-1_002_002 S-1_002_003"
  expect slots("kiss new/1 kiss2") == "kiss1_001"
}

test "a name that doesn't sort after the one before sets no bound" {
  expect slots("prep-10 new/1 church-0") == "prep-10_001"
  expect slots("a/x-0 new/1 b/X-0") == "x-0_001"
}

test "the last run of digits is lowered at the same width, however long it is" {
  for number in 1..=1000 {
    expect lowered("é1-{number.zero_pad(3)}é")
      == "é1-{(number - 1).zero_pad(if number == 1000 { 4 } else { 3 })}é"
  }

  expect lowered("1{"0".repeat(30)}") == "0{"9".repeat(30)}"
  expect lowered(each("", "kiss", "0", "5-000a")) is none
}

test "if neither prefix fits, working out the slot refuses the script" {
  paths = each("new/1 out/x-000", "x new/1 out/x-000")
  expression = each(`all.slot ?? "a"`, `"{all.slot}"`, `if missing(all.slot) then "a" else "b"`)
  expect values("group all", expression, paths) fails RunError {
    line: 1,
    message: `for "new/1", there's no room for a slot before the pinned "out/x-000"`,
  }

  expect slots(each("new/1 kiss", "x-01 new/1 x-1", "x-1 new/1 x-1-b")) fails RunError { .. }
}

test "a slot that isn't worked out refuses nothing" {
  expression = each(`all.home ?? all.slot`, `if stem == "2" then all.slot else all.home`)
  expect values("group all", expression, "new/1 out/x-000") == "out"
}

// The rest compares whole plans with a slow model, which is written from LANGUAGE.md.
type Photo { folder: Text, stem: Text, second: Int, camera: Int, is_pinned: Bool }

const no_time = 3600  // A photo with this `second` has a blank time.

fn Photo.path(self) -> Text { "{@folder}/{@stem}.jpg" }

// Returns the photos under their new names, in the same order.
fn planned(statements: Str, photos: [Photo]) -> List<Photo> {
  var rows = "path,time,camera,pin"
  for photo in photos {
    time = "2026-06-20 10:{(photo.second / 60).zero_pad(2)}:{(photo.second % 60).zero_pad(2)}"
    cell = if photo.second == no_time { "" } else { time }
    rows += "\n{photo.path()},{cell},{photo.camera},{photo.is_pinned}"
  }

  listing = read_listing(rows)
  script = parse_script("pin if pin == \"true\"  {statements}", listing.columns)
  renames = Map.of(work_out(script, listing).renames, rename => (rename.from.text, rename))
  photos.map(photo => {
    rename = renames[photo.path()]
    Photo { ..photo, folder: rename.to.folder(), stem: rename.base }
  })
}

// Makes all numbers equally wide, and puts a space before each, which sorts before any other text.
fn sortable(name: Str) -> (Text, Text) {
  var text = "", digits = ""
  for char in "{name.lower_ascii()} ".chars {
    if char.is_digit() {
      digits.push_char(char)
      continue
    }

    if digits != "" { text += " {digits.pad_start(9, '0')}" }
    digits = ""
    if char != ' ' { text.push_char(char) }
  }

  (text, name.lower_ascii())
}

fn one_lower(name: Str) -> Text? {
  var end = name.size
  while end > 0 and not name[end - 1].is_digit() { end -= 1 }
  var start = end
  while start > 0 and name[start - 1].is_digit() { start -= 1 }
  number = try name[start..end].to_int()
  if number == 0 {
    none
  } else {
    "{name[..start]}{(number - 1).zero_pad(end - start)}{name[end..]}"
  }
}

fn neighbors(group: [Photo], photo: Photo) -> (Photo?, Photo?) {
  at = group.find(photo) else panic("it's in its group")
  (group[..at].last_where(each => each.is_pinned), group[at..].first_where(each => each.is_pinned))
}

type Expected = stays | alone | fits(home: Text, slot: Text) | blocked_by(path: Text)

fn is_within(slot: Str, a: Photo?, b: Photo?) -> Bool {
  match (a, b) {
    (some(low), some(high)) if sortable(low.stem) < sortable(high.stem) =>
      sortable(low.stem) < sortable(slot) and sortable(slot) < sortable(high.stem)
    (some(low), _) => sortable(low.stem) < sortable(slot)
    (none, some(high)) => sortable(slot) < sortable(high.stem)
    (none, none) => true
  }
}

// `photos` are in the order of their paths, and each camera's are a group.
fn group_of(photo: Photo, photos: [Photo]) -> List<Photo> {
  mates = photos.filter(other => other.camera == photo.camera)
  pinned = mates.filter(mate => mate.is_pinned).sorted_by(mate => sortable(mate.stem))
  (pinned + mates.filter(mate => not mate.is_pinned)).sorted_by(mate => mate.second)
}

fn expected_for(photo: Photo, photos: [Photo]) -> Expected {
  if photo.is_pinned { return :stays }
  group = group_of(photo, photos)
  (a, b) = neighbors(group, photo)
  home = a?.folder else b?.folder else return :alone
  run = group.filter(
    other => not other.is_pinned and neighbors(group, other) == neighbors(group, photo)
  )
  place = run.find(photo) else panic("it's in its run")

  var prefixes = List<Text>()
  if a is some(before) { prefixes.push(before.stem) }
  if b is some(after) and one_lower(after.stem) is some(lower) { prefixes.push(lower) }
  for prefix in prefixes {
    names = List.filled_by(run.size, at => prefix + "_" + "{at + 1}".pad_start(3, '0'))
    if names.all(name => is_within(name, a, b)) { return :fits(home, names[place]) }
  }

  :blocked_by(b?.path() else panic("only B can be in the way"))
}

// These make names that are equal, next to each other, or close to each other's slots.
const heads = ["x", "X", "x-", "x_"]
const numbers = ["", "0", "1", "01", "2", "9", "10"]
const tails = ["", "", "_001", "_002", "_3", "_000_001", "a", "-b"]

// Each has a folder of its own, so the list is in order of both their paths and their times.
fn drawn_photos(edit rng: random.Rng) -> List<Photo> {
  var photos = List<Photo>(), second = 0
  (head, number) = (rng.below(heads.size), rng.below(numbers.size))
  for at in 0..rng.below(12) {
    second = if second == no_time or rng.below(20) == 0 { no_time } else { second + rng.below(2) }
    stem = heads[(head + rng.below(2)) % heads.size]
      + numbers[(number + rng.below(3)) % numbers.size]
      + tails[rng.below(tails.size)]
    camera = rng.below(5) / 4
    photos.push(Photo { folder: "f{at}", stem, second, camera, is_pinned: rng.below(5) < 2 })
  }

  photos
}

test "each shot gets the home and the slot that the model gives, or the script is refused" {
  statements = `group g by camera  into "{folder}/{g.home ?? "none"}"  name g.slot ?? "none"`
  var rng = random.new(each(0..4)), refusals = 0
  for _ in 0..300 {
    photos = drawn_photos(edit rng)
    expected = photos.map(photo => expected_for(photo, photos))
    if expected.first_where(each => each is :blocked_by(_)) is some(:blocked_by(path)) {
      _ = planned(statements, photos) catch RunError(e) {
        expect e.message.ends_with("before the pinned \"{path}\"")
        refusals += 1
        continue
      }

      panic("the script should have been refused")
    }

    for at, renamed in planned(statements, photos) {
      expect (photos, renamed.path())
        == (
          photos,
          match expected[at] {
            :fits(home, slot) => "f{at}/{home}/{slot}.jpg"
            :alone => "f{at}/none/none.jpg"
            else => photos[at].path()
          },
        )
    }
  }

  expect 10 <= refusals <= 150
}

test "counters follow the model's order, in which pinned shots lead a tie" {
  var rng = random.new(1)
  for _ in 0..300 {
    photos = drawn_photos(edit rng)
    for at, renamed in planned(`group g by camera  name "{g.index}"`, photos) {
      if renamed.is_pinned { continue }
      place = group_of(photos[at], photos).find(photos[at]) else panic("it's in its group")
      expect (photos, renamed.stem) == (photos, "{place + 1}")
    }
  }
}

test "however many cards come late, the names stay in the order that the shots were taken" {
  statements = `group all  into "out"  name all.slot ?? "s-{all.index:4}"`
  var rng = random.new(each(0..40)), photos = List<Photo>()
  for card in 0..6 {
    delivered = copy photos
    for frame in 0..1 + rng.below(6) {
      second = rng.below(40)
      photos.push(Photo {
        folder: "z",
        stem: "{card}-{frame}",
        second,
        camera: 0,
        is_pinned: false,
      })
    }

    photos = planned(statements, photos).map(photo => Photo { ..photo, is_pinned: true })
    expect photos[..delivered.size] == delivered
    expect photos.sorted_by(photo => sortable(photo.stem)).map(photo => photo.second).is_sorted()
  }
}

test "they also stay in order when times are often tied, whatever folders the shots are in" {
  statements = `group all  name all.slot ?? "s-{all.index}"`
  var rng = random.new(each(0..40)), photos = List<Photo>()
  for card in 0..5 {
    for frame in 0..1 + rng.below(12) {
      second = if rng.below(6) == 0 { no_time } else { rng.below(6) }
      photos.push(Photo { folder: "", stem: "{card}-{frame}", second, camera: 0, is_pinned: false })
    }

    for edit photo in photos { photo.folder = "f{rng.below(4)}" }
    photos = planned(statements, photos).map(photo => Photo { ..photo, is_pinned: true })
    expect photos.sorted_by(photo => sortable(photo.stem)).map(photo => photo.second).is_sorted()
    expect Set.of(photos.map(photo => photo.stem)).size == photos.size
  }
}

test "a run of more than 999 stays in order, and all of it has to fit" {
  var photos = List.filled_by(1002, second => Photo {
    folder: "f",
    stem: "new{second}",
    second,
    camera: 0,
    is_pinned: second is 0 | 1001,
  })

  photos[0].stem = "s-1"
  for (next, prefix) in [("s-1_1001", "s-1"), ("s-1_1000", "s-1_0999")] {
    photos[1001].stem = next
    stems = planned("group all  name all.slot", photos).map(photo => photo.stem)
    expect stems[999..] == ["{prefix}_999", "{prefix}_1000", next]
    expect stems.map(stem => sortable(stem)).is_sorted()
  }
}
