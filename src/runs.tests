import ./helpers { shoot_after }
import ./shoot { RunError }

// Spaces separate the paths of shots that were taken a minute apart. Those in new/ aren't pinned.
// Returns the value of each of those, in the order of their paths, with - if it's missing.
fn values(groups: Str, expression: Str, paths: Str) -> Text {
  var rows = "path,time"
  for minute, path in paths.words().list() {
    rows += "\n{path},2026-06-20 10:{minute.zero_pad(2)}:00"
  }

  shoot = shoot_after("pin if folder != \"new\"  {groups}  let value = {expression}", rows)
  expect shoot.pinned.all(shot => shot.slots.last() is some(:missing(_)))
  shoot.shots.map(shot => if shot.slots.last() is some(:text(text)) { text } else { "-" }).join(" ")
}

fn homes(paths: Str) -> Text { values("group all", "all.home", paths) }

test "home is the folder of the pinned shot before, or else of the one after" {
  expect homes("new/1 a/x b/c/x new/2 new/3 x new/4") == "a b/c b/c ."
  expect homes("new/1 new/2") == "- -"
}

test "only the pinned shots of a shot's own group count" {
  paths = "a/x.jpg new/1.nef new/2.jpg b/x.nef new/3.raf"
  expect values("group kind by ext", "kind.home", paths) == "b a -"
}

test "a pinned shot that's kept before a group is no part of it" {
  paths = "a/x b/x new/1"
  expect values(`keep if folder == "b"  group all`, "all.home", paths) == "a"
  expect values(`group all  keep if folder == "b"`, "all.home", paths) == "b"
}

fn slots(paths: Str) -> Text { values("group all", "all.slot", paths) }

test "slots follow the name of the pinned shot before, if the whole run fits" {
  expect slots("s-0412.jpg new/1 new/2 s-0413.jpg new/3") == "s-0412_001 s-0412_002 s-0413_001"
  expect slots("s-1 new/1 new/2 s-1_003") == "s-1_001 s-1_002"
  expect slots("Prep-9 new/1 prep-10") == "Prep-9_001"
  expect slots("new/1 new/2") == "- -"
}

test "otherwise they go below the name of the one after" {
  expect slots("new/1 s-0001") == "s-0000_001"
  expect slots("s-0412 new/1 s-0412_001") == "s-0412_000_001"
  expect slots("s-1 new/1 new/2 new/3 S-1_003") == "S-1_002_001 S-1_002_002 S-1_002_003"
  expect slots("kiss new/1 kiss2") == "kiss1_001"
}

test "a name that doesn't sort after the one before sets no bound" {
  expect slots("prep-10 new/1 church-0") == "prep-10_001"
  expect slots("a/x-0 new/1 b/X-0") == "x-0_001"
}

test "the last run of digits is lowered at the same width, however long it is" {
  for number in 1..=1000 {
    expect lowered("é1-{number.zero_pad(3)}é")
      == "é1-{(number - 1).zero_pad(if number == 1000 { 4 } else { 3 })}é"
  }

  expect lowered("1{"0".repeat(30)}") == "0{"9".repeat(30)}"
  expect lowered(each("", "kiss", "0", "5-000a")) is none
}

test "if neither prefix fits, working out the slot refuses the script" {
  paths = each("new/1 out/x-000", "x new/1 out/x-000")
  expression = each(`all.slot ?? "a"`, `"{all.slot}"`, `if missing(all.slot) then "a" else "b"`)
  expect values("group all", expression, paths) fails RunError {
    line: 1,
    message: `for "new/1", there's no room for a slot before the pinned "out/x-000"`,
  }

  expect slots(each("new/1 kiss", "x-01 new/1 x-1", "x-1 new/1 x-1-b")) fails RunError { .. }
}

test "a slot that isn't worked out refuses nothing" {
  expression = each(`all.home ?? all.slot`, `if stem == "2" then all.slot else all.home`)
  expect values("group all", expression, "new/1 out/x-000") == "out"
}
