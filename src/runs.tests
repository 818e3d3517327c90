import ./helpers { shoot_after }

// Spaces separate the paths of shots that were taken a minute apart. Those in new/ aren't pinned.
// Returns the value of each of those, in the order of their paths, with - if it's missing.
fn values(groups: Str, expression: Str, paths: Str) -> Text {
  var rows = "path,time"
  for minute, path in paths.words().list() {
    rows += "\n{path},2026-06-20 10:{minute.zero_pad(2)}:00"
  }

  shoot = shoot_after("pin if folder != \"new\"  {groups}  let value = {expression}", rows)
  expect shoot.pinned.all(shot => shot.slots.last() is some(:missing(_)))
  shoot.shots.map(shot => if shot.slots.last() is some(:text(text)) { text } else { "-" }).join(" ")
}

fn homes(paths: Str) -> Text { values("group all", "all.home", paths) }

test "home is the folder of the pinned shot before, or else of the one after" {
  expect homes("new/1 a/x b/c/x new/2 new/3 x new/4") == "a b/c b/c ."
  expect homes("new/1 new/2") == "- -"
}

test "only the pinned shots of a shot's own group count" {
  paths = "a/x.jpg new/1.nef new/2.jpg b/x.nef new/3.raf"
  expect values("group kind by ext", "kind.home", paths) == "b a -"
}

test "a pinned shot that's kept before a group is no part of it" {
  paths = "a/x b/x new/1"
  expect values(`keep if folder == "b"  group all`, "all.home", paths) == "a"
  expect values(`group all  keep if folder == "b"`, "all.home", paths) == "b"
}
