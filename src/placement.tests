import ./helpers { shoot_after }

fn outcome(
  into: Str?,
  base: Str,
  rows: Str = "path\njpeg/a.JPG\nraw/a.cr3\nraw/a.cr3.xmp",
) -> Text {
  shoot = shoot_after("companions by stem", rows)
  shot = shoot.shots[0]
  rule = into.map(folder => Expression.constant(:text(folder)))
  named = NamedShot(shot, place(shot, rule, Spellings.new()), base) catch e { return e.message }
  named.targets.map(target => target.text).join(" ")
}

test "companions get one base name, and keep their suffixes" {
  expect outcome(none, "kiss") == "jpeg/kiss.JPG raw/kiss.cr3 raw/kiss.cr3.xmp"
  expect outcome("./x//y/", "1") == "x/y/1.JPG x/y/1.cr3 x/y/1.cr3.xmp"
  expect outcome(each("", "."), "1") == "1.JPG 1.cr3 1.cr3.xmp"
}

test "no file is sent out of the shoot's folder" {
  expect outcome("/etc", "x").ends_with(`"/etc" isn't below the shoot's folder`)
  expect outcome("a/../..", "x").ends_with(`".." can't be a name`)
  expect outcome(none, "../x").contains(`"../x" has a slash`)
}

test "a name has to suit a disk, with the longest of its suffixes" {
  expect outcome(none, "").ends_with(`"" can't be a name`)
  expect outcome(none, "a\nb").ends_with("has a control character")
  expect outcome(none, "Ann\u{92}s").ends_with("has a control character")
  expect outcome(none, "x".repeat(247)).ends_with("x.cr3.xmp")
  expect outcome(none, "x".repeat(248)).ends_with("255 bytes that disks allow")
}

test "companions with the same suffix need different folders" {
  rows = "path\ncopy/a.JPG\nmain/a.jpg"
  expect outcome(none, "x", rows) == "copy/x.JPG main/x.jpg"
  expect outcome("all", "x", rows)
    .ends_with(`"copy/a.JPG" and "main/a.jpg" would get the same path`)
}
