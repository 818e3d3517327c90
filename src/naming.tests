import ./listing { read_listing }
import ./script { parse_script }
import ./shoot { run_steps }

// Returns the new paths in time order, with files that stay last. Spaces separate the rows' paths.
fn names(source: Str, paths: Str) -> Text { names_for(source, "path\n{paths.replace(" ", "\n")}") }

fn names_for(source: Str, rows: Str) -> Text {
  listing = read_listing(rows)
  script = parse_script(source, listing.columns)
  renames = name_files(script, run_steps(script.steps, listing)) catch e {
    return "{e.line}: {e.message}"
  }

  renames.map(rename => rename.to.text).join(" ")
}

test "each file of a shot can go to its own folder" {
  source = `into "{folder}/{if ext == "jpg" then "jpeg" else "raw"}"  name "x"`
  expect names(source, "a.JPG a.nef a.xmp") == "jpeg/x.JPG raw/x.nef raw/x.xmp"
}

test "the earliest shot gets the name, and the others take the fallbacks in order" {
  rows = """
    path,time,camera
    a.jpg,2026-06-20 10:00:04,Z6
    b.jpg,2026-06-20 10:00:03,
    c.jpg,2026-06-20 10:00:02,Z6
    d.cr3,2026-06-20 10:00:01,R5
    """
  expect names_for(
    `name "{time:%H%M}" fallback "{name}-{camera}" fallback "{name}-{attempt}"`,
    rows,
  ) == "1000.cr3 1000-Z6.jpg 1000-2.jpg 1000-3.jpg"
}

test "if one companion collides, they all fall back" {
  source = `into if ext == "jpg" then "jpeg" else folder  name "x"  fallback "x{letters(attempt)}"`
  expect names(source, "a/1.jpg b/1.jpg b/1.nef c/1.nef")
    == "jpeg/x.jpg jpeg/xb.jpg b/xb.nef c/x.nef"
}

test "a fallback doesn't take a later shot's own name" {
  source = `name if stem == "c" then "x-2" else "x"  fallback "{name}-{attempt}"`
  expect names(source, "a b c") == "x x-3 x-2"
}

test "kept files and folders hold on to their names, in any case" {
  source = `keep if ext == "txt"  name "x"  fallback "y"`
  expect names(source, "a.jpg X.txt") == "y.jpg X.txt"
  expect names(source, "a.jpg X.JPG/b.txt") == "y.jpg X.JPG/b.txt"
}

test "a folder can't have a name that a file has, or had" {
  expect names("\ninto \"A/b\" name \"x\"", "a") == `2: "a" is a file, so it can't be a folder`
}

test "collisions that no fallback settles are listed" {
  expect names("name \"x\"\nfallback \"x\{attempt % 2}\"", "a b c d") == """
    2: 1 shot has no free name; try adding `fallback "\{name}-\{attempt}"`
      for "d", "x1" collides with the name given to "c"
    """
  expect names(`name "x"`, "a b c d e f g h i j k l m").ends_with("\n  and 2 more")
}

test "a name can't use what a shot lacks" {
  expect names(`name "{time:%Y}"  fallback "x"`, "a").starts_with(`1: for "a", there's no time;`)
}

test "a pinned shot stays and is counted, and each of its files holds on to its name" {
  source = """
    companions by digits(stem)
    pin if ext == "xmp"
    group all
    name if stem == "c2" then "A1" else if stem == "d3" then "b1" else "x"
    fallback "\{all.index}of\{all.size}"
    """
  expect names(source, "a1.jpg b1.xmp c2.nef d3.nef") == "2of3.nef 3of3.nef a1.jpg b1.xmp"
}

test "a `let` is worked out for a pinned shot, but `into`, `name` and `fallback` aren't" {
  pin = `pin if stem == "0"`
  risky = `"{6 / number(stem)}"`
  expect names("{pin} into {risky} name {risky} fallback {risky}", "0 2") == "3/3 0"
  expect names("{pin} let a = {risky} name a", "0 2") == `1: for "0", this divides by zero`
}

test "a column can be called pin" {
  rows = "path,pin\na.jpg,x\nb.jpg,y"
  expect names_for("name pin", rows) == "x.jpg y.jpg"
  expect names_for(`pin if pin == "x"  name pin`, rows) == "y.jpg a.jpg"
}

test "a group's home and slot hide a column only if the script has a `pin`" {
  rows = "path,Card.Home,card.slot,time\nold/a2.jpg,x,-sd,\nb.jpg,y,-cf,2026-06-20 10:00:00"
  rest = `group card  let last = "{card.index}"  name "{card.home}{last}{card.slot}"`
  expect names_for(rest, rows) == "y1-cf.jpg old/x2-sd.jpg"
  expect names_for("pin if stem == \"a2\"  {rest}", rows) == "old1a1_001.jpg old/a2.jpg"
  expect names(`group card  name card.home`, "a").starts_with(`1: for "a", there's no card.home;`)
}

test "a fallback's slot is worked out only for a shot that needs it" {
  source = "pin if stem == \"x0\"  group all  name \"y\"\nfallback all.slot"
  rows = "path,time\nx0,2026-06-20 11:00:00\na,2026-06-20 10:00:00"
  expect names_for(source, rows) == "y x0"
  expect names_for(source, "{rows}\nb,2026-06-20 10:00:00")
    == `2: for "b", there's no room for a slot before the pinned "x0"`
}

const jpeg_as_jpg = `extension "jpg" for "jpeg"`

test "companions that respelling would give one path are refused, unless `into` parts them" {
  expect names("{jpeg_as_jpg} name stem", "a.jpeg a.JPG")
    == `1: for "a.jpeg", the companions "a.jpeg" and "a.JPG" would get the same path`
  expect names("into ext {jpeg_as_jpg} name stem", "a.jpeg a.JPG") == "jpeg/a.jpg jpg/a.jpg"
  expect names("keep if stem == \"a\" {jpeg_as_jpg} name stem", "a.jpeg a.JPG") == "a.jpeg a.JPG"
}

test "it's the respelled name that has to be free" {
  source = "keep if ext == \"xmp\" {jpeg_as_jpg} name stem fallback \"x\""
  expect names(source, "a.jpeg a.jpg/b.xmp") == "x.jpg a.jpg/b.xmp"
  expect names(source, "a.jpeg a.jpg.xmp") == "x.jpg a.jpg.xmp"
  expect names(source, "b.jpeg x.jpeg/b.xmp b.JPG/c.xmp") == "x.jpg b.JPG/c.xmp x.jpeg/b.xmp"
}

test "and that has to suit a disk" {
  stem = "x".repeat(251)
  expect names("{jpeg_as_jpg} name \"{stem}\"", "a.jpeg") == "{stem}.jpg"
  expect names(`extension "jpeg" for "jpg"  name stem`, "{stem}.jpg")
    .ends_with("255 bytes that disks allow")
}

test "a base name isn't respelled, even if it looks like a whole name" {
  expect names("{jpeg_as_jpg} name \"x.jpeg\"", "a.jpeg") == "x.jpeg.jpg"
  expect names("{jpeg_as_jpg} name stem", "a.JPEG.xmp b.JPEG b.JPEG.out.pp3 jpeg")
    == "a.JPEG.xmp b.jpg b.JPEG.out.pp3 jpeg"
}

test "a sidecar follows its photo's spelling, wherever the listing takes two cases as the same" {
  (photo, sidecar) = (each("TIF", "TİF", "tıf"), each("tif", "TI\u{307}F"))
  expect names(`extension "tiff" for "tif"  name "x"`, "a.{photo} a.{sidecar}.xmp")
    == "x.tiff x.tiff.xmp"
}

test "a column can be called extension" {
  expect names_for("{jpeg_as_jpg} name extension", "path,extension\na.jpeg,x") == "x.jpg"
}
