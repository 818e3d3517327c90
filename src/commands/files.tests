// Which files the command sees, joins and keeps.
import server/scenarios { run_command, write_file }
import ../main { expect_output, refused, with_inputs }

test "Exif's blank time is no time, but a partly blank one is refused" with scenarios {
  blank = "    :  :     :  :  "
  listing = """
    SourceFile,DateTimeOriginal
    a.jpg,{blank}
    b.CR3,{blank}
    b.JPG,2026:06:20 13:00:00
    c.jpg,2026:06:20 12:00:00
    """
  stdout = """
    Plan:
    1  a.jpg  ->  s-3.jpg
    2  b.CR3  ->  s-2.CR3
    3  b.JPG  ->  s-2.JPG
    4  c.jpg  ->  s-1.jpg

    Reverse:
    1  s-1.jpg  ->  c.jpg
    2  s-2.JPG  ->  b.JPG
    3  s-2.CR3  ->  b.CR3
    4  s-3.jpg  ->  a.jpg

    """
  with_inputs(`group all  name "s-{all.index}"`, listing, () => {
    expect_output("script list", stdout, "The plan renames 4 of 4 files in 4 moves.\n")
    write_file("list", "SourceFile,DateTimeOriginal\na.jpg,{blank}\nb.jpg,2026:06:20   :  :  \n")
    expect run_command("script list")
      == refused(1, `list:3: "2026:06:20   :  :" isn't a time such as 2026-06-20 14:03:22`)
  })
}

test "hidden files need no time, aren't counted, and are shown as kept" with scenarios {
  listing = """
    path,time
    .shootname-0123456789abcd,
    card/a.CR3,2026-06-20 12:00:00
    card/._a.CR3,
    .DS_Store,
    card/b.CR3,2026-06-20 12:01:00
    """
  stdout = """
    Time                 Old name                   New name                   Rule
    2026-06-20 12:00:00  card/a.CR3                 card/x1-of-2.CR3           line 3
    2026-06-20 12:01:00  card/b.CR3                 card/x2-of-2.CR3           line 3
    -                    .DS_Store                  .DS_Store                  kept
    -                    .shootname-0123456789abcd  .shootname-0123456789abcd  kept
    -                    card/._a.CR3               card/._a.CR3               kept

    """
  script = """
    # Hidden files have no time.
    group s split after 20m
    name "x\{s.index}-of-\{s.size}"
    """
  stderr = "The plan renames 2 of 5 files in 2 moves.\n"
  with_inputs(script, listing, () => expect_output("script list --names", stdout, stderr))
}

test "a hidden file is never joined, but a file in a hidden folder is renamed" with scenarios {
  script = `companions by time  group all  into "out"  name "x{all.index}"`
  listing = """
    path,time
    ._a.CR3,2026-06-20 12:00:00
    a.CR3,2026-06-20 12:00:00
    jpeg/a.JPG,2026-06-20 12:00:00
    .thumbs/b.JPG,2026-06-20 12:01:00
    """
  stdout = """
    Plan:
    1  .thumbs/b.JPG  ->  out/x2.JPG
    2  a.CR3          ->  out/x1.CR3
    3  jpeg/a.JPG     ->  out/x1.JPG

    Reverse:
    1  out/x1.JPG  ->  jpeg/a.JPG
    2  out/x1.CR3  ->  a.CR3
    3  out/x2.JPG  ->  .thumbs/b.JPG

    """
  stderr = "The plan renames 3 of 4 files in 3 moves.\n"
  with_inputs(script, listing, () => expect_output("script list", stdout, stderr))
}

test "there's a warning if the script parts files with one stem" with scenarios {
  with_inputs(`companions by path  name ext`, "path\na.jpg\na.nef", () => {
    expect run_command("script list").stderr
      .starts_with("warning: \"a.jpg\" and \"a.nef\" will no longer share a base name\n")
  })
}

test "a sidecar that lacks a key is parted from its photo, with a warning" with scenarios {
  script = """
    companions by camera, stem
    group all
    name "s-\{all.index}"
    """
  listing = """
    path,time,camera
    a.CR3,2026-06-20 12:00:00,Canon
    a.xmp,,
    """
  stdout = """
    Plan:
    1  a.CR3  ->  s-1.CR3
    2  a.xmp  ->  s-2.xmp

    Reverse:
    1  s-2.xmp  ->  a.xmp
    2  s-1.CR3  ->  a.CR3

    """
  stderr = """
    warning: "a.CR3" and "a.xmp" will no longer share a base name
    The plan renames 2 of 2 files in 2 moves.

    """
  with_inputs(script, listing, () => expect_output("script list", stdout, stderr))
}

test "`keep` sees a sidecar's own rating, and other statements see the shot's" with scenarios {
  script = """
    keep if rating == "5"
    keep if camera != "Canon"
    group all
    into "r\{rating}"
    name "\{rating}-\{all.index}"
    """
  listing = """
    path,time,camera,rating
    a.CR3,2026-06-20 12:00:00,Canon,0
    a.xmp,,,5
    b.CR3,2026-06-20 12:01:00,Canon,0
    b.xmp,,,3
    c.NEF,2026-06-20 12:02:00,Nikon,1
    """
  stdout = """
    Plan:
    1  b.CR3  ->  r0/0-1.CR3
    2  b.xmp  ->  r0/0-1.xmp

    Reverse:
    1  r0/0-1.xmp  ->  b.xmp
    2  r0/0-1.CR3  ->  b.CR3

    """
  stderr = "The plan renames 2 of 5 files in 2 moves.\n"
  with_inputs(script, listing, () => expect_output("script list", stdout, stderr))
}

test "in `keep`, the time, a `let` and a blank cell have the shot's values" with scenarios {
  script = """
    shift 1h
    let stars = rating
    keep if stars == "5" or time < 2026-06-20 13:00:00
    keep if rating == "3" and camera == "Canon"
    group all
    name "x\{all.index}"
    """
  listing = """
    path,time,camera,rating
    a.CR3,2026-06-20 12:00:00,Canon,0
    a.xmp,2026-06-19 09:00:00,,5
    b.CR3,2026-06-20 12:01:00,Canon,0
    b.xmp,,,3
    """
  stdout = """
    Plan:
    1  a.CR3  ->  x1.CR3
    2  a.xmp  ->  x1.xmp

    Reverse:
    1  x1.xmp  ->  a.xmp
    2  x1.CR3  ->  a.CR3

    """
  stderr = "The plan renames 2 of 4 files in 2 moves.\n"
  with_inputs(script, listing, () => expect_output("script list", stdout, stderr))
}
