// The names that the command builds, and those that it refuses.
import server/scenarios { run_command, write_file }
import ../main { expect_output, refused, with_inputs }

test "a shot in two folders gets one name, and collisions try each fallback in turn"
    with scenarios {
  script = """
    companions by folder, stem
    companions by camera, stem split after 2s
    into if ext == "jpg" then "jpeg" else "raw"
    name "\{time:%H%M%S}"
    fallback "\{name}-\{slug(camera)}"
    fallback "\{name}-\{attempt}"
    """
  listing = """
    path,time,camera
    a/IMG_1.CR3,2026-06-20 12:00:00,Canon R5
    a/IMG_1.xmp,,
    b/IMG_1.JPG,2026-06-20 12:00:01,Canon R5
    a/IMG_2.CR3,2026-06-20 12:00:00.2,Canon R5
    a/IMG_3.CR3,2026-06-20 12:00:00.4,Canon R5
    c/IMG_1.JPG,2026-06-20 15:00:00,Canon R5
    """
  stdout = """
    Time                     Old name     New name                 Rule
    2026-06-20 12:00:00      a/IMG_1.CR3  raw/120000.CR3           line 4
    2026-06-20 12:00:00      a/IMG_1.xmp  raw/120000.xmp           line 4
    2026-06-20 12:00:00      b/IMG_1.JPG  jpeg/120000.JPG          line 4
    2026-06-20 12:00:00.200  a/IMG_2.CR3  raw/120000-canon-r5.CR3  line 5
    2026-06-20 12:00:00.400  a/IMG_3.CR3  raw/120000-2.CR3         line 6
    2026-06-20 15:00:00      c/IMG_1.JPG  jpeg/150000.JPG          line 4

    """
  stderr = "The plan renames 6 of 6 files in 6 moves.\n"
  with_inputs(script, listing, () => expect_output("script list --names", stdout, stderr))
}

test "names that differ only by case and suffix collide" with scenarios {
  listing = "path,time,title\na.jpg,2026-06-20 12:00:00,Kiss\nb.CR3,2026-06-20 12:01:00,kiss\n"
  message = """
    script:1: 1 shot has no free name; try adding `fallback "\{name}-\{attempt}"`
      for "b.CR3", "kiss.CR3" collides with the name given to "a.jpg"
    """
  with_inputs("name title", listing, () => {
    expect run_command("script list") == refused(1, message)
  })
}

test "a name that would hide a photo is refused, from a fallback too" with scenarios {
  listing = "path,time\ncard/a.CR3,2026-06-20 12:00:00\nb.CR3,2026-06-20 12:01:00\n"
  flaw = "begins with a dot, which would hide the file"
  with_inputs(`name "{folder}-{stem}"`, listing, () => {
    expect run_command("script list") == refused(1, "script:1: for \"b.CR3\", \".-b\" {flaw}")
    write_file("script", "name \"x\"\nfallback \".\{name}\{attempt}\"")
    write_file("list", listing.replace("card/", ""))
    expect run_command("script list") == refused(1, "script:2: for \"b.CR3\", \".x2\" {flaw}")
  })
}

test "== and != ignore how an accent is encoded, but not case or the accent itself" with scenarios {
  script = """
    keep if folder == "\u{c9}glise"
    group all
    name if who != "Zoe\u{308}" then "guest\{all.index}" else "bride\{all.index}"
    """
  listing = """
    path,time,who
    E\u{301}glise/a.CR3,2026-06-20 12:00:00,Ann
    b.CR3,2026-06-20 12:01:00,Zo\u{eb}
    c.CR3,2026-06-20 12:02:00,zo\u{eb}
    d.CR3,2026-06-20 12:03:00,Zoe
    """
  stdout = """
    Plan:
    1  b.CR3  ->  bride1.CR3
    2  c.CR3  ->  guest2.CR3
    3  d.CR3  ->  guest3.CR3

    Reverse:
    1  guest3.CR3  ->  d.CR3
    2  guest2.CR3  ->  c.CR3
    3  bride1.CR3  ->  b.CR3

    """
  stderr = "The plan renames 3 of 4 files in 3 moves.\n"
  with_inputs(script, listing, () => expect_output("script list", stdout, stderr))
}

test "replace finds whole letters in any encoding, and leaves the rest as it is" with scenarios {
  script = "name replace(replace(stem, \"Zo\u{eb}\", \"bride\"), \"e\", \"3\")"
  listing = """
    path,time
    1-Zoe\u{308}-cafe\u{301}.CR3,2026-06-20 12:00:00
    2-Zo\u{eb}-caf\u{e9}.CR3,2026-06-20 12:01:00
    """
  stdout = """
    Plan:
    1  1-Zoe\u{308}-cafe\u{301}.CR3  ->  1-brid3-cafe\u{301}.CR3
    2  2-Zo\u{eb}-caf\u{e9}.CR3  ->  2-brid3-caf\u{e9}.CR3

    Reverse:
    1  2-brid3-caf\u{e9}.CR3  ->  2-Zo\u{eb}-caf\u{e9}.CR3
    2  1-brid3-cafe\u{301}.CR3  ->  1-Zoe\u{308}-cafe\u{301}.CR3

    """
  stderr = "The plan renames 2 of 2 files in 2 moves.\n"
  with_inputs(script, listing, () => expect_output("script list", stdout, stderr))
}

test "a slug has no part of an emoji" with scenarios {
  script = """
    name slug(title)
    """
  listing = """
    path,title
    a.jpg,Rings ❤\u{fe0f}
    b.jpg,Ann ❤\u{fe0f} Bob
    c.jpg,Table 1\u{fe0f}\u{20e3}
    d.jpg,Bride 👰\u{200d}♀\u{fe0f} in
    e.jpg,Café☀\u{fe0f}
    f.jpg,शादी ❤\u{fe0f}
    """
  stdout = """
    Time  Old name  New name      Rule
    -     a.jpg     rings.jpg     line 1
    -     b.jpg     ann-bob.jpg   line 1
    -     c.jpg     table-1.jpg   line 1
    -     d.jpg     bride-in.jpg  line 1
    -     e.jpg     café.jpg      line 1
    -     f.jpg     शादी.jpg      line 1

    """
  stderr = "The plan renames 6 of 6 files in 6 moves.\n"
  with_inputs(script, listing, () => expect_output("script list --names", stdout, stderr))
}

test "a title that's only an emoji is refused as an empty name" with scenarios {
  with_inputs("name slug(title)\n", "path,title\na.jpg,Cake\nb.jpg,❤\u{fe0f}\n", () => {
    expect run_command("script list") == refused(1, `script:1: for "b.jpg", "" can't be a name`)
  })
}
