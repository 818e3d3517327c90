// These tests run the real main on a simulated machine.
import server/scenarios {
  CommandResult, check_all_or_nothing, check_concurrent, read_file, run_command, start_command,
  write_file,
}

const wedding_script: Str = embed "../example/wedding.shoot"
const wedding_listing: Str = embed "../example/wedding.csv"
const numbering = `group all  name "{all.index}"`

fn with_inputs(script: Str, listing: Str, scene: fn()) {
  scenarios.run(main, autostart: false, files: [("script", script), ("list", listing)], scene)
}

// The command succeeds, and prints exactly this.
fn expect_output(command: Str, stdout: Str, stderr: Str, input: [u8] = []) {
  expect run_command(command, input: input) == CommandResult { stdout, stderr }
}

fn refused(exit_code: u8, message: Str) -> CommandResult {
  CommandResult { exit_code, stderr: "shootname: {message}\n" }
}

// The later photo has the lower number, so numbering them by time swaps their names.
fn with_swap(scene: fn()) {
  listing = "path,time\n1.jpg,2026-06-20 11:00:00\n2.jpg,2026-06-20 10:00:00\n"
  with_inputs(numbering, listing, scene)
}

test "the plan is printed with its reverse" with scenarios {
  stdout = """
    Plan:
    1  2.jpg            ->  shootname-1.tmp
    2  1.jpg            ->  2.jpg
    3  shootname-1.tmp  ->  1.jpg

    Reverse:
    1  1.jpg            ->  shootname-1.tmp
    2  2.jpg            ->  1.jpg
    3  shootname-1.tmp  ->  2.jpg

    """
  stderr = "The plan renames 2 of 2 files in 3 moves.\n"
  with_swap(() => expect_output("script list", stdout, stderr))
}

test "the example wedding" with scenarios {
  stdout = """
    Time                     Old name                New name                                  Rule
    2026-06-20 13:58:10      canon/IMG_0412.CR3      2026-06-20/ceremony/ceremony-001.CR3      line 15
    2026-06-20 13:58:10      canon/IMG_0412.CR3.xmp  2026-06-20/ceremony/ceremony-001.CR3.xmp  line 15
    2026-06-20 13:58:10      canon/IMG_0412.JPG      2026-06-20/ceremony/ceremony-001.JPG      line 15
    2026-06-20 14:05:30      nikon/DSC_7001.NEF      2026-06-20/ceremony/ceremony-002.NEF      line 15
    2026-06-20 14:10:00.100  canon/IMG_0413.CR3      2026-06-20/ceremony/ceremony-003a.CR3     line 15
    2026-06-20 14:10:00.200  fuji/DSCF0088.RAF       2026-06-20/ceremony/ceremony-004.RAF      line 15
    2026-06-20 14:10:00.400  canon/IMG_0414.CR3      2026-06-20/ceremony/ceremony-003b.CR3     line 15
    2026-06-20 18:28:47      fuji/DSCF0089.RAF       2026-06-20/party/party-001.RAF            line 15
    2026-06-20 18:30:00      nikon/DSC_7002.NEF      2026-06-20/party/party-002.NEF            line 15
    -                        shot list.txt           shot list.txt                             kept

    """
  stderr = "The plan renames 9 of 10 files in 9 moves.\n"
  with_inputs(wedding_script, "", () => {
    expect_output("script - --names", stdout, stderr, input: wedding_listing)
  })
}

test "an empty shoot has an empty plan" with scenarios {
  stdout = "Plan:\n\nReverse:\n"
  stderr = "The plan renames 0 of 0 files in 0 moves.\n"
  with_inputs(numbering, "path\n", () => expect_output("script list", stdout, stderr))
}

test "there's a warning if the script parts files with one stem" with scenarios {
  with_inputs(`companions by path  name ext`, "path\na.jpg\na.nef", () => {
    expect run_command("script list").stderr
      .starts_with("warning: \"a.jpg\" and \"a.nef\" will no longer share a base name\n")
  })
}

test "a failure says where it is, and prints no plan" with scenarios {
  listing = "path,time\n1.jpg,2026-06-20 11:00:00\n2.jpg,2026-06-20 10:00:00\n"
  with_inputs(numbering, listing, () => {
    expect run_command("script nothing") == refused(2, `"nothing": no such file or folder`)
    expect run_command("script -", input: [0xff]) == refused(2, "-: this isn't UTF-8 text")
    expect run_command("script -", input: "file\na") == refused(1, "-:1: no column is called path")
    write_file("script", "\nname 7")
    expect run_command("script list")
      == refused(1, "script:2:6: expected text, but this is a number")
    write_file("script", `name ""`)
    expect run_command("script list") == refused(1, `script:1: for "2.jpg", "" can't be a name`)
  })
}

test "hidden files need no time, aren't counted, and are shown as kept" with scenarios {
  listing = """
    path,time
    .shootname-0123456789abcd,
    card/a.CR3,2026-06-20 12:00:00
    card/._a.CR3,
    .DS_Store,
    card/b.CR3,2026-06-20 12:01:00
    """
  stdout = """
    Time                 Old name                   New name                   Rule
    2026-06-20 12:00:00  card/a.CR3                 card/x1-of-2.CR3           line 3
    2026-06-20 12:01:00  card/b.CR3                 card/x2-of-2.CR3           line 3
    -                    .DS_Store                  .DS_Store                  kept
    -                    .shootname-0123456789abcd  .shootname-0123456789abcd  kept
    -                    card/._a.CR3               card/._a.CR3               kept

    """
  script = """
    # Hidden files have no time.
    group s split after 20m
    name "x\{s.index}-of-\{s.size}"
    """
  stderr = "The plan renames 2 of 5 files in 2 moves.\n"
  with_inputs(script, listing, () => expect_output("script list --names", stdout, stderr))
}

test "a hidden file is never joined, but a file in a hidden folder is renamed" with scenarios {
  script = `companions by time  group all  into "out"  name "x{all.index}"`
  listing = """
    path,time
    ._a.CR3,2026-06-20 12:00:00
    a.CR3,2026-06-20 12:00:00
    jpeg/a.JPG,2026-06-20 12:00:00
    .thumbs/b.JPG,2026-06-20 12:01:00
    """
  stdout = """
    Plan:
    1  .thumbs/b.JPG  ->  out/x2.JPG
    2  a.CR3          ->  out/x1.CR3
    3  jpeg/a.JPG     ->  out/x1.JPG

    Reverse:
    1  out/x1.JPG  ->  jpeg/a.JPG
    2  out/x1.CR3  ->  a.CR3
    3  out/x2.JPG  ->  .thumbs/b.JPG

    """
  stderr = "The plan renames 3 of 4 files in 3 moves.\n"
  with_inputs(script, listing, () => expect_output("script list", stdout, stderr))
}

test "a name that would hide a photo is refused, from a fallback too" with scenarios {
  listing = "path,time\ncard/a.CR3,2026-06-20 12:00:00\nb.CR3,2026-06-20 12:01:00\n"
  flaw = "begins with a dot, which would hide the file"
  with_inputs(`name "{folder}-{stem}"`, listing, () => {
    expect run_command("script list") == refused(1, "script:1: for \"b.CR3\", \".-b\" {flaw}")
    write_file("script", "name \"x\"\nfallback \".\{name}\{attempt}\"")
    write_file("list", listing.replace("card/", ""))
    expect run_command("script list") == refused(1, "script:2: for \"b.CR3\", \".x2\" {flaw}")
  })
}

test "`keep` sees a sidecar's own rating, and other statements see the shot's" with scenarios {
  script = """
    keep if rating == "5"
    keep if camera != "Canon"
    group all
    into "r\{rating}"
    name "\{rating}-\{all.index}"
    """
  listing = """
    path,time,camera,rating
    a.CR3,2026-06-20 12:00:00,Canon,0
    a.xmp,,,5
    b.CR3,2026-06-20 12:01:00,Canon,0
    b.xmp,,,3
    c.NEF,2026-06-20 12:02:00,Nikon,1
    """
  stdout = """
    Plan:
    1  b.CR3  ->  r0/0-1.CR3
    2  b.xmp  ->  r0/0-1.xmp

    Reverse:
    1  r0/0-1.xmp  ->  b.xmp
    2  r0/0-1.CR3  ->  b.CR3

    """
  stderr = "The plan renames 2 of 5 files in 2 moves.\n"
  with_inputs(script, listing, () => expect_output("script list", stdout, stderr))
}

test "in `keep`, the time, a `let` and a blank cell have the shot's values" with scenarios {
  script = """
    shift 1h
    let stars = rating
    keep if stars == "5" or time < 2026-06-20 13:00:00
    keep if rating == "3" and camera == "Canon"
    group all
    name "x\{all.index}"
    """
  listing = """
    path,time,camera,rating
    a.CR3,2026-06-20 12:00:00,Canon,0
    a.xmp,2026-06-19 09:00:00,,5
    b.CR3,2026-06-20 12:01:00,Canon,0
    b.xmp,,,3
    """
  stdout = """
    Plan:
    1  a.CR3  ->  x1.CR3
    2  a.xmp  ->  x1.xmp

    Reverse:
    1  x1.xmp  ->  a.xmp
    2  x1.CR3  ->  a.CR3

    """
  stderr = "The plan renames 2 of 4 files in 2 moves.\n"
  with_inputs(script, listing, () => expect_output("script list", stdout, stderr))
}

test "== and != ignore how an accent is encoded, but not case or the accent itself" with scenarios {
  script = """
    keep if folder == "\u{c9}glise"
    group all
    name if who != "Zoe\u{308}" then "guest\{all.index}" else "bride\{all.index}"
    """
  listing = """
    path,time,who
    E\u{301}glise/a.CR3,2026-06-20 12:00:00,Ann
    b.CR3,2026-06-20 12:01:00,Zo\u{eb}
    c.CR3,2026-06-20 12:02:00,zo\u{eb}
    d.CR3,2026-06-20 12:03:00,Zoe
    """
  stdout = """
    Plan:
    1  b.CR3  ->  bride1.CR3
    2  c.CR3  ->  guest2.CR3
    3  d.CR3  ->  guest3.CR3

    Reverse:
    1  guest3.CR3  ->  d.CR3
    2  guest2.CR3  ->  c.CR3
    3  bride1.CR3  ->  b.CR3

    """
  stderr = "The plan renames 3 of 4 files in 3 moves.\n"
  with_inputs(script, listing, () => expect_output("script list", stdout, stderr))
}

test "replace finds whole letters in any encoding, and leaves the rest as it is" with scenarios {
  script = "name replace(replace(stem, \"Zo\u{eb}\", \"bride\"), \"e\", \"3\")"
  listing = """
    path,time
    1-Zoe\u{308}-cafe\u{301}.CR3,2026-06-20 12:00:00
    2-Zo\u{eb}-caf\u{e9}.CR3,2026-06-20 12:01:00
    """
  stdout = """
    Plan:
    1  1-Zoe\u{308}-cafe\u{301}.CR3  ->  1-brid3-cafe\u{301}.CR3
    2  2-Zo\u{eb}-caf\u{e9}.CR3  ->  2-brid3-caf\u{e9}.CR3

    Reverse:
    1  2-brid3-caf\u{e9}.CR3  ->  2-Zo\u{eb}-caf\u{e9}.CR3
    2  1-brid3-cafe\u{301}.CR3  ->  1-Zoe\u{308}-cafe\u{301}.CR3

    """
  stderr = "The plan renames 2 of 2 files in 2 moves.\n"
  with_inputs(script, listing, () => expect_output("script list", stdout, stderr))
}

test "pinned files are shown by their corrected times, and counted even if none is" with scenarios {
  script = """
    shift 1h if camera == "Nikon"
    pin if folder == "out"
    keep if stem == "reject"
    group all
    name "x\{all.index}"
    """
  listing = """
    path,time,camera
    out/a.NEF,2026-06-20 11:10:00,Nikon
    out/a.xmp,,
    out/reject.NEF,2026-06-20 11:11:00,Nikon
    out/untimed.txt,,
    new/b.RAF,2026-06-20 12:00:00,Fuji
    new/c.RAF,2026-06-20 12:20:00,Fuji
    """
  stdout = """
    Time                 Old name         New name         Rule
    2026-06-20 12:00:00  new/b.RAF        new/x1.RAF       line 5
    2026-06-20 12:10:00  out/a.NEF        out/a.NEF        pinned
    2026-06-20 12:10:00  out/a.xmp        out/a.xmp        pinned
    2026-06-20 12:20:00  new/c.RAF        new/x3.RAF       line 5
    -                    out/reject.NEF   out/reject.NEF   kept
    -                    out/untimed.txt  out/untimed.txt  pinned

    """
  with_inputs(script, listing, () => {
    stderr = "Pinned files: 3.\nThe plan renames 2 of 6 files in 2 moves.\n"
    expect_output("script list --names", stdout, stderr)
    expect_output("script list --out plan", "", stderr)
    write_file("script", script.replace(`"out"`, `"oot"`))
    expect run_command("script list").stderr
      == "Pinned files: 0.\nThe plan renames 5 of 6 files in 5 moves.\n"
  })
}

test "a late shot goes to its home, and can't have a pinned shot's name" with scenarios {
  script = """
    let pin = "of"
    pin if folder != "new"
    group all
    into all.home
    name title
    fallback "\{name}-\{all.index}\{pin}\{all.size}"
    """
  listing = """
    path,time,camera,title
    new/a.jpg,2026-06-20 11:00:00,,x-000
    out/x-000.CR3,2026-06-20 12:00:00,,
    new/b.jpg,2026-06-20 13:00:00,,kiss
    """
  stdout = """
    Time                 Old name       New name            Rule
    2026-06-20 11:00:00  new/a.jpg      out/x-000-1of3.jpg  line 6
    2026-06-20 12:00:00  out/x-000.CR3  out/x-000.CR3       pinned
    2026-06-20 13:00:00  new/b.jpg      out/kiss.jpg        line 5

    """
  stderr = "Pinned files: 1.\nThe plan renames 2 of 3 files in 2 moves.\n"
  with_inputs(script, listing, () => expect_output("script list --names", stdout, stderr))
}

const late_script = """
  shift 1h if camera == "Nikon"
  pin if matches(stem, "smith-*")
  group all
  group session split after 20m
  into session.home ?? all.home ?? "\{session.number:2}"
  name all.slot ?? "smith-\{all.index:4}"
  """

test "on the first day nothing is pinned, and the shots are numbered" with scenarios {
  listing = """
    path,time,camera,title
    nikon/DSC_1.NEF,2026-06-20 11:10:00,Nikon,
    canon/IMG_1.CR3,2026-06-20 12:00:00,Canon,
    canon/IMG_1.xmp,,,
    canon/IMG_2.CR3,2026-06-20 15:00:00,Canon,
    """
  stdout = """
    Plan:
    1  canon/IMG_1.CR3  ->  01/smith-0001.CR3
    2  canon/IMG_1.xmp  ->  01/smith-0001.xmp
    3  canon/IMG_2.CR3  ->  02/smith-0003.CR3
    4  nikon/DSC_1.NEF  ->  01/smith-0002.NEF

    Reverse:
    1  01/smith-0002.NEF  ->  nikon/DSC_1.NEF
    2  02/smith-0003.CR3  ->  canon/IMG_2.CR3
    3  01/smith-0001.xmp  ->  canon/IMG_1.xmp
    4  01/smith-0001.CR3  ->  canon/IMG_1.CR3

    """
  stderr = "Pinned files: 0.\nThe plan renames 4 of 4 files in 4 moves.\n"
  with_inputs(late_script, listing, () => expect_output("script list", stdout, stderr))
}

test "on the second day the same script fits a late card in" with scenarios {
  listing = """
    path,time,camera,title
    .shootname-0123456789abcd,,,
    01/smith-0001.CR3,2026-06-20 12:00:00,Canon,
    01/smith-0001.xmp,,,
    01/smith-0002.NEF,2026-06-20 11:10:00,Nikon,
    02/smith-0003.CR3,2026-06-20 15:00:00,Canon,
    fuji/F6.RAF,2026-06-20 15:05:00,Fuji,
    fuji/F5.RAF,2026-06-20 14:50:00,Fuji,
    fuji/F4.RAF,2026-06-20 12:20:00,Fuji,
    fuji/F3.RAF,2026-06-20 12:06:00,Fuji,
    fuji/F2.RAF,2026-06-20 12:05:00,Fuji,
    fuji/F2.RAF.xmp,,,
    fuji/F1.RAF,2026-06-20 09:00:00,Fuji,
    """
  stdout = """
    Time                 Old name                   New name                   Rule
    2026-06-20 09:00:00  fuji/F1.RAF                01/smith-0000_001.RAF      line 6
    2026-06-20 12:00:00  01/smith-0001.CR3          01/smith-0001.CR3          pinned
    2026-06-20 12:00:00  01/smith-0001.xmp          01/smith-0001.xmp          pinned
    2026-06-20 12:05:00  fuji/F2.RAF                01/smith-0001_001.RAF      line 6
    2026-06-20 12:05:00  fuji/F2.RAF.xmp            01/smith-0001_001.RAF.xmp  line 6
    2026-06-20 12:06:00  fuji/F3.RAF                01/smith-0001_002.RAF      line 6
    2026-06-20 12:10:00  01/smith-0002.NEF          01/smith-0002.NEF          pinned
    2026-06-20 12:20:00  fuji/F4.RAF                01/smith-0002_001.RAF      line 6
    2026-06-20 14:50:00  fuji/F5.RAF                02/smith-0002_002.RAF      line 6
    2026-06-20 15:00:00  02/smith-0003.CR3          02/smith-0003.CR3          pinned
    2026-06-20 15:05:00  fuji/F6.RAF                02/smith-0003_001.RAF      line 6
    -                    .shootname-0123456789abcd  .shootname-0123456789abcd  kept

    """
  stderr = "Pinned files: 4.\nThe plan renames 7 of 12 files in 7 moves.\n"
  with_inputs(late_script, listing, () => expect_output("script list --names", stdout, stderr))
}

test "a third card fits in among the second's slots" with scenarios {
  script = """
    pin if folder != "new"
    group all
    into all.home
    name all.slot
    """
  listing = """
    path,time,camera,title
    s-0412.CR3,2026-06-20 12:00:00,,
    s-0412_001.RAF,2026-06-20 12:02:00,,
    s-0412_002.RAF,2026-06-20 12:04:00,,
    s-0413.CR3,2026-06-20 12:06:00,,
    s-0413_002.RAF,2026-06-20 12:09:00,,
    s-0414.CR3,2026-06-20 12:10:00,,
    s-0414_002.RAF,2026-06-20 12:12:00,,
    new/a.ARW,2026-06-20 12:01:00,,
    new/b.ARW,2026-06-20 12:03:00,,
    new/c.ARW,2026-06-20 12:07:00,,
    new/d.ARW,2026-06-20 12:08:00,,
    new/e.ARW,2026-06-20 12:11:00,,
    """
  stdout = """
    Time                 Old name        New name            Rule
    2026-06-20 12:00:00  s-0412.CR3      s-0412.CR3          pinned
    2026-06-20 12:01:00  new/a.ARW       s-0412_000_001.ARW  line 4
    2026-06-20 12:02:00  s-0412_001.RAF  s-0412_001.RAF      pinned
    2026-06-20 12:03:00  new/b.ARW       s-0412_001_001.ARW  line 4
    2026-06-20 12:04:00  s-0412_002.RAF  s-0412_002.RAF      pinned
    2026-06-20 12:06:00  s-0413.CR3      s-0413.CR3          pinned
    2026-06-20 12:07:00  new/c.ARW       s-0413_001_001.ARW  line 4
    2026-06-20 12:08:00  new/d.ARW       s-0413_001_002.ARW  line 4
    2026-06-20 12:09:00  s-0413_002.RAF  s-0413_002.RAF      pinned
    2026-06-20 12:10:00  s-0414.CR3      s-0414.CR3          pinned
    2026-06-20 12:11:00  new/e.ARW       s-0414_001.ARW      line 4
    2026-06-20 12:12:00  s-0414_002.RAF  s-0414_002.RAF      pinned

    """
  stderr = "Pinned files: 7.\nThe plan renames 5 of 12 files in 5 moves.\n"
  with_inputs(script, listing, () => expect_output("script list --names", stdout, stderr))
}

test "slots go by session, and the numbering may start again" with scenarios {
  script = """
    pin if folder != "new"
    group s split after 20m
    into s.home ?? "extra"
    name s.slot ?? "s\{s.number}-\{s.index}"
    """
  listing = """
    path,time,camera,title
    prep/Prep-9.jpg,2026-06-20 10:00:00,,
    prep/prep-10.jpg,2026-06-20 10:02:00,,
    church/church-1.jpg,2026-06-20 10:30:00,,
    party/party-010a.jpg,2026-06-20 18:00:00,,
    new/a.jpg,2026-06-20 10:01:00,,
    new/b.jpg,2026-06-20 10:15:00,,
    new/c.jpg,2026-06-20 14:00:00,,
    new/d.jpg,2026-06-20 17:50:00,,
    """
  stdout = """
    Time                 Old name              New name                  Rule
    2026-06-20 10:00:00  prep/Prep-9.jpg       prep/Prep-9.jpg           pinned
    2026-06-20 10:01:00  new/a.jpg             prep/Prep-9_001.jpg       line 4
    2026-06-20 10:02:00  prep/prep-10.jpg      prep/prep-10.jpg          pinned
    2026-06-20 10:15:00  new/b.jpg             prep/prep-10_001.jpg      line 4
    2026-06-20 10:30:00  church/church-1.jpg   church/church-1.jpg       pinned
    2026-06-20 14:00:00  new/c.jpg             extra/s2-1.jpg            line 4
    2026-06-20 17:50:00  new/d.jpg             party/party-009a_001.jpg  line 4
    2026-06-20 18:00:00  party/party-010a.jpg  party/party-010a.jpg      pinned

    """
  stderr = "Pinned files: 4.\nThe plan renames 4 of 8 files in 4 moves.\n"
  with_inputs(script, listing, () => expect_output("script list --names", stdout, stderr))
}

test "a slot that can't fit refuses the script, in spite of ??" with scenarios {
  script = """
    pin if folder != "new"
    group all
    name all.slot ?? title
    """
  listing = """
    path,time,camera,title
    new/a.jpg,2026-06-20 11:00:00,,x-000
    out/x-000.CR3,2026-06-20 12:00:00,,
    new/b.jpg,2026-06-20 13:00:00,,kiss
    """
  with_inputs(script, listing, () => {
    expect run_command("script list") == refused(
      1,
      `script:3: for "new/a.jpg", there's no room for a slot before the pinned "out/x-000.CR3"`,
    )
  })
}

test "a slot follows the file that met the condition, and falls back" with scenarios {
  script = """
    companions by camera, time
    pin if matches(stem, "smith-*")
    keep if title == "reject"
    group all
    into all.home
    name all.slot
    fallback "\{name}-\{attempt}"
    """
  listing = """
    path,time,camera,title
    card/IMG_7.JPG,2026-06-20 12:00:00,Canon,
    out/smith-7.CR3,2026-06-20 12:00:00,Canon,
    out/smith-7_001.NEF,2026-06-20 12:01:00,Nikon,reject
    new/a.RAF,2026-06-20 12:02:00,Fuji,
    new/b.RAF,2026-06-20 12:03:00,Fuji,
    """
  stdout = """
    Time                 Old name             New name               Rule
    2026-06-20 12:00:00  card/IMG_7.JPG       card/IMG_7.JPG         pinned
    2026-06-20 12:00:00  out/smith-7.CR3      out/smith-7.CR3        pinned
    2026-06-20 12:02:00  new/a.RAF            out/smith-7_001-2.RAF  line 7
    2026-06-20 12:03:00  new/b.RAF            out/smith-7_002.RAF    line 6
    -                    out/smith-7_001.NEF  out/smith-7_001.NEF    kept

    """
  stderr = "Pinned files: 2.\nThe plan renames 2 of 5 files in 2 moves.\n"
  with_inputs(script, listing, () => expect_output("script list --names", stdout, stderr))
}

test "on the first day, shots with the same time are numbered by path" with scenarios {
  script = """
    pin if matches(stem, "smith-*")
    group all
    into camera
    name all.slot ?? "smith-\{all.index:4}"
    """
  listing = """
    path,time,camera
    card2/b.CR3,2026-06-20 12:00:00,Canon
    card1/z.NEF,2026-06-20 12:00:00,Nikon
    """
  stdout = """
    Plan:
    1  card1/z.NEF  ->  Nikon/smith-0001.NEF
    2  card2/b.CR3  ->  Canon/smith-0002.CR3

    Reverse:
    1  Canon/smith-0002.CR3  ->  card2/b.CR3
    2  Nikon/smith-0001.NEF  ->  card1/z.NEF

    """
  stderr = "Pinned files: 0.\nThe plan renames 2 of 2 files in 2 moves.\n"
  with_inputs(script, listing, () => expect_output("script list", stdout, stderr))
}

test "late shots go around delivered ones that have the same time" with scenarios {
  script = """
    pin if matches(stem, "smith-*")
    group all
    into camera
    name all.slot ?? "smith-\{all.index:4}"
    """
  listing = """
    path,time,camera
    Nikon/smith-0001.NEF,2026-06-20 12:00:00,Nikon
    Canon/smith-0002.CR3,2026-06-20 12:00:00,Canon
    card3/F1.RAF,2026-06-20 11:00:00,Fuji
    card3/F2.RAF,2026-06-20 12:05:00,Fuji
    """
  stdout = """
    Plan:
    1  card3/F1.RAF  ->  Fuji/smith-0000_001.RAF
    2  card3/F2.RAF  ->  Fuji/smith-0002_001.RAF

    Reverse:
    1  Fuji/smith-0002_001.RAF  ->  card3/F2.RAF
    2  Fuji/smith-0000_001.RAF  ->  card3/F1.RAF

    """
  stderr = "Pinned files: 2.\nThe plan renames 2 of 4 files in 2 moves.\n"
  with_inputs(script, listing, () => expect_output("script list", stdout, stderr))
}

test "in a tie, pinned shots come first by name, though --names goes by path" with scenarios {
  script = """
    pin if matches(stem, "smith-*")
    group all
    into all.home
    name all.slot ?? "smith-\{all.index:4}"
    """
  listing = """
    path,time,camera
    c/smith-9.CR3,2026-06-20 12:00:00,
    b/Smith-10.NEF,2026-06-20 12:00:00,
    d/smith-11.CR3,2026-06-20 12:10:00,
    a/w.RAF,2026-06-20 11:00:00,
    e/x.RAF,2026-06-20 12:00:00,
    a/y.RAF,2026-06-20 12:00:00,
    """
  stdout = """
    Time                 Old name        New name            Rule
    2026-06-20 11:00:00  a/w.RAF         c/smith-8_001.RAF   line 4
    2026-06-20 12:00:00  a/y.RAF         b/Smith-10_001.RAF  line 4
    2026-06-20 12:00:00  b/Smith-10.NEF  b/Smith-10.NEF      pinned
    2026-06-20 12:00:00  c/smith-9.CR3   c/smith-9.CR3       pinned
    2026-06-20 12:00:00  e/x.RAF         b/Smith-10_002.RAF  line 4
    2026-06-20 12:10:00  d/smith-11.CR3  d/smith-11.CR3      pinned

    """
  stderr = "Pinned files: 3.\nThe plan renames 3 of 6 files in 3 moves.\n"
  with_inputs(script, listing, () => expect_output("script list --names", stdout, stderr))
}

test "the same holds among shots with no time" with scenarios {
  script = """
    pin if matches(stem, "smith-*")
    group all
    into all.home
    name all.slot ?? "smith-\{all.index:4}"
    """
  listing = """
    path,time,camera
    c/smith-1.tif,,
    b/smith-2.tif,,
    a/scan.tif,,
    a/x.jpg,2026-06-20 12:00:00,
    """
  stdout = """
    Plan:
    1  a/scan.tif  ->  b/smith-2_001.tif
    2  a/x.jpg     ->  c/smith-0_001.jpg

    Reverse:
    1  c/smith-0_001.jpg  ->  a/x.jpg
    2  b/smith-2_001.tif  ->  a/scan.tif

    """
  stderr = "Pinned files: 2.\nThe plan renames 2 of 4 files in 2 moves.\n"
  with_inputs(script, listing, () => expect_output("script list", stdout, stderr))
}

test "a `pin` after a group is refused" with scenarios {
  script = "group all\npin if folder != \"new\"\nname \"x\{all.index}\"\n"
  with_inputs(script, "path\na.jpg\n", () => {
    expect run_command("script list") == refused(1, "script:2:1: `pin` has to come before `group`")
  })
}

test "extensions are spelled as the script says, and others stay as they are" with scenarios {
  script = """
    group all
    extension "jpg" for "jpeg", "jpe"
    extension "cr3"
    name "smith-\{all.index:4}"
    """
  listing = """
    path,time
    phone/P2.JPE,2026-06-20 12:03:00
    canon/IMG_1.CR3,2026-06-20 12:00:00
    canon/IMG_1.JPG,2026-06-20 12:00:00
    phone/P1.jpeg,2026-06-20 12:01:00
    nikon/DSC_7.NEF,2026-06-20 12:02:00
    """
  stdout = """
    Plan:
    1  canon/IMG_1.CR3  ->  canon/smith-0001.cr3
    2  canon/IMG_1.JPG  ->  canon/smith-0001.jpg
    3  nikon/DSC_7.NEF  ->  nikon/smith-0003.NEF
    4  phone/P1.jpeg    ->  phone/smith-0002.jpg
    5  phone/P2.JPE     ->  phone/smith-0004.jpg

    Reverse:
    1  phone/smith-0004.jpg  ->  phone/P2.JPE
    2  phone/smith-0002.jpg  ->  phone/P1.jpeg
    3  nikon/smith-0003.NEF  ->  nikon/DSC_7.NEF
    4  canon/smith-0001.jpg  ->  canon/IMG_1.JPG
    5  canon/smith-0001.cr3  ->  canon/IMG_1.CR3

    """
  stderr = "The plan renames 5 of 5 files in 5 moves.\n"
  with_inputs(script, listing, () => expect_output("script list", stdout, stderr))
}

test "every extension in a suffix is respelled" with scenarios {
  script = """
    group all
    extension "jpg" for "jpeg", "jpe"
    extension "cr3"
    extension "xmp"
    name "smith-\{all.index:4}"
    """
  listing = """
    path,time
    a.JPEG,2026-06-20 12:00:00
    a.JPEG.xmp,
    b.CR3,2026-06-20 12:01:00
    b.CR3.XMP,
    c.NEF,2026-06-20 12:02:00
    c.NEF.XMP,
    """
  stdout = """
    Time                 Old name    New name            Rule
    2026-06-20 12:00:00  a.JPEG      smith-0001.jpg      line 5
    2026-06-20 12:00:00  a.JPEG.xmp  smith-0001.jpg.xmp  line 5
    2026-06-20 12:01:00  b.CR3       smith-0002.cr3      line 5
    2026-06-20 12:01:00  b.CR3.XMP   smith-0002.cr3.xmp  line 5
    2026-06-20 12:02:00  c.NEF       smith-0003.NEF      line 5
    2026-06-20 12:02:00  c.NEF.XMP   smith-0003.NEF.xmp  line 5

    """
  stderr = "The plan renames 6 of 6 files in 6 moves.\n"
  with_inputs(script, listing, () => expect_output("script list --names", stdout, stderr))
}

test "a file is renamed even if only its extension changes" with scenarios {
  script = """
    extension "jpg"
    name stem
    """
  listing = """
    path,time
    A.JPG,2026-06-20 12:00:00
    b.jpg,2026-06-20 12:01:00
    c.JPEG,2026-06-20 12:02:00
    """
  stdout = """
    Plan:
    1  A.JPG            ->  shootname-1.tmp
    2  shootname-1.tmp  ->  A.jpg

    Reverse:
    1  A.jpg            ->  shootname-1.tmp
    2  shootname-1.tmp  ->  A.JPG

    """
  stderr = "The plan renames 1 of 3 files in 2 moves.\n"
  with_inputs(script, listing, () => expect_output("script list", stdout, stderr))
}

test "nothing in a base name or a folder is respelled" with scenarios {
  script = """
    extension "TIF" for "Tiff"
    name stem
    """
  listing = """
    path,time
    scan.tiff,2026-06-20 12:00:00
    v1.tiff.png,2026-06-20 12:01:00
    tiff,2026-06-20 12:02:00
    old.tiff/x.tif,2026-06-20 12:03:00
    y.tiffs,2026-06-20 12:04:00
    """
  stdout = """
    Time                 Old name        New name        Rule
    2026-06-20 12:00:00  scan.tiff       scan.TIF        line 2
    2026-06-20 12:01:00  v1.tiff.png     v1.tiff.png     line 2
    2026-06-20 12:02:00  tiff            tiff            line 2
    2026-06-20 12:03:00  old.tiff/x.tif  old.tiff/x.TIF  line 2
    2026-06-20 12:04:00  y.tiffs         y.tiffs         line 2

    """
  stderr = "The plan renames 2 of 5 files in 3 moves.\n"
  with_inputs(script, listing, () => expect_output("script list --names", stdout, stderr))
}

test "`ext` is still the listed extension, and files that stay aren't respelled" with scenarios {
  script = """
    keep if folder == "rejects"
    pin if matches(stem, "smith-*")
    group all
    into ext
    extension "jpg" for "jpeg", "jpe"
    name all.slot
    """
  listing = """
    path,time
    out/smith-0001.JPG,2026-06-20 12:00:00
    card/P1.JPEG,2026-06-20 12:01:00
    card/._P1.JPEG,
    rejects/P2.jpeg,2026-06-20 12:02:00
    card/P3.JPG,2026-06-20 12:03:00
    """
  stdout = """
    Time                 Old name            New name                 Rule
    2026-06-20 12:00:00  out/smith-0001.JPG  out/smith-0001.JPG       pinned
    2026-06-20 12:01:00  card/P1.JPEG        jpeg/smith-0001_001.jpg  line 6
    2026-06-20 12:03:00  card/P3.JPG         jpg/smith-0001_002.jpg   line 6
    -                    card/._P1.JPEG      card/._P1.JPEG           kept
    -                    rejects/P2.jpeg     rejects/P2.jpeg          kept

    """
  stderr = "Pinned files: 1.\nThe plan renames 2 of 5 files in 2 moves.\n"
  with_inputs(script, listing, () => expect_output("script list --names", stdout, stderr))
}

test "an extension that's repeated, has a dot or comes after `name` is refused" with scenarios {
  with_inputs("", "path,time\na.png,2026-06-20 12:00:00\n", () => {
    write_file(
      "script",
      """
        extension "jpg" for "jpe"
        extension "tif" for "tiff", "jpe"
        name stem
        """,
    )
    expect run_command("script list")
      == refused(1, `script:2:29: the extension "jpe" is listed twice, if case is ignored`)
    write_file("script", "extension \".jpg\"\nname stem\n")
    message = `an extension is only ASCII letters and digits, in quotes, but this is ".jpg"`
    expect run_command("script list") == refused(1, "script:1:11: {message}")
    write_file("script", "name stem\nextension \"jpg\"\n")
    expect run_command("script list")
      == refused(1, "script:2:1: `extension` has to come before `name`")
  })
}

test "a slug has no part of an emoji" with scenarios {
  script = """
    name slug(title)
    """
  listing = """
    path,title
    a.jpg,Rings ❤\u{fe0f}
    b.jpg,Ann ❤\u{fe0f} Bob
    c.jpg,Table 1\u{fe0f}\u{20e3}
    d.jpg,Bride 👰\u{200d}♀\u{fe0f} in
    e.jpg,Café☀\u{fe0f}
    f.jpg,शादी ❤\u{fe0f}
    """
  stdout = """
    Time  Old name  New name      Rule
    -     a.jpg     rings.jpg     line 1
    -     b.jpg     ann-bob.jpg   line 1
    -     c.jpg     table-1.jpg   line 1
    -     d.jpg     bride-in.jpg  line 1
    -     e.jpg     café.jpg      line 1
    -     f.jpg     शादी.jpg      line 1

    """
  stderr = "The plan renames 6 of 6 files in 6 moves.\n"
  with_inputs(script, listing, () => expect_output("script list --names", stdout, stderr))
}

test "a title that's only an emoji is refused as an empty name" with scenarios {
  with_inputs("name slug(title)\n", "path,title\na.jpg,Cake\nb.jpg,❤\u{fe0f}\n", () => {
    expect run_command("script list") == refused(1, `script:1: for "b.jpg", "" can't be a name`)
  })
}

test "Exif's blank time is no time, but a partly blank one is refused" with scenarios {
  blank = "    :  :     :  :  "
  listing = """
    SourceFile,DateTimeOriginal
    a.jpg,{blank}
    b.CR3,{blank}
    b.JPG,2026:06:20 13:00:00
    c.jpg,2026:06:20 12:00:00
    """
  stdout = """
    Plan:
    1  a.jpg  ->  s-3.jpg
    2  b.CR3  ->  s-2.CR3
    3  b.JPG  ->  s-2.JPG
    4  c.jpg  ->  s-1.jpg

    Reverse:
    1  s-1.jpg  ->  c.jpg
    2  s-2.JPG  ->  b.JPG
    3  s-2.CR3  ->  b.CR3
    4  s-3.jpg  ->  a.jpg

    """
  with_inputs(`group all  name "s-{all.index}"`, listing, () => {
    expect_output("script list", stdout, "The plan renames 4 of 4 files in 4 moves.\n")
    write_file("list", "SourceFile,DateTimeOriginal\na.jpg,{blank}\nb.jpg,2026:06:20   :  :  \n")
    expect run_command("script list")
      == refused(1, `list:3: "2026:06:20   :  :" isn't a time such as 2026-06-20 14:03:22`)
  })
}

test "both plans are saved, and an earlier plan is never replaced" with scenarios {
  with_swap(() => {
    expect_output("script list --out plan", "", "The plan renames 2 of 2 files in 3 moves.\n")
    expect run_command("script - --out plan", input: "path\nother").exit_code == 3
    expect read_file("plan/rename.csv")
      == "from,to\n2.jpg,shootname-1.tmp\n1.jpg,2.jpg\nshootname-1.tmp,1.jpg\n"
    expect read_file("plan/undo.csv")
      == "from,to\n1.jpg,shootname-1.tmp\n2.jpg,1.jpg\nshootname-1.tmp,2.jpg\n"
  })
}

test "whatever fails, no plan is saved without its reverse" with scenarios {
  with_swap(() => check_all_or_nothing("script list --out plan"))
}

test "two runs that save to one folder don't mix their plans" with scenarios {
  with_swap(() => {
    write_file("other", "path\na.jpg")
    check_concurrent("script list --out plan", "script other --out plan", busy: ["busy"])
  })
}

test "a reader that goes away ends the tool with 141" with scenarios {
  with_inputs(numbering, "path\na.jpg\n", () => {
    process = start_command("script list")
    process.close_output()
    expect process.wait_for_exit(1m) == 141
  })
}

// Changes one byte of the script or the listing, or truncates it there.
test "damaged input causes no panic" (is_script: Bool, position: u16, new_byte: u8?) {
  var source = copy wedding_script.bytes, rows = copy wedding_listing.bytes
  edit damaged = if is_script { source } else { rows }
  index = Int(position) % damaged.size
  if new_byte is some(byte) { damaged[index] = byte } else { damaged.truncate(index) }

  listing = read_listing(rows.utf8_lossy()) catch _ { return }
  _ = work_out(parse_script(source.utf8_lossy(), listing.columns), listing) catch _ { return }
}
