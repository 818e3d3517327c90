// `pin`, and how late shots are fitted in among pinned ones.
import server/scenarios { run_command, write_file }
import ../main { expect_output, refused, with_inputs }

test "pinned files are shown by their corrected times, and counted even if none is" with scenarios {
  script = """
    shift 1h if camera == "Nikon"
    pin if folder == "out"
    keep if stem == "reject"
    group all
    name "x\{all.index}"
    """
  listing = """
    path,time,camera
    out/a.NEF,2026-06-20 11:10:00,Nikon
    out/a.xmp,,
    out/reject.NEF,2026-06-20 11:11:00,Nikon
    out/untimed.txt,,
    new/b.RAF,2026-06-20 12:00:00,Fuji
    new/c.RAF,2026-06-20 12:20:00,Fuji
    """
  stdout = """
    Time                 Old name         New name         Rule
    2026-06-20 12:00:00  new/b.RAF        new/x1.RAF       line 5
    2026-06-20 12:10:00  out/a.NEF        out/a.NEF        pinned
    2026-06-20 12:10:00  out/a.xmp        out/a.xmp        pinned
    2026-06-20 12:20:00  new/c.RAF        new/x3.RAF       line 5
    -                    out/reject.NEF   out/reject.NEF   kept
    -                    out/untimed.txt  out/untimed.txt  pinned

    """
  with_inputs(script, listing, () => {
    stderr = "Pinned files: 3.\nThe plan renames 2 of 6 files in 2 moves.\n"
    expect_output("script list --names", stdout, stderr)
    expect_output("script list --out plan", "", stderr)
    write_file("script", script.replace(`"out"`, `"oot"`))
    expect run_command("script list").stderr
      == "Pinned files: 0.\nThe plan renames 5 of 6 files in 5 moves.\n"
  })
}

test "a late shot goes to its home, and can't have a pinned shot's name" with scenarios {
  script = """
    let pin = "of"
    pin if folder != "new"
    group all
    into all.home
    name title
    fallback "\{name}-\{all.index}\{pin}\{all.size}"
    """
  listing = """
    path,time,camera,title
    new/a.jpg,2026-06-20 11:00:00,,x-000
    out/x-000.CR3,2026-06-20 12:00:00,,
    new/b.jpg,2026-06-20 13:00:00,,kiss
    """
  stdout = """
    Time                 Old name       New name            Rule
    2026-06-20 11:00:00  new/a.jpg      out/x-000-1of3.jpg  line 6
    2026-06-20 12:00:00  out/x-000.CR3  out/x-000.CR3       pinned
    2026-06-20 13:00:00  new/b.jpg      out/kiss.jpg        line 5

    """
  stderr = "Pinned files: 1.\nThe plan renames 2 of 3 files in 2 moves.\n"
  with_inputs(script, listing, () => expect_output("script list --names", stdout, stderr))
}

test "a `pin` after a group is refused" with scenarios {
  script = "group all\npin if folder != \"new\"\nname \"x\{all.index}\"\n"
  with_inputs(script, "path\na.jpg\n", () => {
    expect run_command("script list") == refused(1, "script:2:1: `pin` has to come before `group`")
  })
}

const late_script = """
  shift 1h if camera == "Nikon"
  pin if matches(stem, "smith-*")
  group all
  group session split after 20m
  into session.home ?? all.home ?? "\{session.number:2}"
  name all.slot ?? "smith-\{all.index:4}"
  """

test "on the first day nothing is pinned, and the shots are numbered" with scenarios {
  listing = """
    path,time,camera,title
    nikon/DSC_1.NEF,2026-06-20 11:10:00,Nikon,
    canon/IMG_1.CR3,2026-06-20 12:00:00,Canon,
    canon/IMG_1.xmp,,,
    canon/IMG_2.CR3,2026-06-20 15:00:00,Canon,
    """
  stdout = """
    Plan:
    1  canon/IMG_1.CR3  ->  01/smith-0001.CR3
    2  canon/IMG_1.xmp  ->  01/smith-0001.xmp
    3  canon/IMG_2.CR3  ->  02/smith-0003.CR3
    4  nikon/DSC_1.NEF  ->  01/smith-0002.NEF

    Reverse:
    1  01/smith-0002.NEF  ->  nikon/DSC_1.NEF
    2  02/smith-0003.CR3  ->  canon/IMG_2.CR3
    3  01/smith-0001.xmp  ->  canon/IMG_1.xmp
    4  01/smith-0001.CR3  ->  canon/IMG_1.CR3

    """
  stderr = "Pinned files: 0.\nThe plan renames 4 of 4 files in 4 moves.\n"
  with_inputs(late_script, listing, () => expect_output("script list", stdout, stderr))
}

test "on the second day the same script fits a late card in" with scenarios {
  listing = """
    path,time,camera,title
    .shootname-0123456789abcd,,,
    01/smith-0001.CR3,2026-06-20 12:00:00,Canon,
    01/smith-0001.xmp,,,
    01/smith-0002.NEF,2026-06-20 11:10:00,Nikon,
    02/smith-0003.CR3,2026-06-20 15:00:00,Canon,
    fuji/F6.RAF,2026-06-20 15:05:00,Fuji,
    fuji/F5.RAF,2026-06-20 14:50:00,Fuji,
    fuji/F4.RAF,2026-06-20 12:20:00,Fuji,
    fuji/F3.RAF,2026-06-20 12:06:00,Fuji,
    fuji/F2.RAF,2026-06-20 12:05:00,Fuji,
    fuji/F2.RAF.xmp,,,
    fuji/F1.RAF,2026-06-20 09:00:00,Fuji,
    """
  stdout = """
    Time                 Old name                   New name                   Rule
    2026-06-20 09:00:00  fuji/F1.RAF                01/smith-0000_001.RAF      line 6
    2026-06-20 12:00:00  01/smith-0001.CR3          01/smith-0001.CR3          pinned
    2026-06-20 12:00:00  01/smith-0001.xmp          01/smith-0001.xmp          pinned
    2026-06-20 12:05:00  fuji/F2.RAF                01/smith-0001_001.RAF      line 6
    2026-06-20 12:05:00  fuji/F2.RAF.xmp            01/smith-0001_001.RAF.xmp  line 6
    2026-06-20 12:06:00  fuji/F3.RAF                01/smith-0001_002.RAF      line 6
    2026-06-20 12:10:00  01/smith-0002.NEF          01/smith-0002.NEF          pinned
    2026-06-20 12:20:00  fuji/F4.RAF                01/smith-0002_001.RAF      line 6
    2026-06-20 14:50:00  fuji/F5.RAF                02/smith-0002_002.RAF      line 6
    2026-06-20 15:00:00  02/smith-0003.CR3          02/smith-0003.CR3          pinned
    2026-06-20 15:05:00  fuji/F6.RAF                02/smith-0003_001.RAF      line 6
    -                    .shootname-0123456789abcd  .shootname-0123456789abcd  kept

    """
  stderr = "Pinned files: 4.\nThe plan renames 7 of 12 files in 7 moves.\n"
  with_inputs(late_script, listing, () => expect_output("script list --names", stdout, stderr))
}

test "a third card fits in among the second's slots" with scenarios {
  script = """
    pin if folder != "new"
    group all
    into all.home
    name all.slot
    """
  listing = """
    path,time,camera,title
    s-0412.CR3,2026-06-20 12:00:00,,
    s-0412_001.RAF,2026-06-20 12:02:00,,
    s-0412_002.RAF,2026-06-20 12:04:00,,
    s-0413.CR3,2026-06-20 12:06:00,,
    s-0413_002.RAF,2026-06-20 12:09:00,,
    s-0414.CR3,2026-06-20 12:10:00,,
    s-0414_002.RAF,2026-06-20 12:12:00,,
    new/a.ARW,2026-06-20 12:01:00,,
    new/b.ARW,2026-06-20 12:03:00,,
    new/c.ARW,2026-06-20 12:07:00,,
    new/d.ARW,2026-06-20 12:08:00,,
    new/e.ARW,2026-06-20 12:11:00,,
    """
  stdout = """
    Time                 Old name        New name            Rule
    2026-06-20 12:00:00  s-0412.CR3      s-0412.CR3          pinned
    2026-06-20 12:01:00  new/a.ARW       s-0412_000_001.ARW  line 4
    2026-06-20 12:02:00  s-0412_001.RAF  s-0412_001.RAF      pinned
    2026-06-20 12:03:00  new/b.ARW       s-0412_001_001.ARW  line 4
    2026-06-20 12:04:00  s-0412_002.RAF  s-0412_002.RAF      pinned
    2026-06-20 12:06:00  s-0413.CR3      s-0413.CR3          pinned
    2026-06-20 12:07:00  new/c.ARW       s-0413_001_001.ARW  line 4
    2026-06-20 12:08:00  new/d.ARW       s-0413_001_002.ARW  line 4
    2026-06-20 12:09:00  s-0413_002.RAF  s-0413_002.RAF      pinned
    2026-06-20 12:10:00  s-0414.CR3      s-0414.CR3          pinned
    2026-06-20 12:11:00  new/e.ARW       s-0414_001.ARW      line 4
    2026-06-20 12:12:00  s-0414_002.RAF  s-0414_002.RAF      pinned

    """
  stderr = "Pinned files: 7.\nThe plan renames 5 of 12 files in 5 moves.\n"
  with_inputs(script, listing, () => expect_output("script list --names", stdout, stderr))
}

test "slots go by session, and the numbering may start again" with scenarios {
  script = """
    pin if folder != "new"
    group s split after 20m
    into s.home ?? "extra"
    name s.slot ?? "s\{s.number}-\{s.index}"
    """
  listing = """
    path,time,camera,title
    prep/Prep-9.jpg,2026-06-20 10:00:00,,
    prep/prep-10.jpg,2026-06-20 10:02:00,,
    church/church-1.jpg,2026-06-20 10:30:00,,
    party/party-010a.jpg,2026-06-20 18:00:00,,
    new/a.jpg,2026-06-20 10:01:00,,
    new/b.jpg,2026-06-20 10:15:00,,
    new/c.jpg,2026-06-20 14:00:00,,
    new/d.jpg,2026-06-20 17:50:00,,
    """
  stdout = """
    Time                 Old name              New name                  Rule
    2026-06-20 10:00:00  prep/Prep-9.jpg       prep/Prep-9.jpg           pinned
    2026-06-20 10:01:00  new/a.jpg             prep/Prep-9_001.jpg       line 4
    2026-06-20 10:02:00  prep/prep-10.jpg      prep/prep-10.jpg          pinned
    2026-06-20 10:15:00  new/b.jpg             prep/prep-10_001.jpg      line 4
    2026-06-20 10:30:00  church/church-1.jpg   church/church-1.jpg       pinned
    2026-06-20 14:00:00  new/c.jpg             extra/s2-1.jpg            line 4
    2026-06-20 17:50:00  new/d.jpg             party/party-009a_001.jpg  line 4
    2026-06-20 18:00:00  party/party-010a.jpg  party/party-010a.jpg      pinned

    """
  stderr = "Pinned files: 4.\nThe plan renames 4 of 8 files in 4 moves.\n"
  with_inputs(script, listing, () => expect_output("script list --names", stdout, stderr))
}

test "a slot that can't fit refuses the script, in spite of ??" with scenarios {
  script = """
    pin if folder != "new"
    group all
    name all.slot ?? title
    """
  listing = """
    path,time,camera,title
    new/a.jpg,2026-06-20 11:00:00,,x-000
    out/x-000.CR3,2026-06-20 12:00:00,,
    new/b.jpg,2026-06-20 13:00:00,,kiss
    """
  with_inputs(script, listing, () => {
    expect run_command("script list") == refused(
      1,
      `script:3: for "new/a.jpg", there's no room for a slot before the pinned "out/x-000.CR3"`,
    )
  })
}

test "a slot follows the file that met the condition, and falls back" with scenarios {
  script = """
    companions by camera, time
    pin if matches(stem, "smith-*")
    keep if title == "reject"
    group all
    into all.home
    name all.slot
    fallback "\{name}-\{attempt}"
    """
  listing = """
    path,time,camera,title
    card/IMG_7.JPG,2026-06-20 12:00:00,Canon,
    out/smith-7.CR3,2026-06-20 12:00:00,Canon,
    out/smith-7_001.NEF,2026-06-20 12:01:00,Nikon,reject
    new/a.RAF,2026-06-20 12:02:00,Fuji,
    new/b.RAF,2026-06-20 12:03:00,Fuji,
    """
  stdout = """
    Time                 Old name             New name               Rule
    2026-06-20 12:00:00  card/IMG_7.JPG       card/IMG_7.JPG         pinned
    2026-06-20 12:00:00  out/smith-7.CR3      out/smith-7.CR3        pinned
    2026-06-20 12:02:00  new/a.RAF            out/smith-7_001-2.RAF  line 7
    2026-06-20 12:03:00  new/b.RAF            out/smith-7_002.RAF    line 6
    -                    out/smith-7_001.NEF  out/smith-7_001.NEF    kept

    """
  stderr = "Pinned files: 2.\nThe plan renames 2 of 5 files in 2 moves.\n"
  with_inputs(script, listing, () => expect_output("script list --names", stdout, stderr))
}
