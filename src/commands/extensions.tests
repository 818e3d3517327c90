// The `extension` statement.
import server/scenarios { run_command, write_file }
import ../main { expect_output, refused, with_inputs }

test "extensions are spelled as the script says, and others stay as they are" with scenarios {
  script = """
    group all
    extension "jpg" for "jpeg", "jpe"
    extension "cr3"
    name "smith-\{all.index:4}"
    """
  listing = """
    path,time
    phone/P2.JPE,2026-06-20 12:03:00
    canon/IMG_1.CR3,2026-06-20 12:00:00
    canon/IMG_1.JPG,2026-06-20 12:00:00
    phone/P1.jpeg,2026-06-20 12:01:00
    nikon/DSC_7.NEF,2026-06-20 12:02:00
    """
  stdout = """
    Plan:
    1  canon/IMG_1.CR3  ->  canon/smith-0001.cr3
    2  canon/IMG_1.JPG  ->  canon/smith-0001.jpg
    3  nikon/DSC_7.NEF  ->  nikon/smith-0003.NEF
    4  phone/P1.jpeg    ->  phone/smith-0002.jpg
    5  phone/P2.JPE     ->  phone/smith-0004.jpg

    Reverse:
    1  phone/smith-0004.jpg  ->  phone/P2.JPE
    2  phone/smith-0002.jpg  ->  phone/P1.jpeg
    3  nikon/smith-0003.NEF  ->  nikon/DSC_7.NEF
    4  canon/smith-0001.jpg  ->  canon/IMG_1.JPG
    5  canon/smith-0001.cr3  ->  canon/IMG_1.CR3

    """
  stderr = "The plan renames 5 of 5 files in 5 moves.\n"
  with_inputs(script, listing, () => expect_output("script list", stdout, stderr))
}

test "every extension in a suffix is respelled" with scenarios {
  script = """
    group all
    extension "jpg" for "jpeg", "jpe"
    extension "cr3"
    extension "xmp"
    name "smith-\{all.index:4}"
    """
  listing = """
    path,time
    a.JPEG,2026-06-20 12:00:00
    a.JPEG.xmp,
    b.CR3,2026-06-20 12:01:00
    b.CR3.XMP,
    c.NEF,2026-06-20 12:02:00
    c.NEF.XMP,
    """
  stdout = """
    Time                 Old name    New name            Rule
    2026-06-20 12:00:00  a.JPEG      smith-0001.jpg      line 5
    2026-06-20 12:00:00  a.JPEG.xmp  smith-0001.jpg.xmp  line 5
    2026-06-20 12:01:00  b.CR3       smith-0002.cr3      line 5
    2026-06-20 12:01:00  b.CR3.XMP   smith-0002.cr3.xmp  line 5
    2026-06-20 12:02:00  c.NEF       smith-0003.NEF      line 5
    2026-06-20 12:02:00  c.NEF.XMP   smith-0003.NEF.xmp  line 5

    """
  stderr = "The plan renames 6 of 6 files in 6 moves.\n"
  with_inputs(script, listing, () => expect_output("script list --names", stdout, stderr))
}

test "a file is renamed even if only its extension changes" with scenarios {
  script = """
    extension "jpg"
    name stem
    """
  listing = """
    path,time
    A.JPG,2026-06-20 12:00:00
    b.jpg,2026-06-20 12:01:00
    c.JPEG,2026-06-20 12:02:00
    """
  stdout = """
    Plan:
    1  A.JPG            ->  shootname-1.tmp
    2  shootname-1.tmp  ->  A.jpg

    Reverse:
    1  A.jpg            ->  shootname-1.tmp
    2  shootname-1.tmp  ->  A.JPG

    """
  stderr = "The plan renames 1 of 3 files in 2 moves.\n"
  with_inputs(script, listing, () => expect_output("script list", stdout, stderr))
}

test "nothing in a base name or a folder is respelled" with scenarios {
  script = """
    extension "TIF" for "Tiff"
    name stem
    """
  listing = """
    path,time
    scan.tiff,2026-06-20 12:00:00
    v1.tiff.png,2026-06-20 12:01:00
    tiff,2026-06-20 12:02:00
    old.tiff/x.tif,2026-06-20 12:03:00
    y.tiffs,2026-06-20 12:04:00
    """
  stdout = """
    Time                 Old name        New name        Rule
    2026-06-20 12:00:00  scan.tiff       scan.TIF        line 2
    2026-06-20 12:01:00  v1.tiff.png     v1.tiff.png     line 2
    2026-06-20 12:02:00  tiff            tiff            line 2
    2026-06-20 12:03:00  old.tiff/x.tif  old.tiff/x.TIF  line 2
    2026-06-20 12:04:00  y.tiffs         y.tiffs         line 2

    """
  stderr = "The plan renames 2 of 5 files in 3 moves.\n"
  with_inputs(script, listing, () => expect_output("script list --names", stdout, stderr))
}

test "`ext` is still the listed extension, and files that stay aren't respelled" with scenarios {
  script = """
    keep if folder == "rejects"
    pin if matches(stem, "smith-*")
    group all
    into ext
    extension "jpg" for "jpeg", "jpe"
    name all.slot
    """
  listing = """
    path,time
    out/smith-0001.JPG,2026-06-20 12:00:00
    card/P1.JPEG,2026-06-20 12:01:00
    card/._P1.JPEG,
    rejects/P2.jpeg,2026-06-20 12:02:00
    card/P3.JPG,2026-06-20 12:03:00
    """
  stdout = """
    Time                 Old name            New name                 Rule
    2026-06-20 12:00:00  out/smith-0001.JPG  out/smith-0001.JPG       pinned
    2026-06-20 12:01:00  card/P1.JPEG        jpeg/smith-0001_001.jpg  line 6
    2026-06-20 12:03:00  card/P3.JPG         jpg/smith-0001_002.jpg   line 6
    -                    card/._P1.JPEG      card/._P1.JPEG           kept
    -                    rejects/P2.jpeg     rejects/P2.jpeg          kept

    """
  stderr = "Pinned files: 1.\nThe plan renames 2 of 5 files in 2 moves.\n"
  with_inputs(script, listing, () => expect_output("script list --names", stdout, stderr))
}

test "an extension that's repeated, has a dot or comes after `name` is refused" with scenarios {
  with_inputs("", "path,time\na.png,2026-06-20 12:00:00\n", () => {
    write_file(
      "script",
      """
        extension "jpg" for "jpe"
        extension "tif" for "tiff", "jpe"
        name stem
        """,
    )
    expect run_command("script list")
      == refused(1, `script:2:29: the extension "jpe" is listed twice, if case is ignored`)
    write_file("script", "extension \".jpg\"\nname stem\n")
    message = `an extension is only ASCII letters and digits, in quotes, but this is ".jpg"`
    expect run_command("script list") == refused(1, "script:1:11: {message}")
    write_file("script", "name stem\nextension \"jpg\"\n")
    expect run_command("script list")
      == refused(1, "script:2:1: `extension` has to come before `name`")
  })
}
