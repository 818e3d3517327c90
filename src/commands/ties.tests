// The order of pinned and late shots that have the same time, or none.
import server/scenarios
import ../main { expect_output, with_inputs }

test "on the first day, shots with the same time are numbered by path" with scenarios {
  script = """
    pin if matches(stem, "smith-*")
    group all
    into camera
    name all.slot ?? "smith-\{all.index:4}"
    """
  listing = """
    path,time,camera
    card2/b.CR3,2026-06-20 12:00:00,Canon
    card1/z.NEF,2026-06-20 12:00:00,Nikon
    """
  stdout = """
    Plan:
    1  card1/z.NEF  ->  Nikon/smith-0001.NEF
    2  card2/b.CR3  ->  Canon/smith-0002.CR3

    Reverse:
    1  Canon/smith-0002.CR3  ->  card2/b.CR3
    2  Nikon/smith-0001.NEF  ->  card1/z.NEF

    """
  stderr = "Pinned files: 0.\nThe plan renames 2 of 2 files in 2 moves.\n"
  with_inputs(script, listing, () => expect_output("script list", stdout, stderr))
}

test "late shots go around delivered ones that have the same time" with scenarios {
  script = """
    pin if matches(stem, "smith-*")
    group all
    into camera
    name all.slot ?? "smith-\{all.index:4}"
    """
  listing = """
    path,time,camera
    Nikon/smith-0001.NEF,2026-06-20 12:00:00,Nikon
    Canon/smith-0002.CR3,2026-06-20 12:00:00,Canon
    card3/F1.RAF,2026-06-20 11:00:00,Fuji
    card3/F2.RAF,2026-06-20 12:05:00,Fuji
    """
  stdout = """
    Plan:
    1  card3/F1.RAF  ->  Fuji/smith-0000_001.RAF
    2  card3/F2.RAF  ->  Fuji/smith-0002_001.RAF

    Reverse:
    1  Fuji/smith-0002_001.RAF  ->  card3/F2.RAF
    2  Fuji/smith-0000_001.RAF  ->  card3/F1.RAF

    """
  stderr = "Pinned files: 2.\nThe plan renames 2 of 4 files in 2 moves.\n"
  with_inputs(script, listing, () => expect_output("script list", stdout, stderr))
}

test "in a tie, pinned shots come first by name, though --names goes by path" with scenarios {
  script = """
    pin if matches(stem, "smith-*")
    group all
    into all.home
    name all.slot ?? "smith-\{all.index:4}"
    """
  listing = """
    path,time,camera
    c/smith-9.CR3,2026-06-20 12:00:00,
    b/Smith-10.NEF,2026-06-20 12:00:00,
    d/smith-11.CR3,2026-06-20 12:10:00,
    a/w.RAF,2026-06-20 11:00:00,
    e/x.RAF,2026-06-20 12:00:00,
    a/y.RAF,2026-06-20 12:00:00,
    """
  stdout = """
    Time                 Old name        New name            Rule
    2026-06-20 11:00:00  a/w.RAF         c/smith-8_001.RAF   line 4
    2026-06-20 12:00:00  a/y.RAF         b/Smith-10_001.RAF  line 4
    2026-06-20 12:00:00  b/Smith-10.NEF  b/Smith-10.NEF      pinned
    2026-06-20 12:00:00  c/smith-9.CR3   c/smith-9.CR3       pinned
    2026-06-20 12:00:00  e/x.RAF         b/Smith-10_002.RAF  line 4
    2026-06-20 12:10:00  d/smith-11.CR3  d/smith-11.CR3      pinned

    """
  stderr = "Pinned files: 3.\nThe plan renames 3 of 6 files in 3 moves.\n"
  with_inputs(script, listing, () => expect_output("script list --names", stdout, stderr))
}

test "pinned shots come first by name among shots with no time" with scenarios {
  script = """
    pin if matches(stem, "smith-*")
    group all
    into all.home
    name all.slot ?? "smith-\{all.index:4}"
    """
  listing = """
    path,time,camera
    c/smith-1.tif,,
    b/smith-2.tif,,
    a/scan.tif,,
    a/x.jpg,2026-06-20 12:00:00,
    """
  stdout = """
    Plan:
    1  a/scan.tif  ->  b/smith-2_001.tif
    2  a/x.jpg     ->  c/smith-0_001.jpg

    Reverse:
    1  c/smith-0_001.jpg  ->  a/x.jpg
    2  b/smith-2_001.tif  ->  a/scan.tif

    """
  stderr = "Pinned files: 2.\nThe plan renames 2 of 4 files in 2 moves.\n"
  with_inputs(script, listing, () => expect_output("script list", stdout, stderr))
}
