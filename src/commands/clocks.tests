// Corrected clocks, and the groups that follow them.
import server/scenarios
import ../main { expect_output, with_inputs }

test "bursts are found in each session and camera, by the corrected clocks" with scenarios {
  script = """
    shift 1h if camera == "Nikon"
    group session split after 20m
    group burst in session by camera split after 1s
    into "\{session.start:%H%M}"
    name "\{burst.number}\{if burst.size > 1 then letters(burst.index) else ""}-\{burst.serial}"
    """
  listing = """
    path,time,camera
    c4.CR3,2026-06-20 12:40:02,Canon
    c3.CR3,2026-06-20 12:20:01,Canon
    c2.CR3,2026-06-20 12:00:01,Canon
    c1.CR3,2026-06-20 12:00:00,Canon
    n1.NEF,2026-06-20 11:00:00.5,Nikon
    """
  stdout = """
    Time                     Old name  New name       Rule
    2026-06-20 12:00:00      c1.CR3    1200/1a-1.CR3  line 5
    2026-06-20 12:00:00.500  n1.NEF    1200/2-2.NEF   line 5
    2026-06-20 12:00:01      c2.CR3    1200/1b-1.CR3  line 5
    2026-06-20 12:20:01      c3.CR3    1200/3-3.CR3   line 5
    2026-06-20 12:40:02      c4.CR3    1240/1-4.CR3   line 5

    """
  stderr = "The plan renames 5 of 5 files in 5 moves.\n"
  with_inputs(script, listing, () => expect_output("script list --names", stdout, stderr))
}

test "a drifting clock is corrected, in a listing with ExifTool's headings" with scenarios {
  script = """
    shift (2026-06-20 12:00:00 - time) / 3600
    keep if missing(time)
    name "\{time:%H%M%S}-\{digits(stem)}"
    """
  listing = """
    SourceFile,DateTimeOriginal,SubSecDateTimeOriginal
    ./DSC_0007.NEF,2026:06:20 14:00:00,2026:06:20 14:00:00.00+02:00
    ./DSC_0009.NEF,2026:06:20 11:00:00,
    ./scan.jpg,0000:00:00 00:00:00,
    """
  stdout = """
    Time                 Old name      New name         Rule
    2026-06-20 11:00:01  DSC_0009.NEF  110001-0009.NEF  line 3
    2026-06-20 13:59:58  DSC_0007.NEF  135958-0007.NEF  line 3
    -                    scan.jpg      scan.jpg         kept

    """
  stderr = "The plan renames 2 of 3 files in 2 moves.\n"
  with_inputs(script, "", () => expect_output("script - --names", stdout, stderr, input: listing))
}
