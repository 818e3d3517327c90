# shootname

Plans how to rename a whole photo shoot. You give it a script and a listing of the files. It corrects the cameras' clocks, keeps companion files together, finds sessions and bursts, and builds names from their counters. Out comes an ordered list of moves, and another that reverses it. It never touches the photos itself.

## Running it

Build it with `stet build -o tmp/shootname`. Then:

    tmp/shootname example/wedding.shoot example/wedding.csv --names         # each file's corrected time and new name
    tmp/shootname example/wedding.shoot example/wedding.csv                 # the moves, and their reverse
    tmp/shootname example/wedding.shoot example/wedding.csv --out tmp/plan  # saves both in a new folder

That folder has `rename.sh` and `undo.sh`, and the same moves as CSV. From the shoot's top folder, run `sh PLAN/rename.sh` to rename the files, and `sh PLAN/undo.sh` to restore them. If one is interrupted, either can carry on from there. They stop if a file is missing, or one that wasn't listed is in the way.

While any of a plan's moves is in effect, the shoot's top folder has a hidden journal, `.shootname-ID`, which every copy of the plan follows. Keep it with the photos for as long as you may want the old names back. `undo.sh` removes it. If it's lost, the scripts stop and say how to restore it.

The exit code is 1 for a mistake in the script or the listing, 2 for a wrong option or unreadable input, and 3 if the output couldn't be written.

## The listing

It's a CSV file, or `-` for standard input. List every file in the folders concerned, including those that stay.

    path,time,camera
    canon/IMG_0412.CR3,2026-06-20 13:58:10,Canon R5
    canon/IMG_0412.CR3.xmp,,

Only `path` is required, and it starts from the shoot's top folder. A time may have a fraction of a second. ExifTool's headings `SourceFile`, `SubSecDateTimeOriginal` and `DateTimeOriginal` are understood too, and so are dates such as `2026:06:20`. The script can use any other column.

## The script

    shift 1h if camera == "Nikon Z6"   # It was still on winter time.
    keep if missing(time)
    group session split after 20m
    name "{time:%Y%m%d}-{session.number}-{session.index:3}"
    fallback "{name}-{attempt}"

[LANGUAGE.md](LANGUAGE.md) describes the language, and [example/wedding.shoot](example/wedding.shoot) uses most of it.

## What's proved, and what's tested

**Proved,** of every plan that's made, for the files in the listing:
- No move goes to a path that any file has at that moment. Paths are compared by a key that ignores case and how accents are encoded. That the key does so is only tested.
- The moves end with each file at the path that was chosen for it.
- The reverse then restores every original path, with its exact spelling, and overwrites nothing either.
- The new paths that are built for a shot have one base name, each followed by its file's own suffix. Finding the companions, and handing those paths on to the plan, are only tested.

**Checked on every run:** that the listed paths are all different, and so are the chosen ones.

**Only tested:** reading the listing and the script; clock corrections, groups, counters and fallbacks; that unrelated files get different base names; that no file takes a folder's name; that planning finishes, with one temporary name for each cycle; and the printed and saved forms of the plan. The shell scripts are run on real files, with a failure at each move, but haven't been tried on a disk that ignores case.
