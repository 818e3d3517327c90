# shootname

shootname plans how to rename all the photos of a shoot, such as a wedding that was taken with three cameras. You give it a listing of the files and a short script. It corrects the cameras' clocks, keeps each photo with its companion files, finds sessions and bursts, and builds names from their counters.

It never touches the photos itself. It writes one shell script that renames them without overwriting anything, and another that restores their old names.

## Building it

Run these in the project's folder. They build the program, and let you call it `shootname` in that terminal.

    stet build -o tmp/shootname
    export PATH="$PWD/tmp:$PATH"

## A first example

Make a small shoot of empty files in a temporary folder. Beside it, save a listing that says when each photo was taken, and a script that says how to name them.

```sh
cd "$(mktemp -d)"
mkdir shoot
cd shoot
touch DSC_7.NEF IMG_1.CR3 IMG_1.xmp IMG_2.CR3 .DS_Store

cat > ../listing.csv <<'END'
path,time,camera
IMG_1.CR3,2026-06-20 12:00:00,Canon
IMG_1.xmp,,
IMG_2.CR3,2026-06-20 12:20:00,Canon
DSC_7.NEF,2026-06-20 11:10:00,Nikon
.DS_Store,,
END

cat > ../first.shoot <<'END'
shift 1h if camera == "Nikon"   # Its clock was an hour behind.
group all
name "smith-{all.index:3}"
END
```

Look at the new names first. The Nikon's photo falls between the Canon's two, the sidecar follows its photo, and the hidden file is left alone.

```sh
shootname ../first.shoot ../listing.csv --names
```
```text
Time                 Old name   New name       Rule
2026-06-20 12:00:00  IMG_1.CR3  smith-001.CR3  line 3
2026-06-20 12:00:00  IMG_1.xmp  smith-001.xmp  line 3
2026-06-20 12:10:00  DSC_7.NEF  smith-002.NEF  line 3
2026-06-20 12:20:00  IMG_2.CR3  smith-003.CR3  line 3
-                    .DS_Store  .DS_Store      kept
The plan renames 4 of 5 files in 4 moves.
```

Save the plan in a new folder, and run its `rename.sh` from the shoot's top folder.

```sh
shootname ../first.shoot ../listing.csv --out ../plan
sh ../plan/rename.sh
ls -1
```
```text
The plan renames 4 of 5 files in 4 moves.
Done. Moves made: 4.
smith-001.CR3
smith-001.xmp
smith-002.NEF
smith-003.CR3
```

To get the old names back, run its `undo.sh` from the same place.

```sh
sh ../plan/undo.sh
ls -1
```
```text
Done. Moves made: 4.
DSC_7.NEF
IMG_1.CR3
IMG_1.xmp
IMG_2.CR3
```

With neither `--names` nor `--out`, shootname prints the moves and their reverse. It exits with 1 for a mistake in the script or the listing, with 2 for a wrong option or unreadable input, and with 3 if the output couldn't be written.

Before you rename a real shoot, read the [limits](#limits), and [what's proved and what's tested](#whats-proved-and-whats-tested).

## The listing

The listing is a CSV file, or `-` for standard input. Only the column `path` is required, and each path starts from the shoot's top folder. A `time` may have a fraction of a second. ExifTool's headings `SourceFile`, `SubSecDateTimeOriginal` and `DateTimeOriginal` are understood too, and so are dates such as `2026:06:20`. The script can use any other column.

List every file in the folders concerned, including those that stay and those that are hidden, since the journals of earlier renamings are hidden files. Many tools leave those out unless they're asked. From the shoot's top folder, this lists them all, so long as no name has a line break:

```sh
{ echo path; find . -type f | sed 's/"/""/g; s/.*/"&"/'; } > ../paths.csv
```

That listing has no times, so its shots would be numbered by path. ExifTool should be able to list the times too, with each camera in a column called `model`. **This command is untried,** since ExifTool wasn't at hand:

    exiftool -csv -r -ext '*' -SubSecDateTimeOriginal -DateTimeOriginal -Model . > ../listing.csv

Compare its rows with those in `paths.csv`. If a file such as a journal is left out, add a row that has its path and otherwise empty cells.

## The script

A script is a list of statements, each of which is applied to the whole shoot. This one corrects a clock, leaves alone the files that have no time, and numbers the shots in each session. If two would get one name, the later one gets a number after it.

    shift 1h if camera == "Nikon Z6"   # It was still on winter time.
    keep if missing(time)
    group session split after 20m
    name "{time:%Y%m%d}-{session.number}-{session.index:3}"
    fallback "{name}-{attempt}"

[LANGUAGE.md](LANGUAGE.md) describes the language, and [example/wedding.shoot](example/wedding.shoot) uses most of it. To try that, run `shootname example/wedding.shoot example/wedding.csv --names` in the project's folder.

## Renaming and undoing

A plan's folder has `rename.sh` and `undo.sh`, and the same moves as `rename.csv` and `undo.csv`. If one of the scripts is interrupted, either can carry on from there. They stop if a file is missing, or if one that wasn't listed is in the way.

While any of a plan's moves is in effect, the shoot's top folder has a hidden *journal*, `.shootname-ID`, which every copy of the plan follows. Keep it with the photos for as long as you may want the old names back. `undo.sh` removes it. If it's lost, the scripts that did the renaming stop and say how to restore it. Do that before you run any other plan or copy.

### Undoing after a cull

If you've deleted photos since the renaming, `undo.sh` stops with 1 at the first that it misses. One command goes on without all of them:

    sh PLAN/undo.sh --skip-missing      # Done. Moves made: 3. Files missing: 1.

Every other file gets its original name, and the journal is removed. It still overwrites nothing and waits for later plans. If it's interrupted, run the same command again. The count is of the plan's files that are gone, over all those runs.

Any file that isn't where the plan left it is taken as deleted. So first put back those that you only moved or renamed, and connect any disk that has part of the shoot. `rename.sh` has no such option.

### Several plans for one shoot

You can apply a second plan on top of the first, if it was made from a new listing. The first one's scripts then stop until the second has been undone. If the two have no file or name in common, you can vouch for that, by the command that the script shows:

    sh PLAN/undo.sh --despite ./.shootname-ID

That lets just this run go past just that journal, and every other plan still waits.

A listing shows which renamings it follows by listing their journals. Unless it's carrying on from its own journal, `rename.sh` first checks that the top folder's `.shootname-*` files are exactly those in its listing. If they aren't, it names the ones that differ, changes nothing and exits with 1.

## Spelling extensions

If your lab takes only `.jpg`, say so in the script, after any `into` and before `name`:

    group all
    extension "jpg" for "jpeg", "jpe"
    extension "cr3"
    name "smith-{all.index:4}"

`.JPG`, `.jpeg` and `.JPE` become `.jpg`, `.CR3` becomes `.cr3`, and `.NEF` stays as it is. Sidecars follow, so `a.JPEG` and `a.JPEG.xmp` become `smith-0001.jpg` and `smith-0001.jpg.xmp`. Kept, pinned and hidden files aren't respelled, and `undo.sh` restores the old spellings. If two files of a shot would get one path, as `a.jpeg` and `a.jpg` would, the script is refused.

## A late card

One script can number a shoot, and later fit more photos in without renaming those that you've delivered. Save this as `smith.shoot`, outside the shoot's folder:

    shift 1h if camera == "Nikon"
    pin if matches(stem, "smith-*")
    group all
    group session split after 20m
    into session.home ?? all.home ?? "{session.number:2}"
    name all.slot ?? "smith-{all.index:4}"

**On the first day** nothing is pinned, so `home` and `slot` are missing, and the shots are numbered. List the files in `day1.csv`, and from the shoot's top folder run:

    shootname ../smith.shoot ../day1.csv --out ../day1    # Pinned files: 0.
    sh ../day1/rename.sh

That gives `01/smith-0001.CR3`, `01/smith-0002.NEF` and `02/smith-0003.CR3`, which you deliver.

**A week later,** copy the late card into the shoot, here as `fuji/`. Make a new listing, `day2.csv`, of the delivered files, the new ones and the first day's journal. Then look at the names:

    shootname ../smith.shoot ../day2.csv --names

    Time                 Old name                   New name                   Rule
    2026-06-20 09:00:00  fuji/F1.RAF                01/smith-0000_001.RAF      line 6
    2026-06-20 12:00:00  01/smith-0001.CR3          01/smith-0001.CR3          pinned
    2026-06-20 12:05:00  fuji/F2.RAF                01/smith-0001_001.RAF      line 6
    2026-06-20 12:06:00  fuji/F3.RAF                01/smith-0001_002.RAF      line 6
    2026-06-20 12:10:00  01/smith-0002.NEF          01/smith-0002.NEF          pinned
    2026-06-20 14:50:00  fuji/F4.RAF                02/smith-0002_001.RAF      line 6
    2026-06-20 15:00:00  02/smith-0003.CR3          02/smith-0003.CR3          pinned
    -                    .shootname-0123456789abcd  .shootname-0123456789abcd  kept
    Pinned files: 3.
    The plan renames 4 of 8 files in 4 moves.

Each new shot is named after the delivered one before it, and goes to its session's folder. If its session has nothing delivered, it goes beside the delivered shot before it, or else the one after. Check that `Pinned files` is the number that you delivered, since a mistyped condition would rename them. Then:

    shootname ../smith.shoot ../day2.csv --out ../day2
    sh ../day2/rename.sh

A third card works the same way. To restore the old names, run `day2/undo.sh` and then `day1/undo.sh`.

## Limits

Most of these give no warning, so read what `--names` shows before you rename.

### Times
- A `shift` that selects nothing, as with a mistyped camera, gives no warning.
- If the times' heading isn't known, as `EXIF:DateTimeOriginal` isn't, no shot has a time. Shots are then numbered by path, and every `shift` does nothing.
- Zones are ignored, since names use what the clock showed. On the night that the clocks go back, `02:10:00+01:00` is numbered before the earlier `02:50:00+02:00`.
- A companion that has a time but no camera can cancel a `shift` by camera that comes before `companions`, since the shot may take that file's time.

### Companions
- An edit such as `a-Edit.tif` is a shot of its own, and so is a second sidecar such as `b_01.CR3.xmp`.
- A sidecar that adds several extensions, such as `a.JPEG.out.pp3`, is a shot of its own too. If `companions` joins it to its photo, it keeps only `.pp3`.
- A sidecar whose raw file was culled doesn't follow the JPEG. `a.CR3.xmp` goes with `a.JPG` only if some `a.CR3` is listed.
- A sidecar that's made after a renaming isn't in the plan, so the undo can leave it beside another photo.

### Names
- A new name may hold `:` or `?`, which some disks refuse.
- `extension` changes only names, and doesn't convert a photo. `extension "jpg" for "heic"` gives a HEIC file that's called `.jpg`.
- Photos in hidden folders are renamed like any others. If `.Trashes/501/a.jpg` is listed, `into "all"` brings that deleted photo back.
- Running a script again can shuffle shots that have the same time, since ties go by path and `x-2.jpg` is before `x.jpg`.

### Late cards
- A slot may reuse the name of a file that you've deleted, since only the listed files are known.
- The delivered files' clocks are corrected again on each run. So `shift` by something that renaming doesn't change, such as the camera, and not by folder.
- Nothing fits before `smith-0000`, so an earlier shot gets the script refused. Start your numbers from 1.
- A copy of a delivered photo, such as `web/smith-0001.jpg`, is pinned too, and can draw late shots to its folder.

### The shell scripts
- They know files only by name. If you or another program have swapped two, even by following `rename.csv`, they still say "Done".
- A lost journal can't be waited for, or shown in a listing. Until it's restored, an earlier plan's `undo.sh` can give photos each other's names, and another copy's `rename.sh` would start again.
- Only the top folder's journals count. A plan that's run from another folder, such as the one above, isn't noticed, and the undo can then give photos each other's names.
- `rename.sh` checks only the journals' names, so it can't tell that a journal's row was added to an old listing.
- Nor can it tell that a listed plan was only partly applied or undone, then or now. Finish or undo an interrupted plan before you make a listing or start another.
- Links are treated as plain files. A link to a renamed photo dangles until the undo, and a folder that's also listed through a link can have a swap made twice.
- A `rename.sh` that was cut short, as by a bad copy, runs as far as it goes and exits with 0. If it's cut inside a name, the photo gets that part of the name.
- They never remove a folder, so emptied ones stay. On a disk that ignores case, a folder that exists keeps its spelling, whatever `into` gives.
- A saved plan keeps the scripts that it was saved with, so one from an older version may have no `--skip-missing`.

### Speed
- Planning takes time by the square if thousands of shots want one name, and share one of their folders but not another. That's some 13 s for 5,000 shots, and minutes for 20,000.
- It does so too if thousands of fallbacks start from different names and pass over the same taken ones, as `number(name) + attempt` can. That's up to 15 s for 6,000 shots.
- The shell scripts call `sync` before and after each move, to survive a power cut. That takes a few seconds for each thousand moves on Linux, and may take much more on a hard disk or on macOS.

## What's proved, and what's tested

In short, it's proved that the plan overwrites none of the listed files, that companions keep a common base name, and that the reverse restores every name. It's only tested that the names are those that your script asks for, and that the shell scripts carry the plan out.

The proofs begin once the listing and the script have been read, and end at the two lists of moves. Here, a file *stays* if it's kept or pinned. Its *suffix* is what follows its base name, such as `.JPG` or `.CR3.xmp`.

### Proved of every plan
- No move overwrites a listed file, and no two files get the same new path.
- The moves leave each file at the path that was chosen for it. The reverse restores every original path, with its exact spelling, and overwrites nothing either.
- No move, in either direction, takes a folder for a file or a file for a folder. That includes temporary names, and folders that have been emptied.
- No move, in either direction, touches a file that stays, or any other whose path doesn't change.
- A listed file whose own name begins with a dot is kept. No move gives a file such a name, even for a moment.
- Each listed file either stays or is in exactly one shot that the script names.
- The files of such a shot all get one base name. No other file in the same folder ends up with that base name, even one that stays.
- Each of those files keeps its own suffix. The extensions in it that the script lists get the script's spelling, and no other changes.
- Within such a shot, a sidecar's new name spells out its photo's, if its suffix extends the photo's, as `.JPEG.xmp` does `.JPEG`.
- If the first `companions` statement is `companions by folder, stem`, files with the same folder and stem get one base name, or all stay. That leaves out a hidden file with the stem of a visible one, which is only tested never to occur.

### Proved of single steps
- `companions` without `split after` joins the shots whose keys are equal and not missing. No step parts a shot.
- `keep` keeps a whole shot if its condition holds for any one of the files, and no later step undoes that.
- `pin` pins a whole shot in the same way, and no later `let`, `keep` or `group` undoes that.
- Sorting shots, for counters and collisions, puts them in order of their times. Shots with no time come last. In a tie, pinned shots come first, by name, and other ties keep their order. Which file gives a pinned shot its name, and how two names compare, are only tested.
- The one function that makes paths accepts none that's absolute or has an empty, `.` or `..` part. So no path leaves the shoot, except through a link.

It's only tested that a script runs these steps as it's written, that its keys and conditions get the right values, and that no other shots are joined, kept or pinned.

### Where the proofs stop
- They don't say that the chosen name and folder are those that the script asks for.
- Where a file's suffix begins is only tested, and the rules on companions, extensions and sidecars all rest on that. `a.JPEG.xmp` has the suffix `.JPEG.xmp` only if `a.JPEG` is listed. `a.JPEG.out.pp3` has just `.pp3`, so it doesn't follow that photo.
- They know only the listed files, and say nothing of a run that's refused or never ends.
- Comparing ASCII paths is proved to ignore case and nothing else. That it also ignores other letters' case, and how accents are encoded, is only tested. Real disks have their own tables.

### Checked on every run

The proofs rely on these checks, and there's no plan if one fails.
- The listed paths all differ, and none is a folder of another or of an `into`.
- The new paths within a shot differ, and no new name begins with a dot.
- No listed file is left out when the names are gathered.

Each slot is also checked against the pinned names on either side, though nothing is proved of that.

### Only tested
- The tests cover reading the listing and the script. That includes which spellings the `extension` statements list, that the default companions are by folder and stem, and the order that statements may come in.
- They cover operators, functions, clock corrections, pauses, groups and counters.
- Drawn words show that `==`, `!=` and `replace` ignore how accents are encoded. `slug` is tried on every emoji.
- Drawn shoots are compared with a separate model, src/model.tests. That checks which name and folder each file gets, when a script is refused, and that the order of the rows doesn't matter. The shoots have sidecars such as `a.CR3.xmp`, companions in other folders, hidden files, accents, respelled extensions, and names that are also folders'.
- `home` and `slot` are compared with another model, in src/runs.tests. Several drawn cards in a row, with tied times and in any folders, show that pinned names and slots sort in the order that the shots were taken.
- The tests check that a column or a variable can be called `pin` or `extension`.
- They check that planning finishes, with one temporary name for each cycle, and how the plan is printed and saved.

The shell scripts are only tested too, on real files, by these scripts in test/:

| Script | What it does |
|-|-|
| readme.sh, extensions.sh, late.sh | They follow this page's first example, its extensions and its late card. |
| apply.sh | It makes each move of one plan fail, and has either script finish. |
| drawn.sh | It kills the scripts of 60 drawn plans at drawn moments. |
| journal.sh | It loses, copies and damages the journal, and tries the check of the listed journals. |
| stacked.sh | It makes plans for one shoot at drawn moments, and runs them in drawn orders. |
| advice.sh | It follows the advice that the scripts give when they stop, in drawn orders. |
| cull.sh | It deletes photos between interrupted runs of 100 drawn plans. |
| power.sh | It cuts the power to a pretend disk at each step. |

### Neither proved nor tested

The shell scripts haven't been tried on a disk that ignores case, or after a real power cut. Surviving one depends on the disk honoring `sync`, and on `mv` if a move is between two disks.
