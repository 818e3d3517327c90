# Reviews

## 2027-01-08, at 62f59d9

I found three bugs. None overwrote or lost a file.

**What I tried,** with the built program:
- 500 drawn shoots with awkward names (quotes, `$(…)`, `*`, line breaks, accents), chains of sidecars, `keep`, `pin`, `into` and `extension`. 75 were refused. The other 425 were applied to real files and undone, by `sh` or `bash`. Every name came back, and each sidecar that added one extension to its photo's name still did.
- 12,000 damaged scripts, with no panic. The time formats against `date`, and the edges of numbers, durations and times.
- Listings with a BOM, CRLF, ragged rows, stray quotes and repeated headings. Input through links and pipes, and output to a full disk and to paths that exist.
- Stacked plans, with lost and restored journals, and with files deleted or swapped in between.
- 50,000 files with 400 columns (8 s), and thousands of collisions.

I didn't try a disk that ignores case, moves between disks, or a power cut.

### Bugs

**1. After a journal is restored as `undo.sh` advises, an earlier plan doesn't wait for it, and gives photos each other's names.**

Input: `a.jpg` is photo A and `b.jpg` is photo B. Both plans use `group all name "s-{all.index}"`.
1. Make `p1` from a listing with A at 12:00 and B at 13:00, and apply it.
2. Make `p2` from a new listing, with `p1`'s journal, `s-1.jpg` at 14:00 and `s-2.jpg` at 13:00. Copy it to `p2copy`, and apply `p2`, which swaps the two.
3. Remove `p2`'s journal, and run `p2copy/undo.sh`. It stops, and says "restore the record with: echo 3 > ./.shootname-ID". Do so.
4. Run `p1/undo.sh`.

Right answer: it stops, since README.md says that the first plan's scripts "stop until the second has been undone". It does stop before step 3, or if the journal is restored from `p2/progress`.

What it did: it printed "Done. Moves made: 2." and exited with 0. `a.jpg` is now photo B, and `b.jpg` is photo A. `p2copy/undo.sh` then stops with "./s-1.jpg is missing".

**2. Planning takes minutes if shots want one name, and share one of their folders but not the other.**

Input: shots `c/I0.CR3` and `c/I0.JPG`, `c/I1.CR3` and `c/I1.JPG`, and so on, 2 s apart, with:

    group burst split after 1s
    into if ext == "cr3" then "raw" else "jpeg/{burst.serial}"
    name "smith"
    fallback "{name}-{attempt}"

Right answer: a plan in seconds. With `"jpeg"` as the second folder, 20,000 shots take 0.4 s. NOTES.md warns of slow planning only for shots that start from different names, and these all start from one.

What it did: it took 13 s for 5,000 shots, 55 s for 10,000 and 160 s for 20,000.

**3. `slug` leaves an invisible character in the name, after an emoji such as ❤️.**

Input: `name slug(title)`, where the title is `Rings ❤️`. That heart is U+2764 U+FE0F, as phones type it. `☀️` goes wrong too.

Right answer: `rings.jpg`, since LANGUAGE.md says that `slug` gives the text's words. `Cake 🎂` gives `cake.jpg`.

What it did: it gave `rings-<U+FE0F>.jpg`, which looks like `rings-.jpg` but can't be typed, with no warning. `Ann ❤️ Bob` gives `ann-<U+FE0F>-bob.jpg`. A title of only `❤️` gives a name that looks like `.jpg`, where a bare U+2764 is refused as empty.

### For the owner to decide

These follow from limits that README.md, LANGUAGE.md or NOTES.md give. I tried each, and each could hurt.

1. **Sidecars that add more than one extension are parted from their photos, with no warning.** With `group all name "s-{all.index}"`, `a.JPEG` is renamed, while `a.JPEG.out.pp3` and `a.JPEG.supplemental-metadata.json` take numbers of their own. So does `b_01.CR3.xmp`, beside `b.CR3`. If `companions` joins the first to its photo, they become `s-1.jpg` and `s-1.pp3`. The ticket's "a sidecar that spelled out its photo's whole name still does" can be read as ruling that out. Should they follow, or at least get a warning?
2. **A lost journal can give photos each other's names, with "Done".** In bug 1, remove `p2`'s journal and go straight to `p1/undo.sh`, and the same happens. Or run `p2copy/rename.sh`, and it swaps the two back. `undo.sh` also says "Done" if you've swapped two files by hand. Should the scripts know a file by more than its name?
3. **One deleted photo blocks the rest of an undo.** `undo.sh` stops at it, with the shoot half restored, and doesn't say how to go on. Making an empty file of that name works. Culling after a renaming is common, so should it say so, or offer to skip the file?
4. **Photos in hidden folders are renamed like any others.** README.md asks for a listing with hidden files. If that takes in `.Trashes/501/a.jpg`, then `into "all"` brings the deleted photo back as `all/s-1.jpg`.
5. **Zones are ignored, even for the order.** On the night that the clocks go back, `02:10:00+01:00` is numbered before `02:50:00+02:00`, though it was taken 20 minutes later.
6. **Running a script again can shuffle shots with the same time.** With `name "x" fallback "{name}-{attempt}"`, the files `x.jpg`, `x-2.jpg` and `x-3.jpg` all change names, since `x-2.jpg` is first by path. So a burst's first frame becomes its last.
7. **A deleted slot's name goes to another photo.** With only `smith-0001.CR3` still listed, the next late shot is `smith-0001_001`, even if a photo was once delivered under that name.
8. **A fallback such as `"{number(name) + attempt}"` is slow,** as NOTES.md says. It took 10 s for 6,000 shots.

## 2027-01-08, at 25d7cc1

A second look at the same code, where the review above didn't look. I found two more bugs. Neither overwrote or lost a file.

**What I tried,** with the built program:
- 1,000 drawn shoots with shifts, nested groups and a `keep` between groups, against a model written from LANGUAGE.md. Every counter agreed.
- 1,000 drawn series of four cards, with many tied times. All 500 with README.md's script stayed in order. Of the 500 with `into camera`, 81 went out of order and 32 were refused (bug 2).
- On real files: three stacked plans, a shoot or a plan inside another shoot, linked files and folders, a plan cut short, and two plans' scripts started at once, over and over.
- Odd templates, formats, patterns and headings, and `slug` on other alphabets.
- Large shoots: 300,000 files (4 s), and 20,000 pins, non-ASCII paths, files in one shot or moves in one cycle (each under 1 s).

I didn't try a disk that ignores case, moves between disks, or a power cut either.

### Bugs

**1. Following the advice to remove a journal's first line frees every earlier plan, and one then gives photos each other's names.**

Input: `day2/a.jpg` is photo A and `day2/b.jpg` is photo B. Every plan uses `group all name "s-{all.index}"`, and lists one folder and the journals so far.
1. Apply `p1`, for `day1/x.jpg`.
2. Apply `p2`, with A at 12:00 and B at 13:00.
3. Apply `p3`, with `day2/s-1.jpg` at 14:00 and `day2/s-2.jpg` at 13:00, which swaps the two.
4. Run `p1/undo.sh`. It stops for `p2` and for `p3`, and says of each: "If the two plans have no file or name in common, you can remove that journal's first line instead." `p1` has nothing in common with either, so do that, and undo `p1`.
5. Run `p2/undo.sh`.

Right answer: it stops until `p3` has been undone, as README.md says, and as it does before step 4. The user only vouched for `p1`.

What it did: it printed "Done. Moves made: 2." and exited with 0. `day2/a.jpg` is now photo B, and `day2/b.jpg` is photo A. `p3/undo.sh` then stops with "./day2/s-1.jpg is missing". Unlike in the first bug above, no journal was lost.

**2. A late shot gets a slot in the wrong place, if two delivered shots have the same time and are in different folders.**

Input: this script, on both days.

    pin if matches(stem, "smith-*")
    group all
    into camera
    name all.slot ?? "smith-{all.index:4}"

On the first day, `card1/a.NEF` (Nikon) and `card2/b.CR3` (Canon) are both at 12:00:00, as is common with two shooters. They become `Nikon/smith-0001.NEF` and `Canon/smith-0002.CR3`. Then list those with a late Fuji shot.

| Late shot | Right answer | What it gave, with no warning |
|-|-|-|
| at 12:05 | `smith-0002_001` | `smith-0001_001`, which sorts before a photo from 12:00 |
| at 11:00 | `smith-0000_001` | `smith-0001_001`, which sorts after a photo from 12:00 |
| both | both of those | a refusal, since both want `smith-0001_001` |

Why: the program numbered the delivered shots itself, in the order that they were taken, so the slots should keep that order. That's rule 5 in NOTES.md, and a "must hold" of the late-card ticket (226a50c). The answers do follow NOTES.md's "Shots with the same time go by path", so those rules conflict here.

### For the owner to decide

I tried each of these. They follow from the documented rules and limits, but could hurt, and only the last gives any message.

1. **A shoot inside another isn't protected by its journal.** Rename in `smith/`. Then, from the folder above, apply a plan that swaps two of those files, with `smith/.shootname-ID` in its listing. The first plan's `undo.sh` says "Done", and the photos have each other's names. Should a listed journal in a subfolder get a warning?
2. **A sidecar that's made after a renaming can end up with another photo.** A plan swaps `1.CR3` and `2.CR3`, and an editor then writes `1.xmp`. After `undo.sh` says "Done", those edits are beside the other photo.
3. **A copy of a delivered photo is pinned too, and draws late shots to it.** With README.md's script and an export `web/smith-0001.jpg`, the next late raw file goes to `web/`, and not to `01/`.
4. **A companion with a time but no camera cancels a `shift`** that comes before `companions`, as in example/wedding.shoot. With `a.NEF` from the Nikon and an `a.JPG` whose camera is blank, the shot stays an hour early. With no `companions` statement, it's shifted.
5. **If the times' heading isn't known, shots are numbered by path.** With `EXIF:DateTimeOriginal`, as ExifTool's `-G` writes it, and `group all`, no shot has a time and every `shift` does nothing. Should a listing with no time column get a warning?
6. **A sidecar whose raw file was culled is left behind by its JPEG.** With `keep if missing(time)`, `x/a.JPG` is renamed and `x/a.CR3.xmp` isn't. It does follow if an unrelated `y/a.CR3` is listed.
7. **Links are treated as plain files.** A listed link to a photo is left dangling until the undo. If a folder is listed both directly and through a link, a swap can be made twice, and `rename.sh` says "Done" with nothing changed.
8. **A `rename.sh` that was cut short, as by a bad copy, runs as far as it goes and exits with 0.** Cut inside `./s-1.jpg`, it renamed the photo to `s-`. `undo.sh` then stops with "./s-1.jpg is missing".
