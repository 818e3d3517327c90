# Reviews

## 2027-01-08, at 62f59d9

I found three bugs. None overwrote or lost a file.

**What I tried,** with the built program:
- 500 drawn shoots with awkward names (quotes, `$(…)`, `*`, line breaks, accents), chains of sidecars, `keep`, `pin`, `into` and `extension`. 75 were refused. The other 425 were applied to real files and undone, by `sh` or `bash`. Every name came back, and each sidecar that added one extension to its photo's name still did.
- 12,000 damaged scripts, with no panic. The time formats against `date`, and the edges of numbers, durations and times.
- Listings with a BOM, CRLF, ragged rows, stray quotes and repeated headings. Input through links and pipes, and output to a full disk and to paths that exist.
- Stacked plans, with lost and restored journals, and with files deleted or swapped in between.
- 50,000 files with 400 columns (8 s), and thousands of collisions.

I didn't try a disk that ignores case, moves between disks, or a power cut.

### Bugs

**1. After a journal is restored as `undo.sh` advises, an earlier plan doesn't wait for it, and gives photos each other's names.**

Input: `a.jpg` is photo A and `b.jpg` is photo B. Both plans use `group all name "s-{all.index}"`.
1. Make `p1` from a listing with A at 12:00 and B at 13:00, and apply it.
2. Make `p2` from a new listing, with `p1`'s journal, `s-1.jpg` at 14:00 and `s-2.jpg` at 13:00. Copy it to `p2copy`, and apply `p2`, which swaps the two.
3. Remove `p2`'s journal, and run `p2copy/undo.sh`. It stops, and says "restore the record with: echo 3 > ./.shootname-ID". Do so.
4. Run `p1/undo.sh`.

Right answer: it stops, since README.md says that the first plan's scripts "stop until the second has been undone". It does stop before step 3, or if the journal is restored from `p2/progress`.

What it did: it printed "Done. Moves made: 2." and exited with 0. `a.jpg` is now photo B, and `b.jpg` is photo A. `p2copy/undo.sh` then stops with "./s-1.jpg is missing".

**2. Planning takes minutes if shots want one name, and share one of their folders but not the other.**

Input: shots `c/I0.CR3` and `c/I0.JPG`, `c/I1.CR3` and `c/I1.JPG`, and so on, 2 s apart, with:

    group burst split after 1s
    into if ext == "cr3" then "raw" else "jpeg/{burst.serial}"
    name "smith"
    fallback "{name}-{attempt}"

Right answer: a plan in seconds. With `"jpeg"` as the second folder, 20,000 shots take 0.4 s. NOTES.md warns of slow planning only for shots that start from different names, and these all start from one.

What it did: it took 13 s for 5,000 shots, 55 s for 10,000 and 160 s for 20,000.

**3. `slug` leaves an invisible character in the name, after an emoji such as ❤️.**

Input: `name slug(title)`, where the title is `Rings ❤️`. That heart is U+2764 U+FE0F, as phones type it. `☀️` goes wrong too.

Right answer: `rings.jpg`, since LANGUAGE.md says that `slug` gives the text's words. `Cake 🎂` gives `cake.jpg`.

What it did: it gave `rings-<U+FE0F>.jpg`, which looks like `rings-.jpg` but can't be typed, with no warning. `Ann ❤️ Bob` gives `ann-<U+FE0F>-bob.jpg`. A title of only `❤️` gives a name that looks like `.jpg`, where a bare U+2764 is refused as empty.

### For the owner to decide

These follow from limits that README.md, LANGUAGE.md or NOTES.md give. I tried each, and each could hurt.

1. **Sidecars that add more than one extension are parted from their photos, with no warning.** With `group all name "s-{all.index}"`, `a.JPEG` is renamed, while `a.JPEG.out.pp3` and `a.JPEG.supplemental-metadata.json` take numbers of their own. So does `b_01.CR3.xmp`, beside `b.CR3`. If `companions` joins the first to its photo, they become `s-1.jpg` and `s-1.pp3`. The ticket's "a sidecar that spelled out its photo's whole name still does" can be read as ruling that out. Should they follow, or at least get a warning?
2. **A lost journal can give photos each other's names, with "Done".** In bug 1, remove `p2`'s journal and go straight to `p1/undo.sh`, and the same happens. Or run `p2copy/rename.sh`, and it swaps the two back. `undo.sh` also says "Done" if you've swapped two files by hand. Should the scripts know a file by more than its name?
3. **One deleted photo blocks the rest of an undo.** `undo.sh` stops at it, with the shoot half restored, and doesn't say how to go on. Making an empty file of that name works. Culling after a renaming is common, so should it say so, or offer to skip the file?
4. **Photos in hidden folders are renamed like any others.** README.md asks for a listing with hidden files. If that takes in `.Trashes/501/a.jpg`, then `into "all"` brings the deleted photo back as `all/s-1.jpg`.
5. **Zones are ignored, even for the order.** On the night that the clocks go back, `02:10:00+01:00` is numbered before `02:50:00+02:00`, though it was taken 20 minutes later.
6. **Running a script again can shuffle shots with the same time.** With `name "x" fallback "{name}-{attempt}"`, the files `x.jpg`, `x-2.jpg` and `x-3.jpg` all change names, since `x-2.jpg` is first by path. So a burst's first frame becomes its last.
7. **A deleted slot's name goes to another photo.** With only `smith-0001.CR3` still listed, the next late shot is `smith-0001_001`, even if a photo was once delivered under that name.
8. **A fallback such as `"{number(name) + attempt}"` is slow,** as NOTES.md says. It took 10 s for 6,000 shots.
