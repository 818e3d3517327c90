# Notes

## Open questions
None.

## Rules that must always hold
1. No move overwrites one of my files, even where two names differ only by case, or takes a file for a folder or a folder for a file.
2. The plan leaves every file under the name that my script gave it, and none under a temporary name.
3. Applying the plan and then its reverse restores every original name exactly. If I go on without deleted photos, that holds of every photo that remains.
4. Companion files keep a common base name, and unrelated files in a folder never come to share one.
5. My shots are numbered in the order that they were taken, by the corrected clocks, however the listing is ordered.
6. If my script can't give every file a name of its own, I'm told why, and get no plan at all.
7. If my `keep` or my `pin` holds for any file of a shot, the whole shot stays where it is.
8. No plan moves a file whose name begins with a dot, or gives a file such a name.
9. If a group's pinned names all differ, and never sort against their corrected times, its pinned names and slots together don't either, whatever their folders.
10. No extension changes unless an `extension` statement lists it.
11. Within a shot, a sidecar that spelled out its photo's whole name, by adding one extension to it, still does.
12. `undo.sh` never says that it's done because it has no record of the renaming.
13. `rename.sh` never starts while the names of the shoot's journals differ from those that my listing showed.
14. Following a script's advice never frees an earlier plan that I didn't vouch for.

## Other rules
These aren't in SPEC.md, README.md or LANGUAGE.md.

### The listing
- A listed path can't be absolute, have `.`, `..` or an empty part, be a folder of another, or differ from another only by case. A leading `./` is dropped.
- Headings ignore case, and cells are trimmed, except for the path.
- Exif's `0000:00:00 00:00:00` is no time, even with a fraction or a zone. So is a cell of only spaces and colons, but a partly blank time is refused.
- A suffix is the last extension. It takes in an earlier one too if the rest is another listed file's name, as `a.CR3.xmp` does when `a.CR3` is listed. Any other extension is part of the stem, so `extension` doesn't respell it, and a new base name replaces it.

### Text and variables
- Variables ignore case, and so do the keys after `by`.
- Wherever case is ignored, so is the encoding of accents, and `i`, `I`, `ı` and `İ` are one letter.
- A variable, a group or a column can be called `pin` or `extension`.
- In a script with no `pin`, `group card` doesn't hide a column such as `card.slot` or `card.home`. With a `pin` it does, as it always hides `card.index`.
- `replace` doesn't find an accent without its letter, `ê` inside `ệ`, or part of a Korean syllable.
- `slug` keeps a keycap's digit, and the letter in `ℹ️`. It drops every variation selector, even one after a letter, without parting the word.
- A missing value is an error in `name`, `into` or the amount of a `shift`. A fallback that needs one is skipped.

### Shots and groups
- A missing key makes no companions, but in a group the shots that lack it go together.
- Under `companions … split after`, a file with no time joins the only shot that has its keys. If there are several, that's an error.
- A shot's files are in the order that `companions` joined them, which decides the first that meets a `pin`. So a sidecar is after the files that it was joined with, but may be before those that a later `companions` adds.
- A shot with no time is an error for a group with `split after`.
- Paths sort with their numbers by value. Paths and pinned names that differ only in leading zeros then go by their characters, so `x-01` is before `x-1` and no slot fits between them.
- A pinned shot that a later `keep` holds for is kept. It has the rule `kept`, isn't among the `Pinned files`, and gives no `home` or `slot` in the groups after that `keep`.

### New names
- A new name can't be empty, `.` or `..`, have a slash or a control character, or be over the 255 bytes that disks allow, with its suffix as it's respelled.
- A name that a folder has is a collision. A new folder's name may begin with a dot, but it can't have the path of a listed file, even one that moves away.
- A fallback gives up when a name comes up twice. Shots that start from the same fallback name in the same folders share one count of `attempt`.
- A change of case goes through a temporary name, as a swap does. That's `shootname-N.tmp`, beside the file.

### What's printed
- In `--names`, all ties go by path, even those of pinned shots.
- There's a warning if files with the same folder and stem get different base names.
- The line `Pinned files` is only printed if there's a plan. Its number has commas, as the totals do.

### The shell scripts
- Any file in the top folder whose name begins with `.shootname-` counts as a journal, and each `--out` makes a plan with one of its own, even from the same inputs.
- A plan that's in effect waits for every journal that its listing didn't show, unless that file is empty. So if a journal is restored after a later plan was made without it, each waits for the other. Undo the later one first, with `--despite`.
- With no journal, the scripts go by the plan's file `progress`, since names alone can't show whether a swap was made:
  - If it says that moves are in effect, both stop.
  - If it says that the plan was undone, `undo.sh` exits with 0, but says "Nothing was moved" and not "Done".
  - If it's missing too, `undo.sh` stops with 1, and `rename.sh` starts from the beginning.
- A script only says "Done" if every path that its moves end at exists, even if it had none left to make. `--skip-missing` counts those that don't, and a second `undo.sh` without it stops at one of them.
- With `--skip-missing`, a new file that has a deleted photo's original name is left alone, and the photo counts as missing. One that has its temporary name is in the way.
- If a move was interrupted and both of its paths exist, the scripts stop and say which may be the unfinished copy. They never remove it.
- Only one script runs in a shoot at a time, whichever plan it's from.
- The scripts stop with 1 at an option that they don't know.
