# Notes

## Open questions
None.

## Rules that must always hold
1. No move overwrites one of my files, even where two names differ only by case, or takes a file for a folder or a folder for a file.
2. The plan leaves every file under the name that my script gave it, and none under a temporary name.
3. Applying the plan and then its reverse restores every original name exactly.
4. Companion files keep a common base name, and unrelated files in a folder never come to share one.
5. My shots are numbered in the order that they were taken, by the corrected clocks, however the listing is ordered.
6. If my script can't give every file a name of its own, I'm told why, and get no plan at all.
7. If my `keep` holds for any file of a shot, the whole shot stays where it is.
8. `undo.sh` never says that it's done because it has no record of the renaming.
9. No plan moves a file whose name begins with a dot, or gives a file such a name.
10. `rename.sh` never starts while the names of the shoot's journals differ from those that my listing showed. It compares only their names, with the limits that README.md gives.
11. No plan moves any file of a pinned shot.
12. If a group's pinned names all differ, and never sort against their corrected times, its pinned names and slots together don't either, whatever their folders.
13. Every script that worked before there was a `pin` gives the same plan, even one with a column or a variable called `pin`, unless its slugs had invisible characters or keycaps.
14. No extension changes unless an `extension` statement lists it.
15. Within a shot, a sidecar that spelled out its photo's whole name still does.
16. Following a script's advice never frees an earlier plan that I didn't vouch for.
17. Going on without deleted photos gives every remaining photo its own original name.

## Other rules
LANGUAGE.md gives the script's rules. These are in neither it nor README.md.
- A listed path can't be absolute, have `.`, `..` or an empty part, or be a folder of another. A leading `./` is dropped.
- Listed paths that differ only by case, such as `a.jpg` and `A.jpg`, are refused.
- Wherever case is ignored, so is the encoding of accents, and `i`, `I`, `ı` and `İ` are one letter.
- `replace` doesn't find an accent without its letter, `ê` inside `ệ`, or part of a Korean syllable.
- `slug` keeps a keycap's digit, and the letter in `ℹ️`. It drops every variation selector, even one after a letter, without parting the word.
- A zone after a time is ignored, since names use what the clock showed. Exif's `0000:00:00 00:00:00` is no time, even with a fraction or a zone. So is a cell of only spaces and colons, but a partly blank time is refused.
- Headings and variables ignore case. So do the keys after `by`, but `==` doesn't. Cells are trimmed, except for the path.
- A suffix is the last extension. It takes in an earlier one too if the rest is another listed file's name, as `a.CR3.xmp` does when `a.CR3` is listed. `a.CR3.out.pp3` is a shot of its own.
- A sidecar spells out its photo's name if it adds one extension to it. In `a.JPEG.out.pp3`, or in `a.JPEG.xmp` with no `a.JPEG` listed, `JPEG` is part of the stem, so `extension` doesn't respell it. If `companions` joins such a file to a photo's shot, that whole stem is replaced, as rule 13 needs.
- `extension`, like `pin`, can be the name of a variable or a group.
- Where ties go by path, numbers are compared by value. In `--names` all ties do, even those of pinned shots. Shots with no time come last, and are an error for a group with `split after`.
- Names that differ only in leading zeros aren't equal for `slot`. As paths do, they then go by their characters, so `x-01` is before `x-1` and no slot fits between them.
- A shot's files are in the order that `companions` joined them, which decides the first that meets a `pin`. So a sidecar is after the files that it was joined with, but may be before those that a later `companions` adds.
- A pinned shot that a later `keep` holds for is kept. It has the rule `kept`, isn't among the `Pinned files`, and gives no `home` or `slot` in the groups after that `keep`.
- In a script with no `pin`, a column with a heading such as `card.slot` or `card.home` isn't hidden by `group card`. With a `pin` it is, as `card.index` always is.
- The line `Pinned files` comes before the totals, and only if there's a plan. Its number has commas, as theirs do.
- A missing key makes no companions, but in a group the shots that lack it go together.
- Under `companions … split after`, a file with no time joins the only shot that has its keys. If there are several, that's an error.
- There's a warning if files with the same folder and stem get different base names.
- Two companions with the same new suffix can't go to one folder. So if `jpeg` is respelled as `jpg`, a shot with both `a.jpeg` and `a.jpg` gets the script refused, unless `into` parts them or they're kept.
- A missing value is an error in `name`, `into` or the amount of a `shift`. A fallback that needs one is skipped.
- A fallback gives up when a name comes up twice. Shots that start from the same fallback name in the same folders share one count of `attempt`.
- A new name can't be empty, `.` or `..`, have a slash or a control character, or be over the 255 bytes that disks allow, with its suffix as it's respelled.
- A folder's name may begin with a dot, in the listing or in `into`. The files in it are renamed like any others.
- A name that a folder has is a collision. A new folder can't have the path of a listed file, even one that moves away.
- A change of case goes through a temporary name, as a swap does. That's `shootname-N.tmp`, beside the file.
- `undo.sh` stops with 1 if nothing records that `rename.sh` has run, since names alone can't show whether a swap was made.
- A second `undo.sh` exits with 0, but says "Nothing was moved" and not "Done", since another copy may have renamed the files and lost its journal.
- A shell script only says "Done" if every path that its moves end at exists, even if it had none left to make. With `--skip-missing`, it counts those that don't.
- With `--skip-missing`, a new file that has a deleted photo's original name is left alone, and the photo counts as missing. One that has its temporary name is in the way.
- After an undo without deleted photos, a second `undo.sh` stops at one of them, unless it too has `--skip-missing`.
- If a move was interrupted and both of its paths exist, the scripts stop and say which may be the unfinished copy. They never remove it.
- If the journal is missing and the plan's `progress` says that moves are in effect, both scripts stop. If both files are missing, `rename.sh` starts from the beginning, so a plan that only swaps names is applied again.
- Any file in the top folder whose name begins with `.shootname-` counts as a journal. One in another folder is only a hidden file.
- Each `--out` makes a plan with a journal of its own, even from the same script and listing.
- Only one shell script runs in a shoot at a time, whichever plan it's from.
- A plan that's in effect waits for every journal that its listing didn't show, unless that file is empty.
- If a journal is restored after a later plan was made without it, nothing shows which came first, so each waits for the other. Undo the later one first, with `--despite`.
- The shell scripts stop with 1 at an option that they don't know.
- A fallback tries one `attempt` at a time. If thousands of shots start from different names and pass over the same taken ones, as with `number(name) + attempt`, planning takes time by the square: some 15 s for 6,000.
- The shell scripts call `sync` before and after each move, to survive a power cut. On Linux that takes a few seconds for each thousand moves, and it may be much more on a hard disk or on macOS.
- On a disk that ignores case, a folder that exists keeps its spelling, whatever `into` gives.
- Neither shell script removes a folder, so emptied ones stay.
