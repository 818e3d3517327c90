# The renaming language

A script works on *shots*. A shot is a file together with its companions, such as a raw file, its JPEG and its sidecar. Each statement is applied to the whole collection before the next starts. Line breaks mean nothing, and `#` starts a comment.

A file whose own name begins with a dot, such as `.DS_Store` or `._a.CR3`, is *hidden*. It's always kept, in any folder, and no statement sees it. So it's never joined or counted, and needs no time.

## Statements

They come in three stages, in this order. `let NAME = VALUE` can go anywhere in the first two, and works out a value for each shot at that point.

### 1. Correct the clocks and find companions

`shift DURATION [if CONDITION]` adds to `time`. Shifts add up.

    shift -1h if camera == "Nikon Z6"
    shift 2026-06-20 12:00:00 - 2026-06-20 12:02:13    # The true time, less what the clock showed.
    shift (2026-06-20 12:00:00 - time) / 3600          # A clock that gains a second an hour.

`companions by KEY, … [split after DURATION]` joins the shots whose keys are equal. With `split after`, a longer pause keeps them apart. A script that has no such statement starts with `companions by folder, stem`. Each further statement joins more:

    companions by folder, stem                  # Each sidecar joins its raw file,
    companions by camera, stem split after 2s   # and both join the JPEG in another folder.

A shot takes each of its values from the first of the joined shots, by path, that has one. Sidecars, such as `.xmp`, `.aae` and `.dop` files, come last.

### 2. Choose and count

`keep if CONDITION` leaves a shot as it is, if the condition holds for any of its files. Later groups don't count it, and no other shot can have its name. Here each file has its own `path`, `folder`, `stem` and `ext`, and a column is the file's own cell, or the shot's value where that cell is blank. So `keep if rating == "5"` finds a 5 in a sidecar, whatever the raw file says. `time`, counters and `let` values are the shot's, and so are columns in every statement but this and `pin`.

`pin if CONDITION` leaves a shot where it is too, and no other shot can have its name. It sees files as `keep` does, and one file pins its whole shot. But groups count a pinned shot, at its corrected time, and `let` and a later `keep` see it. `into`, `name` and `fallback` aren't worked out for it. A script may have one `pin`, before any `group`.

`group NAME [in GROUP] [by KEY, …] [split after DURATION]` divides the shots by their keys, and at each pause that's longer than the duration. With none of those, the whole shoot is one group.

    group all
    group session split after 20m
    group burst in session by camera split after 1s

Counters start at 1, and follow the corrected times. Among shots with the same time, or with none, the pinned ones come first, in the order of their names, as names sort for `slot`. Other ties go by path.

| After `group burst in session` | Is |
|-|-|
| `burst.number` | which burst of its session this is |
| `burst.serial` | which burst of the whole shoot this is |
| `burst.index` | which shot of the burst this is |
| `burst.size` | how many shots the burst has |
| `burst.start` | the time of its first shot |
| `burst.home` | the folder of the pinned shot that this one is next to |
| `burst.slot` | a name that sorts between those of the pinned shots around this one |

`home` and `slot` are missing for a pinned shot, and where the shot's own group has none pinned. Otherwise, call the nearest pinned shot before this one in its group's order A, and the nearest after it B. The group's shots with the same A and B are a *run*. A pinned shot's name and folder are the stem and folder of its first file that meets the condition.

`home` is A's folder, or B's if there's no A.

`slot` is a prefix, then `_`, then the shot's place in its run, from 1, padded to three digits. The prefix is the first of these with which the whole run sorts after A's name and before B's:
1. A's name. So after `smith-0412` come `smith-0412_001` and `smith-0412_002`.
2. B's name with its last run of digits lowered by one, at the same width. So before `smith-0001` comes `smith-0000_001`, and between `smith-0412` and `smith-0412_001` comes `smith-0412_000_001`. Zero can't be lowered.

Names sort here ignoring case, and with numbers by value. An absent A or B sets no bound. Nor does a B whose name doesn't sort after A's, as where numbering starts again.

If neither prefix fits, working out that shot's `slot` refuses the script, naming B's file. It isn't missing, so `??` doesn't pass over it. A script that never works it out isn't refused. A slot that's used as a name collides and falls back like any other name.

### 3. Name

`into TEXT` gives each file's folder, from the shoot's top. Without it, files stay in their folders.

`extension NEW [for OLD, …]` spells an extension exactly as NEW, if it equals NEW or any OLD, ignoring case. There may be any number, after any `into` and before `name`.

    extension "jpg" for "jpeg", "jpe"   # .JPG, .jpeg and .JPE become .jpg
    extension "cr3"                     # .CR3 becomes .cr3

It applies to every extension in the suffix of each file that the script names, so the sidecar of `a.JPEG` goes from `.JPEG.xmp` to `.jpg.xmp`. Nothing in a base name is respelled, and `ext` is still the listed extension everywhere. NEW and each OLD are plain quoted texts of ASCII letters and digits, and each may appear only once among these statements, ignoring case.

`name TEXT` gives the shot's base name, and every script needs one. Each file keeps its own suffix, such as `.JPG` or `.CR3.xmp`, apart from what `extension` respells. A base name can't begin with a dot, even from a fallback, since that would hide the photo.

`fallback TEXT` is for the shots whose names collided, and there may be any number. Two names in one folder collide if they're equal apart from case and suffix. The earliest shot gets the name, and the others try the next fallback. In a fallback, `name` is the name that the shot first wanted, and `attempt` counts up from 2 until the result is free.

    into if ext == "jpg" then "jpeg" else "raw"
    name "{time:%H%M%S}"
    fallback "{name}-{slug(camera)}"
    fallback "{name}-{attempt}"

## Values

| Kind | Written as |
|-|-|
| text | `"party"`, with `\"`, `\{` and `\\` for those characters |
| whole number | `12` |
| time | `2026-06-20 14:03:22` |
| duration | `1h30m`, `0.5s`, `200ms`, `1d` |
| condition | `ext == "jpg"` |

Text can hold any expression in braces. `{session.index:3}` pads a number to three digits, and `{time:%Y-%m-%d_%H%M%S}` formats a time as strftime does.

Every shot has `time`, `path`, `folder` (`.` at the top), `stem` and `ext` (the last extension, in lower case). The last four are those of its first file, except in `keep`, `pin` and `into`, which look at each file's. Each column of the listing is text, under its heading. If that isn't a plain word, or has another meaning, write `column("Focal Length")`.

The operators, from the loosest, are `or`, `and`, `not`, `== != < <= > >=`, `??`, `+ -` and `* / %`. Division rounds down. To choose, write `if CONDITION then A else B`.

An accented letter can be one character or several, and a listing from a Mac may differ in that from what you type. `==`, `!=` and `replace` take every encoding as the same, though case matters. `replace` doesn't find a plain `e` inside an `é`, and text that it doesn't replace keeps its encoding.

A blank cell is *missing*, and so is anything that's worked out from it. `a ?? b` is `b` if `a` is missing. Of the comparisons, only `!=` holds of a missing value.

| Function | Gives |
|-|-|
| `missing(value)` | whether it's missing |
| `matches(text, "dsc*")` | whether it fits a pattern with `*` and `?`, ignoring case |
| `lower(text)`, `upper(text)` | the text in that case |
| `slug(text)` | its words in lower case, joined by hyphens, without emoji or invisible characters |
| `replace(text, from, to)` | the text with each `from` replaced |
| `digits(text)` | its last run of digits, such as a frame number |
| `number(text)` | the whole number that it spells, or else a missing value |
| `letters(number)` | a for 1, z for 26, aa for 27 |
| `pad(number, width)`, `format(time, pattern)` | the same as the formats in braces |
