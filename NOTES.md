# Notes

## Open questions
- Should a listing be able to hold two paths that differ only by case, such as `a.jpg` and `A.jpg`? It's refused for now. The reverse plan would have to put one beside the other, which overwrites a file on a disk that ignores case.
- When several shots want one name, should all of them take the fallback? For now the earliest keeps the name, and only the others fall back.

## Rules that must always hold
1. No move overwrites one of my files, even where two names differ only by case.
2. The plan leaves every file under the name that my script gave it, and none under a temporary name.
3. Applying the plan and then its reverse restores every original name exactly.
4. Companion files keep a common base name, and unrelated files in a folder never come to share one.
5. My shots are numbered in the order that they were taken, by the corrected clocks, however the listing is ordered.
6. If my script can't give every file a name of its own, I'm told why, and get no plan at all.
