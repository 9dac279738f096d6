# Notes

## Open questions
None.

## Rules that must always hold
1. No notice is missed or made up: the hits are exactly those of scanning every byte, whichever sections were skipped.
2. A component is credited with exactly the hits that lie wholly inside one of its sections. A hit that straddles a section boundary counts for no component, and is still listed.
3. A component's count is the number of hits listed for it, and it's listed as having no notice exactly when that's zero. With `--notices`, each of those hits lies in exactly one passage, whether a notice or a fragment.
4. An image whose sections overlap or run past its end gets no report. Every offending entry is named, and no innocent one.
5. No image, however damaged, crashes the tool.
6. Every passage is the image's own bytes, from within one section of the component that it's listed for, and its offset is printed exactly once on that component's lines.
7. With `--ignore-case`, retyping any of the list's letters from A to Z in the other case changes no offset and no count.
8. A report is never made from parts of two builds, or of two marker lists, so far as the change can be noticed.
9. No marker is a single byte or a blank line.

## Other rules

### The image
- The table may be in any order, and may be empty.
- An empty section overlaps nothing and makes no boundary, but its component is reported. It's rejected only if its offset is past the end of the image.
- An entry that overlaps several others is named with at least one of them, and not with every one.
- A hit that's partly in a section and partly in padding straddles a boundary.
- A file that's only appended to or touched while it's being read counts as changed, whether it's the image or the list. One that's only renamed, removed or given other permissions doesn't.

### The marker list
- A line is blank if it has only ASCII white space, no-break spaces (U+00A0) and zero-width spaces (U+200B), in UTF-8. A marker needn't be UTF-8.
- A list may begin with a UTF-8 byte order mark. It has no escapes or comments, so a marker may begin with `#`.
- A list with several faults is refused for the first of these: a UTF-16 byte order mark at its start, a NUL at either end of any line, a stray character, a marker of one byte, and its size. The first line that has a stray character decides, and in that line a CR comes before a byte order mark, and that before a Ctrl-Z.
- A list is always read as bytes. So one line of UTF-16, with no line ending, byte order mark or outer NUL, may not be the marker that it seems: a byte 0A splits it, a 0D or a 1A can get it refused, and `--ignore-case` folds any byte that's a letter from A to Z, even if it's half of a character.
- The limit on the search tables is the same with `--ignore-case`, but the tables are smaller, so a somewhat longer list fits.

### The report
- Warnings change neither the report nor the exit code. They're printed after it, and only if all of it was written, so there are none with exit code 3 or 141.
- The control characters of a marker or a passage, tabs included, and any bytes that aren't UTF-8 are shown as `\xNN`.
- A passage has its hit's own bytes, whatever they are. The text on either side is tabs, printable ASCII, and whole valid UTF-8 characters from U+00A0 up.
- A passage never adds part of a character. So if a hit begins or ends inside one, as a Latin-1 `© 2020` does in a UTF-8 `© 2020`, its passage stops on that side, with no `...`.
- `...` goes before or after a passage's quotes if a whole text character of the same section is next to it on that side.
- Passages that only touch stay apart, and those that differ only in their dots or their case don't share a line.
- A straddling or outside hit has no passage and is counted in none, though its bytes may show in another hit's.
- A shared line has the sum of its passages' hits, and their offsets lowest first. Lines are in order of component id, and then of their lowest offset.
- `--shortest` needs `--notices`, or the exit code is 2. If it's repeated, only its last N is read.
