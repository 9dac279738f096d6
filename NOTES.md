# Notes

## Open questions
None.

## Rules that must always hold
1. No notice is missed or made up: the hits are exactly those of scanning every byte, whichever sections were skipped.
2. A component is credited only with hits that lie wholly inside one of its sections, and with all of those.
3. A hit that straddles a section boundary counts for no component, and is still listed.
4. A component's count is the number of hits listed for it, those in fragments included, and it's listed as having no notice exactly when that's zero.
5. An image whose sections overlap or run past its end gets no report. Every offending entry is named, and no innocent one.
6. No image, however damaged, crashes the tool.
7. Every passage is the image's own bytes, from within one section of the component that it's listed for.
8. Every credited hit lies in exactly one passage, so a component's hits under notices and fragments add up to its count.
9. A report without `--notices` shows nothing of passages: it lists each hit, in the five blocks that README.md shows.
10. With `--ignore-case`, retyping any of the list's letters from A to Z in the other case changes no offset and no count.
11. Without `--ignore-case`, a marker matches only its own bytes, and markers that differ in case are different markers.
12. A report is never made from parts of two builds, or of two marker lists, so far as the change can be noticed.
13. No marker is a single byte or a blank line.
14. With `--notices`, every passage's offset is printed exactly once on its component's lines.

## Other rules
- A section that starts inside the header or the table is rejected too.
- The table may be in any order, and may be empty.
- An empty section overlaps nothing and makes no boundary, but its component is reported. It's rejected only if its offset is past the end of the image.
- A hit that crosses between two sections of the same component still counts for none, and so does one that's partly in padding.
- A hit that's outside every section counts for none, and is listed under a heading of its own.
- A file that's only appended to or touched while it's being read counts as changed too. One that's only renamed, removed or given other permissions doesn't.
- A component with no notice, or with only fragments, leaves the exit code 0.
- With `--ignore-case`, each letter from A to Z in a marker matches that letter in either case, and every other byte matches only itself. That goes by bytes, so it also covers the letters of a UTF-16 marker.
- With `--ignore-case`, markers that differ only in the case of those letters are repeats. The first keeps its spelling and its place in the list.
- A line that lists a hit spells it as the list does, whatever its case in the image. A passage keeps the image's case, so passages that differ in case don't share a line.
- A short marker of two bytes or more is searched for as listed, with no warning.
- Warnings are printed after the report, and only if all of it was written. So there are none with exit code 3 or 141.
- A list is refused for a marker of one byte only if there's no other reason to refuse it, apart from its size.
- An entry that overlaps several others is named with at least one of them, and not with every one.
- A marker list is refused if it has no markers or begins with a UTF-16 byte order mark, since it would make every component seem to lack a notice. So is one whose search tables would pass 4 GB, which takes megabytes of markers. The limit is the same with `--ignore-case`, but the tables are smaller, so a somewhat longer list fits.
- A marker list may have CR LF line endings, and may begin with a UTF-8 byte order mark. It's refused if any other CR, or any other byte order mark of UTF-8 or UTF-16, would be part of a marker. It has no escapes or comments, so a marker may begin with `#`.
- A UTF-16 list is accepted, and read as its bytes, if it's a single line with no line ending, byte order mark or outer NUL.
- In the report, the control characters of a marker or a passage, tabs included, and any bytes that aren't UTF-8 are shown as `\xNN`.
- A passage is a credited hit's own bytes, whatever they are, and the unbroken text of its section on either side: at most 100 bytes before the hit and 200 after its end. Text is tabs, printable ASCII, and whole valid UTF-8 characters from U+00A0 up.
- A passage never adds part of a character. So if a hit begins or ends inside one, as a Latin-1 `© 2020` does in a UTF-8 `© 2020`, its passage stops on that side, with no `...`.
- Passages that share a byte become one, however long. Those that only touch stay apart.
- A straddling or outside hit has no passage and is counted in none, though its bytes may show in another hit's.
- A passage under 10 bytes, or under `--shortest N`, is a fragment. N is from 1 to 1000, and needs `--notices`, or the exit code is 2. If the option is repeated, only its last N is read.
- `...` goes before or after a passage's quotes if a whole text character of the same section is next to it on that side.
- A component's passages that print alike, dots included, share a line, with the sum of their hits. Lines are in order of component id, and then of their lowest offset.
- A component has only fragments if it has passages and none is a notice.
